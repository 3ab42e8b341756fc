// Stories of preferred gateways, told to the real server.
import json
import tasks
import server/scenarios { Reply, TestClient, day, kill, start, wait }
import ./instructions { Assignment }
import ./names { Name }
import ./reports { Exchange }
import ./test_helpers/scenes {
  add_folder, add_offices, add_server, admin, gateways, get_plan, partners, with_new_key,
  with_server,
}

with scenarios

// A server repeats its `exchanges` for each of its folders at every check-in.
data Machine {
  client: TestClient,
  folders: List<Name> = ["docs"],
  exchanges: Map<Text, Exchange> = Map(),
}

data Company { machines: Map<Text, Machine> }

// h1, h2 and h3 are in hq, and b1 is in br. They've all checked in with "docs".
fn Company.new() -> Company {
  add_offices(["hq", "br"])
  expect admin().put("/links/main", `{"offices":["hq","br"],"cost":10}`).status() == 201
  add_folder("docs")
  var company = Company { machines: Map() }
  for (name, office) in [("h1", "hq"), ("h2", "hq"), ("h3", "hq"), ("b1", "br")] {
    company.machines[name] = Machine { client: add_server(name, office) }
  }

  company.all_check_in()
  company
}

fn Company.machine(self, name: Str) -> edit Machine {
  @machines.get(name) else panic("there's no such server")
}

fn Company.check_in(self, name: Str) -> Reply {
  Machine { client, folders, exchanges } = @machine(name)
  scenes.check_in(client, folders.map(it => it[..]), exchanges.values())
}

fn Company.all_check_in(self) {
  for name, _ in @machines { _ = @check_in(name) }
}

fn Company.partners_of(self, name: Str) -> List<Text> { partners(@check_in(name)) }

fn Company.live(self, minutes: Int) {
  for _ in 0..minutes / 5 {
    wait(5m)
    @all_check_in()
  }
}

// The two both report an attempt with each other, dated now. It's over "main" if one of them is b1.
fn Company.attempt(edit self, a: Name, b: Name, has_worked: Bool) {
  for (server, partner) in [(a, b), (b, a)] {
    links: List<Name> = if a == "b1" or b == "b1" { ["main"] } else { [] }
    edit exchange = @machine(server).exchanges.get_or_insert(partner, Exchange { partner, links })
    if has_worked { exchange.succeeded_at = Clock.now() } else { exchange.failed_at = Clock.now() }
    _ = @check_in(server)
  }
}

fn save(name: Str, body: Str) -> Text {
  reply = admin().put("/servers/{name}", body)
  expect reply.status() == 200
  reply.json_at("is_preferred_gateway")
}

fn prefer(name: Str) {
  expect save(name, `{"office":"hq","is_preferred_gateway":true}`) == "true"
}

data ListedServer is json.Json { name: Text, office: Text, is_preferred_gateway: Bool }

fn preferred_servers() -> List<Text> {
  listed = json.decode<List<ListedServer>>(admin().get("/servers").json_at("items"))
  listed.filter(it => it.is_preferred_gateway).map(it => "{it.name} in {it.office}")
}

fn cost_and_delay() -> (Int, Int) {
  plan = get_plan()
  (plan.int_at("summary.cost"), plan.int_at("summary.worst_delay_minutes"))
}

test "a preferred server takes the job, at the same cost and delay" {
  with_server(() => {
    company = Company()
    expect preferred_servers().is_empty() and gateways() == ["b1", "h1"]
    expect cost_and_delay() == (10, 45)
    prefer("h3")
    expect company.partners_of("h3") == ["b1 by main", "h1", "h2"]
    expect company.partners_of("h1") == ["h3"] and company.partners_of("h2") == ["h3"]
    expect company.partners_of("b1") == ["h3 by main"]
    expect company.check_in("h3").json_at("folders.0.is_gateway") == "true"
    expect cost_and_delay() == (10, 45)
  })
}

test "it takes over from a working gateway, and keeps the job as any would once it's not preferred" {
  with_server(() => {
    var company = Company()
    company.attempt("h1", "b1", has_worked: true)
    prefer("h3")
    expect gateways() == ["b1", "h3"]

    company.live(minutes: 40)
    company.attempt("h3", "b1", has_worked: true)
    expect save("h3", `{"office":"hq"}`) == "false" and gateways() == ["b1", "h3"]
    company.live(minutes: 35)
    expect gateways() == ["b1", "h1"]
  })
}

test "the usual order decides among several preferred servers" {
  with_server(() => {
    var company = Company()
    for name in ["h2", "h3"] { prefer(name) }
    expect gateways() == ["b1", "h2"]
    company.attempt("h3", "b1", has_worked: true)
    expect gateways() == ["b1", "h3"]
  })
}

test "a preference makes no difference to a folder that the server doesn't hold" {
  with_server(() => {
    var company = Company()
    add_folder("archive")
    for name in ["h1", "h2", "b1"] { company.machine(name).folders.push("archive") }
    company.all_check_in()
    prefer("h3")
    expect gateways("docs") == ["b1", "h3"] and gateways("archive") == ["b1", "h1"]

    given = json.decode<List<Assignment>>(company.check_in("b1").json_at("folders"))
    expect given.flat_map(folder => folder.partners.map(it => "{folder.name}: {it.server}"))
      == ["docs: h3", "archive: h1"]
  })
}

test "a preferred server that moves is the gateway of its new office" {
  with_server(() => {
    company = Company()
    prefer("h3")
    expect save("h3", `{"office":"br","is_preferred_gateway":true}`) == "true"
    expect company.partners_of("h3") == ["b1", "h1 by main"]
    expect gateways() == ["h1", "h3"] and company.partners_of("b1") == ["h3"]
    expect save("h3", `{"office":"br","is_preferred_gateway":null}`) == "false"
    expect gateways() == ["b1", "h1"]
  })
}

test "a preference outlasts a bad request, a new key and a restart, but not the server's removal" {
  with_server(() => {
    var company = Company()
    prefer("h3")
    for value in [`"yes"`, "1"] {
      body = `{"office":"br","is_preferred_gateway":` + value + `}`
      expect admin().put("/servers/h3", body).status() == 400
      expect preferred_servers() == ["h3 in hq"]
    }

    company.machine("h3").client = with_new_key("h3")
    kill()
    start([])
    company.all_check_in()
    expect preferred_servers() == ["h3 in hq"] and gateways() == ["b1", "h3"]

    expect admin().delete("/servers/h3").status() == 204
    company.machine("h3").client = add_server("h3", "hq")
    company.all_check_in()
    expect preferred_servers().is_empty() and gateways() == ["b1", "h1"]
  })
}

test "a preferred server gives way while it's silent or stuck, and then takes the job back" {
  with_server(() => {
    var company = Company()
    prefer("h3")
    h3 = company.machines.swap_remove("h3") else panic("it's in the company")
    company.live(minutes: 20)
    expect gateways() == ["b1", "h1"]
    company.machines["h3"] = h3
    company.all_check_in()
    expect gateways() == ["b1", "h3"]

    company.attempt("h3", "b1", has_worked: false)
    expect gateways() == ["b1", "h3"]
    company.attempt("h3", "h2", has_worked: false)
    expect gateways() == ["b1", "h1"]
    company.attempt("h3", "h1", has_worked: true)
    expect gateways() == ["b1", "h3"]
  })
}

test "a preferred server that's isolated only receives" {
  with_server(() => {
    var company = Company()
    prefer("h3")
    restored = Exchange { partner: "h1", succeeded_at: Clock.now() - day * 40 }
    company.machine("h3").exchanges["h1"] = restored
    expect company.partners_of("h3") == ["h1 (receive)"] and gateways() == ["b1", "h1"]
  })
}

test "a preference that's saved as its server checks in is kept" {
  with_server(() => {
    company = Company()
    _ = simulate(only: [], () => tasks.map_index(2, i => {
      if i == 0 { prefer("h3") } else { _ = company.check_in("h3") }
    }))

    expect preferred_servers() == ["h3 in hq"] and gateways() == ["b1", "h3"]
  })
}

// h3 is preferred, and fails with b1 for this long, though it goes on exchanging with h1.
fn company_with_h3_failing_for(minutes: Int) -> Company {
  var company = Company()
  prefer("h3")
  for passed in 0..=minutes by 5 {
    if passed > 0 { wait(5m) }
    company.attempt("h3", "h1", has_worked: true)
    company.attempt("h3", "b1", has_worked: false)
  }

  company
}

test "a preferred server gives way after failing to reach other offices for 30 minutes" {
  with_server(() => {
    (minutes, gateway) = each<(Int, Text)>((25, "h3"), (35, "h1"))
    company = company_with_h3_failing_for(minutes)
    kill()
    start([])
    expect company.partners_of("b1") == ["{gateway} by main"]
      and preferred_servers() == ["h3 in hq"]
  })
}

test "it's tried again after 90 minutes, and keeps the job if it has been mended" {
  with_server(() => {
    var company = company_with_h3_failing_for(35)
    company.live(minutes: 85)
    company.attempt("h1", "b1", has_worked: true)
    expect gateways() == ["b1", "h1"]
    company.live(minutes: 10)
    expect gateways() == ["b1", "h3"]

    is_mended = each(true, false)
    company.attempt("h3", "h1", has_worked: true)
    company.attempt("h3", "b1", has_worked: is_mended)
    company.live(minutes: 5)
    company.attempt("h3", "b1", has_worked: false)
    expect gateways().has("h3") == is_mended
  })
}

test "but only while another holder is getting through" {
  with_server(() => {
    var company = company_with_h3_failing_for(35)
    company.live(minutes: 120)
    expect gateways() == ["b1", "h1"]
    company.attempt("h1", "b1", has_worked: true)
    expect gateways() == ["b1", "h3"]
    company.live(minutes: 35)
    expect gateways() == ["b1", "h1"]
  })
}

test "a preferred server that has long been stuck takes the job back as soon as it recovers" {
  with_server(() => {
    var company = Company()
    prefer("h3")
    for _ in 0..4 {
      for partner in ["b1", "h2"] { company.attempt("h3", Name(partner), has_worked: false) }
      company.live(minutes: 15)
    }

    expect gateways() == ["b1", "h1"]
    company.attempt("h3", "h1", has_worked: true)
    expect gateways() == ["b1", "h3"]
  })
}

test "failures inside its office don't suspend a preference" {
  with_server(() => {
    var company = Company()
    prefer("h3")
    for _ in 0..4 {
      company.attempt("h3", "h1", has_worked: false)
      company.live(minutes: 15)
      expect gateways() == ["b1", "h3"]
    }
  })
}
