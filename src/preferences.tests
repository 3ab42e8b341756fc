// Stories of preferred gateways, told to the real server.
import json
import tasks
import server/scenarios { day, kill, start, wait }
import ./instructions { Assignment }
import ./names { Name }
import ./reports { Exchange }
import ./test_helpers/scenes {
  add_folder, add_server, admin, gateways, get_plan, with_new_key, with_server,
}
import ./test_helpers/sites { hq_and_branch, Sites }

with scenarios

// They've all checked in with "docs".
fn four_holders() -> Sites {
  var sites = hq_and_branch(["h1", "h2", "h3", "b1"])
  sites.all_check_in()
  sites
}

fn save(name: Str, body: Str) -> Text {
  reply = admin().put("/servers/{name}", body)
  expect reply.status() == 200
  reply.json_at("is_preferred_gateway")
}

fn prefer(name: Str) {
  expect save(name, `{"office":"hq","is_preferred_gateway":true}`) == "true"
}

data ListedServer is json.Json { name: Text, office: Text, is_preferred_gateway: Bool }

fn preferred_servers() -> List<Text> {
  listed = json.decode<List<ListedServer>>(admin().get("/servers").json_at("items"))
  listed.filter(it => it.is_preferred_gateway).map(it => "{it.name} in {it.office}")
}

fn cost_and_delay() -> (Int, Int) {
  plan = get_plan()
  (plan.int_at("summary.cost"), plan.int_at("summary.worst_delay_minutes"))
}

test "a preferred server takes the job, at the same cost and delay" {
  with_server(() => {
    sites = four_holders()
    expect preferred_servers().is_empty() and gateways() == ["b1", "h1"]
    expect cost_and_delay() == (10, 45)
    prefer("h3")
    expect sites.partners_of("h3") == ["b1 by hq-br", "h1", "h2"]
    expect sites.partners_of("h1") == ["h3"] and sites.partners_of("h2") == ["h3"]
    expect sites.partners_of("b1") == ["h3 by hq-br"]
    expect sites.check_in("h3").json_at("folders.0.is_gateway") == "true"
    expect cost_and_delay() == (10, 45)
  })
}

test "a preferred server unseats a working gateway, and ranks as any would once it's not preferred" {
  with_server(() => {
    var sites = four_holders()
    sites.attempt("h1", "b1", has_worked: true)
    prefer("h3")
    expect gateways() == ["b1", "h3"]

    sites.idle(minutes: 40)
    sites.attempt("h3", "b1", has_worked: true)
    expect save("h3", `{"office":"hq"}`) == "false" and gateways() == ["b1", "h3"]
    sites.idle(minutes: 35)
    expect gateways() == ["b1", "h1"]
  })
}

test "the usual order decides among several preferred servers" {
  with_server(() => {
    var sites = four_holders()
    for name in ["h2", "h3"] { prefer(name) }
    expect gateways() == ["b1", "h2"]
    sites.attempt("h3", "b1", has_worked: true)
    expect gateways() == ["b1", "h3"]
  })
}

test "a preference makes no difference to a folder that the server doesn't hold" {
  with_server(() => {
    var sites = four_holders()
    add_folder("archive")
    for name in ["h1", "h2", "b1"] { sites.machine(name).folders.push("archive") }
    sites.all_check_in()
    prefer("h3")
    expect gateways("docs") == ["b1", "h3"] and gateways("archive") == ["b1", "h1"]

    given = json.decode<List<Assignment>>(sites.check_in("b1").json_at("folders"))
    expect given.flat_map(folder => folder.partners.map(it => "{folder.name}: {it.server}"))
      == ["docs: h3", "archive: h1"]
  })
}

test "a preferred server that moves is the gateway of its new office" {
  with_server(() => {
    sites = four_holders()
    prefer("h3")
    expect save("h3", `{"office":"br","is_preferred_gateway":true}`) == "true"
    expect sites.partners_of("h3") == ["b1", "h1 by hq-br"]
    expect gateways() == ["h1", "h3"] and sites.partners_of("b1") == ["h3"]
    expect save("h3", `{"office":"br","is_preferred_gateway":null}`) == "false"
    expect gateways() == ["b1", "h1"]
  })
}

test "a preference outlasts a bad request, a new key and a restart, but not the server's removal" {
  with_server(() => {
    var sites = four_holders()
    prefer("h3")
    for value in [`"yes"`, "1"] {
      body = `{"office":"br","is_preferred_gateway":` + value + `}`
      expect admin().put("/servers/h3", body).status() == 400
      expect preferred_servers() == ["h3 in hq"]
    }

    sites.machine("h3").client = with_new_key("h3")
    kill()
    start([])
    sites.all_check_in()
    expect preferred_servers() == ["h3 in hq"] and gateways() == ["b1", "h3"]

    expect admin().delete("/servers/h3").status() == 204
    sites.machine("h3").client = add_server("h3", "hq")
    sites.all_check_in()
    expect preferred_servers().is_empty() and gateways() == ["b1", "h1"]
  })
}

test "a preferred server gives way while it's silent or stuck, and then takes the job back" {
  with_server(() => {
    var sites = four_holders()
    prefer("h3")
    h3 = sites.machines.swap_remove("h3") else panic("it was registered")
    sites.idle(minutes: 20)
    expect gateways() == ["b1", "h1"]
    sites.machines["h3"] = h3
    sites.all_check_in()
    expect gateways() == ["b1", "h3"]

    sites.attempt("h3", "b1", has_worked: false)
    expect gateways() == ["b1", "h3"]
    sites.attempt("h3", "h2", has_worked: false)
    expect gateways() == ["b1", "h1"]
    sites.attempt("h3", "h1", has_worked: true)
    expect gateways() == ["b1", "h3"]
  })
}

test "a preferred server that's isolated only receives" {
  with_server(() => {
    var sites = four_holders()
    prefer("h3")
    restored = Exchange { partner: "h1", succeeded_at: Clock.now() - day * 40 }
    sites.machine("h3").exchanges["h1"] = restored
    expect sites.partners_of("h3") == ["h1 (receive)"] and gateways() == ["b1", "h1"]
  })
}

test "a preference that's saved as its server checks in is kept" {
  with_server(() => {
    sites = four_holders()
    _ = simulate(only: [], () => tasks.map_index(2, i => {
      if i == 0 { prefer("h3") } else { _ = sites.check_in("h3") }
    }))

    expect preferred_servers() == ["h3 in hq"] and gateways() == ["b1", "h3"]
  })
}

// h3 is preferred, and fails with b1 for this long, though it goes on exchanging with h1.
fn sites_with_h3_failing_for(minutes: Int) -> Sites {
  var sites = four_holders()
  prefer("h3")
  for passed in 0..=minutes by 5 {
    if passed > 0 { wait(5m) }
    sites.attempt("h3", "h1", has_worked: true)
    sites.attempt("h3", "b1", has_worked: false)
  }

  sites
}

test "a preferred server gives way after failing to reach other offices for 30 minutes" {
  with_server(() => {
    (minutes, gateway) = each<(Int, Text)>((25, "h3"), (35, "h1"))
    sites = sites_with_h3_failing_for(minutes)
    kill()
    start([])
    expect sites.partners_of("b1") == ["{gateway} by hq-br"] and preferred_servers() == ["h3 in hq"]
  })
}

test "a preferred server that gave way is tried after 90 minutes, and keeps the job if it's mended" {
  with_server(() => {
    var sites = sites_with_h3_failing_for(35)
    sites.idle(minutes: 85)
    sites.attempt("h1", "b1", has_worked: true)
    expect gateways() == ["b1", "h1"]
    sites.idle(minutes: 10)
    expect gateways() == ["b1", "h3"]

    is_mended = each(true, false)
    sites.attempt("h3", "h1", has_worked: true)
    sites.attempt("h3", "b1", has_worked: is_mended)
    sites.idle(minutes: 5)
    sites.attempt("h3", "b1", has_worked: false)
    expect gateways().has("h3") == is_mended
  })
}

test "a preferred server that gave way is only tried again while another holder is getting through" {
  with_server(() => {
    var sites = sites_with_h3_failing_for(35)
    sites.idle(minutes: 120)
    expect gateways() == ["b1", "h1"]
    sites.attempt("h1", "b1", has_worked: true)
    expect gateways() == ["b1", "h3"]
    sites.idle(minutes: 35)
    expect gateways() == ["b1", "h1"]
  })
}

test "a preferred server that has long been stuck takes the job back as soon as it recovers" {
  with_server(() => {
    var sites = four_holders()
    prefer("h3")
    for _ in 0..4 {
      for partner in ["b1", "h2"] { sites.attempt("h3", Name(partner), has_worked: false) }
      sites.idle(minutes: 15)
    }

    expect gateways() == ["b1", "h1"]
    sites.attempt("h3", "h1", has_worked: true)
    expect gateways() == ["b1", "h3"]
  })
}

test "failures inside its office don't suspend a preference" {
  with_server(() => {
    var sites = four_holders()
    prefer("h3")
    for _ in 0..4 {
      sites.attempt("h3", "h1", has_worked: false)
      sites.idle(minutes: 15)
      expect gateways() == ["b1", "h3"]
    }
  })
}
