// Stories of folders with delay targets, told to the real server.
import json
import server/scenarios { Reply, TestClient, day, wait }
import ./hours { Window }
import ./names { Name }
import ./reports { Exchange }
import ./test_helpers/opening_hours { daily_window }
import ./test_helpers/scenes {
  add_offices, add_server, admin, check_in, get_plan, put_link, put_timed_link, report, save_folder,
  summary, with_server,
}

with scenarios

const always_open = daily_window(0, 24)
const nights = daily_window(20, 6)
const sundays = Window { days: [:sun], from: 0, to: 24 }

fn put_folder(target: Int?, days: Int = 60, name: Str = "docs") {
  expect save_folder(name, days, target).status() is 200 | 201
}

// Registers a server that has its office's name, and checks it in.
fn add_holder(office: Str) -> TestClient {
  server = add_server(office, office)
  _ = report(server)
  server
}

data Pair { hq: TestClient, br: TestClient }

fn pair(target: Int?, days: Int = 60) -> Pair {
  add_offices(["hq", "br"])
  put_timed_link("sunday", ["hq", "br"], 9, sundays)
  put_timed_link("night", ["hq", "br"], 20, nights)
  put_timed_link("always", ["hq", "br"], 50, always_open)
  put_folder(target, days)
  Pair { hq: add_holder("hq"), br: add_holder("br") }
}

fn Pair.is_given(self, link: Str) -> Bool {
  report(@hq) == ["br by {link}"] and report(@br) == ["hq by {link}"]
}

data ListedConnection is json.Json { is_one_way: Bool, links: List<Text> }

// The routing, the links in use, the cost and the worst delay.
fn result_of(plan: Reply) -> Text {
  connections = json.decode<List<ListedConnection>>(plan.json_at("connections"))
  links = Set.of(connections.filter(it => not it.is_one_way).flat_map(it => it.links)).keys()
  numbers = "{plan.int_at("summary.cost")}, {plan.json_at("summary.worst_delay_minutes")}"
  "{plan.text_at("summary.routing")}, {links.sorted().join(" and ")}, {numbers}"
}

fn in_use() -> Text { result_of(get_plan()) }

test "a folder uses the cheapest link that meets its target" {
  with_server(() => {
    (target, link, expected) = each<(Int?, Str, Str)>(
      (none, "sunday", "cheapest, sunday, 9, 8670"),
      (8_670, "sunday", "cheapest, sunday, 9, 8670"),
      (8_669, "night", "balanced, night, 20, 870"),
      (870, "night", "balanced, night, 20, 870"),
      (869, "always", "balanced, always, 50, 30"),
      (30, "always", "balanced, always, 50, 30"),
    )

    servers = pair(none)
    put_folder(target)
    expect in_use() == expected and servers.is_given(link)
    expect summary("target_minutes") == "{target else 43_200}"
    expect summary("meets_target") == "true" and summary("cheapest_cost") == "9"
  })
}

test "a target is at most half the memory, whatever is saved" {
  with_server(() => {
    _ = pair(none, days: 5)
    expect summary("target_minutes") == "3600" and in_use() == "balanced, night, 20, 870"
    put_folder(10_000, days: 5)
    expect summary("target_minutes") == "3600" and in_use() == "balanced, night, 20, 870"
    expect admin().get("/folders").int_at("items.0.target_delay_minutes") == 10_000
  })
}

test "the quickest plan is used when waits add up, even if it misses the target too" {
  with_server(() => {
    add_offices(["a", "b", "c"])
    put_timed_link("ab", ["a", "b"], 10, nights)
    put_timed_link("bc", ["b", "c"], 12, daily_window(8, 18))
    put_timed_link("ac", ["a", "c"], 60, always_open)
    put_folder(1_590)
    for office in ["a", "b", "c"] { _ = add_holder(office) }
    expect in_use() == "cheapest, ab and bc, 22, 1590" and summary("meets_target") == "true"
    put_folder(900)
    expect in_use() == "quickest, ab and ac, 70, 885" and summary("meets_target") == "true"
    put_folder(240)
    expect in_use() == "quickest, ab and ac, 70, 885" and summary("meets_target") == "false"
  })
}

test "a failing link is avoided whatever the target, and a slow one is used if there's no other" {
  with_server(() => {
    servers = pair(60)
    _ = report(servers.br, [Exchange { partner: "hq", links: ["always"], failed_at: Clock.now() }])
    expect in_use() == "quickest, night, 20, 870" and summary("meets_target") == "false"

    wait(61m)
    for server in [servers.hq, servers.br] { _ = report(server) }
    expect in_use() == "balanced, always, 50, 30"

    put_timed_link("always", ["hq", "br"], 50, always_open, is_up: false)
    put_timed_link("night", ["hq", "br"], 20, nights, is_up: false)
    expect in_use() == "quickest, sunday, 9, 8670"
  })
}

fn failures_with(names: [Str]) -> List<Exchange> {
  names.map(name => Exchange { partner: Name(name), failed_at: Clock.now() })
}

test "a stuck office is passed by links that are quick enough, and each crossing is paid for" {
  with_server(() => {
    add_offices(["a", "m", "b"])
    put_timed_link("am", ["a", "m"], 10, always_open)
    put_timed_link("mb", ["m", "b"], 11, always_open)
    put_timed_link("ab", ["a", "b"], 5, sundays)
    put_folder(60)
    (a, m, _) = (add_holder("a"), add_holder("m"), add_holder("b"))
    _ = report(m, failures_with(["a", "b"]))
    expect report(a) == ["b by am mb", "m by am"]
    expect in_use() == "balanced, am and mb, 31, null" and summary("cheapest_cost") == "15"
    expect summary("cut_off") == `[{"office":"m","reason":"failing_servers"}]`
    expect summary("meets_target") == "false"
  })
}

test "an isolated holder's route is weighed as the plan's are, but counts for no cost or delay" {
  with_server(() => {
    _ = pair(60)
    add_offices(["c"])
    put_timed_link("c-sunday", ["c", "hq"], 1, sundays)
    put_timed_link("c-always", ["c", "hq"], 40, always_open)
    c = add_server("c", "c")
    too_old = Exchange { partner: "hq", succeeded_at: Clock.now() - day * 61 }
    expect report(c, [too_old]) == ["hq by c-always (receive)"]
    expect in_use() == "balanced, always, 50, 30" and summary("meets_target") == "false"
    expect summary("cut_off") == `[{"office":"c","reason":"no_healthy_holder"}]`

    put_folder(none)
    expect report(c, [too_old]) == ["hq by c-sunday (receive)"]
  })
}

test "a spare route is weighed as the plan's are, but counts for no cost or delay" {
  with_server(() => {
    servers = pair(60)
    add_offices(["c", "d"])
    put_timed_link("hq-c", ["hq", "c"], 100, always_open)
    put_timed_link("hq-d", ["hq", "d"], 200, always_open)
    put_timed_link("cd-sunday", ["c", "d"], 1, sundays)
    put_timed_link("cd-night", ["c", "d"], 2, nights)
    (c, d) = (add_holder("c"), add_holder("d"))
    for server in [c, d] { _ = report(server, failures_with(["hq", "br"])) }
    dead = Exchange { partner: "c", links: ["hq-c", "hq-d"], failed_at: Clock.now() }
    _ = report(servers.hq, [dead])
    expect report(d, failures_with(["hq", "br"])) == ["c by cd-night", "hq by hq-d"]
    expect summary("routing") == `"balanced"` and summary("cost") == "350"
  })
}

data ListedFolder is json.Json { name: Text }

fn listed(query: Str) -> List<Text> {
  json.decode<List<ListedFolder>>(admin().get("/status?{query}").json_at("folders"))
    .map(it => it.name)
}

test "each folder chooses for itself, and an office that's cut off doesn't cost the rest their target" {
  with_server(() => {
    servers = pair(60)
    put_folder(none, name: "archive")
    _ = check_in(servers.hq, ["docs", "archive"])
    reply = check_in(servers.br, ["docs", "archive"])
    expect reply.json_at("folders.0.partners.0.links") == `["always"]`
    expect reply.json_at("folders.1.partners.0.links") == `["sunday"]`
    expect listed("late=true").is_empty()

    add_offices(["far"])
    _ = add_holder("far")
    expect in_use() == "balanced, always, 50, null"
    expect listed("late=true") == ["docs"] and listed("late=true&limit=1") == ["docs"]
    expect listed("late=false") == ["archive", "docs"]
    expect servers.is_given("always")
  })
}

test "late folders are listed in pages, and `late` has to be true or false" {
  with_server(() => {
    servers = pair(none)
    put_timed_link("always", ["hq", "br"], 50, always_open, is_up: false)
    for name in ["a", "c", "e"] { put_folder(none, name: name) }
    for name in ["b", "d"] { put_folder(60, name: name) }
    for server in [servers.hq, servers.br] { _ = check_in(server, ["a", "b", "c", "d", "e"]) }

    first = admin().get("/status?late=true&limit=1")
    second = admin().get("/status?late=true&limit=1&from={first.text_at("next")}")
    expect first.text_at("folders.0.name") == "b" and second.text_at("folders.0.name") == "d"
    expect second.json_at("next") == "null"
    for bad in ["", "1", "0", "on", "off", "yes", "True", "null", "true&late=false"] {
      expect admin().get("/status?late={bad}").status() == 400
    }
  })
}

fn preview(minutes: Str) -> Reply {
  admin().get("/folders/docs/plan?target_delay_minutes={minutes}")
}

test "a target can be tried without saving it" {
  with_server(() => {
    servers = pair(none)
    tried = preview("60")
    expect result_of(tried) == "balanced, always, 50, 30"
    expect tried.int_at("summary.target_minutes") == 60
    expect preview("525600").int_at("summary.target_minutes") == 43_200
    expect in_use() == "cheapest, sunday, 9, 8670" and servers.is_given("sunday")
    for bad in ["29", "525601", "60.5", "soon", "", "null"] { expect preview(bad).status() == 400 }

    put_folder(60)
    expect get_plan().json_at("summary") == tried.json_at("summary")
    expect result_of(preview("8670")) == "cheapest, sunday, 9, 8670"
  })
}

test "no plan takes a dearer short cut past a chain of cheap links, even to meet the target" {
  with_server(() => {
    offices = ["a", "b", "c", "d", "e"]
    add_offices(offices)
    for i in 1..offices.size { put_link(offices[i - 1], offices[i], 1) }
    for end in ["a", "e"] { put_link("c", end, 9) }
    put_folder(45, days: 30)
    for office in offices { _ = add_holder(office) }
    expect in_use() == "quickest, a-b and b-c and c-d and d-e, 4, 75"
    expect summary("meets_target") == "false"
  })
}
