// Stories of dead links and broken servers, told to the real server.
import json
import tasks
import server/scenarios { TestClient, day, kill, start, wait }
import ./failures { Outcomes }
import ./hours { Weekday }
import ./names { Name }
import ./reports { Exchange }
import ./test_helpers/opening_hours { daily_window }
import ./test_helpers/scenes {
  add_folder, add_offices, add_server, admin, failed, get_plan, holders_where, put_link,
  put_timed_link, report, status_at, succeeded, with_server,
}
import ./test_helpers/sites { triangle }

with scenarios

// A scene begins on this day, just after 09:00.
const first_monday = Moment.from_seconds(1_803_859_200)

fn on(weekday: Weekday, hour: Int, minute: Int = 0) -> Moment {
  first_monday + day * Int(weekday) + 1h * hour + 1m * minute
}

// `wait` drops any fraction of a millisecond.
fn wait_until(time: Moment) { wait(time - Clock.now() + 1ms) }

fn put_daily_link(
  name: Str,
  offices: List<Text>,
  cost: Int,
  from: hours.OpeningHour,
  to: hours.ClosingHour,
) {
  put_timed_link(name, offices, cost, daily_window(from, to))
}

data ListedLink is json.Json { name: Text, is_failing: Bool }

fn failing_links() -> List<Text> {
  links = json.decode<List<ListedLink>>(admin().get("/links").json_at("items"))
  links.filter(link => link.is_failing).map(link => link.name)
}

data Pair { h1: TestClient, r1: TestClient }

// The two servers hold "docs", and there are no links yet.
fn pair() -> Pair {
  add_offices(["hq", "rome"])
  add_folder("docs")
  Pair { h1: add_server("h1", "hq"), r1: add_server("r1", "rome") }
}

// Each server reports the other. Returns r1's partners.
fn Pair.report(self, links: List<Name>, succeeded_at: Moment, failed_at: Moment?) -> List<Text> {
  _ = report(@h1, [Exchange { partner: "r1", links, succeeded_at, failed_at }])
  report(@r1, [Exchange { partner: "h1", links: links.reversed(), succeeded_at, failed_at }])
}

// The route worked until Monday morning, and last failed on Tuesday at 05:50.
fn Pair.report_dead(self, links: List<Name>) -> List<Text> {
  @report(links, succeeded_at: on(:mon, 5, 50), failed_at: on(:tue, 5, 50))
}

fn put_night_link() { put_daily_link("night", ["hq", "rome"], 10, from: 20, to: 6) }
fn put_day_link() { put_daily_link("day", ["hq", "rome"], 50, from: 9, to: 17) }

test "a dead night link gives way to a day link, and comes back by itself once it's mended" {
  with_server(() => {
    servers = pair()
    put_night_link()
    put_day_link()
    wait_until(on(:tue, 10))
    expect servers.report_dead(["night"]) == ["h1 by day"]
    expect get_plan().int_at("connections.0.cost") == 50
    expect failing_links() == ["night"]
    expect status_at("cut_off") == "[]" and status_at("folders.0.cut_off") == "[]"
    expect status_at("folders.0.worst_delay_minutes") == "990"

    failed_at = on(:tue, 5, 50)
    wait_until(on(:tue, 19, 59))
    expect servers.report(["day"], on(:tue, 16, 50), failed_at) == ["h1 by day"]
    wait_until(on(:tue, 20))
    expect servers.report(["day"], on(:tue, 16, 50), failed_at) == ["h1 by night"]
    wait_until(on(:wed, 10))
    expect servers.report(["night"], on(:tue, 20, 5), failed_at) == ["h1 by night"]
    expect failing_links().is_empty()
  })
}

test "an office whose only link died in the night is cut off by day too, even after a crash" {
  with_server(() => {
    servers = pair()
    put_night_link()
    wait_until(on(:tue, 10))
    expect servers.report_dead(["night"]) == ["h1 by night"]
    for _ in 0..2 {
      rome = `[{"office":"rome","reason":"failing_links"}]`
      expect status_at("cut_off") == rome and status_at("folders.0.cut_off") == rome
      expect status_at("folders.0.worst_delay_minutes") == "null"
      kill()
      start([])
    }
  })
}

// The cheap route crosses Oslo and is open at night. Its first link is dead, and always open.
fn pair_with_dead_link_to_oslo() -> Pair {
  servers = pair()
  add_offices(["oslo"])
  put_link("hq", "oslo", 5)
  put_daily_link("oslo-rome", ["oslo", "rome"], 5, from: 20, to: 6)
  put_day_link()
  add_folder("maps")
  wait_until(on(:tue, 10))
  _ = servers.report_dead(["hq-oslo", "oslo-rome"])
  for (server, office, partner) in [("o2", "oslo", "r2"), ("r2", "rome", "o2")] {
    worked = Exchange {
      partner: Name(partner),
      links: ["oslo-rome"],
      succeeded_at: on(:tue, 5, 50),
    }

    _ = report(add_server(server, office), [worked], folder: "maps")
  }

  servers
}

test "a link that's always open stays failing while the route on which it failed is closed" {
  with_server(() => {
    servers = pair_with_dead_link_to_oslo()
    expect servers.report_dead(["hq-oslo", "oslo-rome"]) == ["h1 by day"]
    expect failing_links() == ["hq-oslo"]
  })
}

test "only the route of a link's last failure counts" {
  with_server(() => {
    servers = pair_with_dead_link_to_oslo()
    failed_at = each(on(:tue, 5), on(:tue, 5, 50), on(:tue, 8))
    failed = Exchange { partner: "h2", links: ["hq-oslo"], failed_at }
    _ = report(add_server("o1", "oslo"), [failed], folder: "maps")
    _ = servers.report_dead(["hq-oslo", "oslo-rome"])
    expect failing_links().has("hq-oslo") == (failed_at <= on(:tue, 5, 50))
  })
}

test "a failed route's hours are those that its links have now" {
  with_server(() => {
    _ = pair_with_dead_link_to_oslo()
    put_daily_link("oslo-rome", ["oslo", "rome"], 5, from: 9, to: 11)
    expect failing_links().is_empty()
    wait_until(on(:tue, 11))
    expect failing_links() == ["hq-oslo"]
    if each(true, false) {
      expect admin().delete("/links/oslo-rome").status() == 204
    } else {
      down = `{"offices":["oslo","rome"],"cost":5,"hours":[{"days":["mon"],"from":2,"to":4}],"is_up":false}`
      expect admin().put("/links/oslo-rome", down).status() == 200
    }

    expect failing_links().is_empty()
  })
}

test "a reported route that's never open gets only the hour" {
  with_server(() => {
    servers = pair()
    put_night_link()
    put_day_link()
    wait_until(on(:tue, 6, 49))
    _ = servers.report_dead(["night", "day"])
    expect failing_links() == ["day", "night"]
    wait(2m)
    expect failing_links().is_empty()
  })
}

test "a success over a link clears it while its route is closed" {
  with_server(() => {
    servers = pair_with_dead_link_to_oslo()
    worked = Exchange { partner: "h2", links: ["hq-oslo"], succeeded_at: on(:tue, 10) }
    _ = report(add_server("o1", "oslo"), [worked], folder: "maps")
    expect servers.report_dead(["hq-oslo", "oslo-rome"]) == ["h1 by oslo-rome hq-oslo"]
    expect failing_links().is_empty()
  })
}

test "saving a link clears it until it fails again, though the old failure is still reported" {
  with_server(() => {
    servers = pair()
    put_night_link()
    put_day_link()
    wait_until(on(:tue, 10))
    expect servers.report_dead(["night"]) == ["h1 by day"]
    for _ in 0..each(1, 2) { put_night_link() }
    expect failing_links().is_empty()
    expect servers.report_dead(["night"]) == ["h1 by night"]

    wait_until(on(:wed, 10))
    expect servers.report(["night"], on(:mon, 5, 50), failed_at: on(:wed, 5, 50)) == ["h1 by day"]
  })
}

test "when both ends report a dead route at the same time, it's failing either way" {
  with_server(() => {
    Pair { h1, r1 } = pair()
    put_night_link()
    put_day_link()
    wait_until(on(:tue, 10))
    _ = simulate(only: [], () => tasks.map_index(2, i => {
      failed = Exchange { partner: "h1", links: ["night"], failed_at: on(:tue, 5, 50 + i) }
      if i == 0 { report(r1, [failed]) } else { report(h1, [Exchange { ..failed, partner: "r1" }]) }
    }))

    expect report(r1, []) == ["h1 by day"]
  })
}

// The link "day" is cheap, and "backup" is always open. Both join this office to Rome.
fn pair_with_backup(office: Str = "hq") -> Pair {
  servers = pair()
  if office != "hq" {
    add_offices([office])
    put_link("hq", office, 5)
  }

  put_daily_link("day", [office, "rome"], 10, from: 8, to: 17)
  put_daily_link("backup", [office, "rome"], 50, from: 0, to: 24)
  servers
}

// "day" has died, and the backup is used for an hour. Both routes begin with `first`.
fn Pair.use_backup(self, first: List<Name> = []) {
  wait_until(on(:mon, 15, 25))
  expect @report(first + ["day"], on(:mon, 9, 5), on(:mon, 15, 20))[0].starts_with("h1 by backup")
  wait_until(on(:mon, 16, 25))
  expect @report(first + ["backup"], on(:mon, 16, 20), on(:mon, 15, 20))[0].starts_with("h1 by day")
}

// The last success is still the backup's.
fn Pair.report_retry(self, first: List<Name> = []) -> List<Text> {
  @report(first + ["day"], succeeded_at: on(:mon, 16, 20), failed_at: on(:mon, 16, 35))
}

test "a dead link that's tried again is blamed at once, and the backup is used until it reopens" {
  with_server(() => {
    servers = pair_with_backup()
    servers.use_backup()
    if each(false, true) {
      kill()
      start([])
    }

    wait_until(on(:mon, 16, 40))
    expect servers.report_retry() == ["h1 by backup"]
    expect failing_links() == ["day"]

    wait_until(on(:mon, 22))
    expect servers.report_retry() == ["h1 by backup"]
    expect status_at("cut_off") == "[]" and status_at("folders.0.cut_off") == "[]"
    expect status_at("folders.0.worst_delay_minutes") == "30"

    wait_until(on(:tue, 8))
    expect servers.report_retry() == ["h1 by day"]
    for time in [on(:tue, 8, 10), on(:tue, 22)] {
      wait_until(time)
      expect servers.report(["day"], on(:tue, 8, 5), on(:mon, 16, 35)) == ["h1 by day"]
      expect failing_links().is_empty()
    }
  })
}

test "a repeated success still counts for a link that both routes share" {
  with_server(() => {
    servers = pair_with_backup("oslo")
    servers.use_backup(first: ["hq-oslo"])
    wait_until(on(:mon, 16, 40))
    expect servers.report_retry(first: ["hq-oslo"]) == ["h1 by backup hq-oslo"]
    expect failing_links() == ["day"]
    expect status_at("cut_off") == "[]" and status_at("folders.0.cut_off") == "[]"
  })
}

test "a success excuses its own route for 30 minutes, even if it's first reported with a failure" {
  with_server(() => {
    servers = pair_with_backup()
    succeeded_at = on(:mon, 10, 5)
    (time, failed_at) =
      each<(Moment, Moment?)>((on(:mon, 10, 10), none), (on(:mon, 10, 25), on(:mon, 10, 20)))

    wait_until(time)
    _ = servers.report(["day"], succeeded_at, failed_at)
    expect failing_links().is_empty()
    wait_until(on(:mon, 10, 40))
    _ = servers.report(["day"], succeeded_at, on(:mon, 10, 35))
    expect failing_links().is_empty()
    wait_until(on(:mon, 10, 55))
    _ = servers.report(["day"], succeeded_at, on(:mon, 10, 50))
    expect failing_links() == ["day"]
  })
}

test "a new success clears a blamed link, unless it may have crossed the route before that one" {
  with_server(() => {
    servers = pair_with_backup()
    servers.use_backup()

    // An exchange by the backup was still running at the last check-in, or else "day" was mended.
    (succeeded_at, gap) = (on(:mon, 16, 29), each(0s, 1ms, 5m - 1ms, 5m))
    wait_until(on(:mon, 16, 35))
    _ = servers.report(["day"], succeeded_at, failed_at: succeeded_at + gap)
    expect failing_links().has("day") == (0s < gap < 5m)
  })
}

test "a link that isn't blamed is excused by a new success, however soon a failure follows" {
  with_server(() => {
    servers = pair_with_backup()
    wait_until(on(:mon, 10, 10))
    _ = servers.report(["day"], on(:mon, 10, 5), failed_at: on(:mon, 10, 6))
    expect failing_links().is_empty()
  })
}

test "a repeated success counts for a link that was saved again, unless a later failure comes too" {
  with_server(() => {
    servers = pair_with_backup()
    servers.use_backup()
    put_daily_link("backup", ["hq", "rome"], 50, from: 0, to: 24)
    wait_until(on(:mon, 16, 40))
    if each(true, false) {
      _ = servers.report(["backup"], on(:mon, 16, 20), on(:mon, 15, 20))
      _ = servers.report(["backup"], on(:mon, 16, 20), on(:mon, 16, 35))
      expect failing_links().is_empty()
    } else {
      _ = servers.report(["backup"], on(:mon, 16, 20), on(:mon, 16, 35))
      expect failing_links() == ["backup"]
    }
  })
}

test "dropping a folder doesn't make its successes new again, but removing it does" {
  with_server(() => {
    servers = pair_with_backup()
    servers.use_backup()
    for server in [servers.h1, servers.r1] { _ = scenes.check_in(server, []) }
    is_removed = each(false, true)
    if is_removed {
      expect admin().delete("/folders/docs").status() == 204
      add_folder("docs")
    }

    wait_until(on(:mon, 16, 40))
    _ = servers.report_retry()
    expect failing_links().has("day") == not is_removed
  })
}

data Star { h1: TestClient, o1: TestClient, r1: TestClient }

// Oslo and Rome are only linked to headquarters.
fn star() -> Star {
  Pair { h1, r1 } = pair()
  add_offices(["oslo"])
  put_link("hq", "oslo", 10)
  put_link("hq", "rome", 20)
  Star { h1, o1: add_server("o1", "oslo"), r1 }
}

// h1 and each branch report each other alike, and the branches may have exchanged past it too.
// Returns the partners of h1, o1 and r1, once all of them have checked in.
fn Star.report(self, oslo: Outcomes, rome: Outcomes, past_at: Moment? = none) -> List<List<Text>> {
  past = Outcomes { succeeded_at: past_at }
  both: List<Name> = ["hq-oslo", "hq-rome"]
  reports: List<(TestClient, List<Exchange>)> = [
    (@h1, [exchange("o1", ["hq-oslo"], oslo), exchange("r1", ["hq-rome"], rome)]),
    (@o1, [exchange("h1", ["hq-oslo"], oslo), exchange("r1", both, past)]),
    (@r1, [exchange("h1", ["hq-rome"], rome), exchange("o1", both.reversed(), past)]),
  ]

  for (server, exchanges) in reports { _ = report(server, exchanges) }
  reports.map(((server, exchanges)) => report(server, exchanges))
}

fn exchange(partner: Name, links: List<Name>, outcomes: Outcomes) -> Exchange {
  Exchange { partner, links, succeeded_at: outcomes.succeeded_at, failed_at: outcomes.failed_at }
}

fn stuck_holders() -> List<Text> {
  expect holders_where(it => it.status != "healthy").is_empty()
  holders_where(it => it.is_stuck)
}

const through_h1: List<List<Text>> = [
  ["o1 by hq-oslo", "r1 by hq-rome"],
  ["h1 by hq-oslo"],
  ["h1 by hq-rome"],
]

const past_h1: List<List<Text>> = [
  ["o1 by hq-oslo"],
  ["h1 by hq-oslo", "r1 by hq-oslo hq-rome"],
  ["o1 by hq-rome hq-oslo"],
]

const broken = Outcomes { succeeded_at: on(:tue, 9, 5), failed_at: on(:tue, 9, 50) }

test "branches exchange past a server with which every exchange fails, until it recovers" {
  with_server(() => {
    servers = star()
    wait_until(on(:tue, 9, 55))
    expect servers.report(broken, broken) == past_h1
    expect stuck_holders() == ["h1"]
    expect get_plan().int_at("connections.0.cost") == 30

    wait_until(on(:tue, 10, 10))
    expect servers.report(broken, broken, past_at: on(:tue, 10, 5)) == past_h1
    expect status_at("folders.0.cut_off") == `[{"office":"hq","reason":"failing_servers"}]`
    expect status_at("folders.0.worst_delay_minutes") == "null" and status_at("cut_off") == "[]"

    wait_until(on(:tue, 10, 25))
    mended = Outcomes { ..broken, succeeded_at: on(:tue, 10, 20) }
    expect servers.report(mended, broken, past_at: on(:tue, 10, 5)) == through_h1
    expect stuck_holders().is_empty() and status_at("folders.0.cut_off") == "[]"
    expect status_at("folders.0.worst_delay_minutes") == "45"
  })
}

test "failures within 30 minutes of a success don't make a server stuck" {
  with_server(() => {
    servers = star()
    wait_until(on(:tue, 9, 55))
    recent = Outcomes { ..broken, failed_at: on(:tue, 9, 35) }
    expect servers.report(recent, recent) == through_h1
    expect stuck_holders().is_empty()
  })
}

test "a stuck server still passes changes on where no route past it is ever open" {
  with_server(() => {
    servers = star()
    put_daily_link("hq-oslo", ["hq", "oslo"], 10, from: 9, to: 12)
    put_daily_link("hq-rome", ["hq", "rome"], 20, from: 13, to: 18)
    wait_until(on(:tue, 9, 55))
    oslo = Outcomes { ..broken, succeeded_at: on(:mon, 9, 5) }
    rome = Outcomes { succeeded_at: on(:mon, 13, 5), failed_at: on(:mon, 13, 50) }
    expect servers.report(oslo, rome) == through_h1
    expect stuck_holders() == ["h1"]
  })
}

test "neither time nor a crash ends being stuck, but a report without the failures does" {
  with_server(() => {
    servers = star()
    wait_until(on(:tue, 9, 55))
    _ = servers.report(broken, broken)
    kill()
    start([])
    expect stuck_holders() == ["h1"]
    wait(day * 3)
    expect servers.report(broken, broken) == past_h1
    expect report(servers.h1, []) == through_h1[0]
  })
}

test "a stuck server gives way to another in its office, even one with more failing partners" {
  with_server(() => {
    servers = star()
    wait_until(on(:tue, 12))
    _ = servers.report(broken, broken)
    failed = Exchange { partner: "h1", failed_at: Clock.now() }
    expect report(add_server("h2", "hq"), [failed]) == ["h1", "o1 by hq-oslo", "r1 by hq-rome"]
    expect stuck_holders() == ["h1"] and status_at("folders.0.cut_off") == "[]"
  })
}

test "a way past a stuck office is taken even if it's dearer and failing, and that's shown" {
  with_server(() => {
    servers = star()
    put_daily_link("hq-oslo", ["hq", "oslo"], 10, from: 9, to: 12)
    put_daily_link("hq-rome", ["hq", "rome"], 20, from: 12, to: 18)
    put_link("oslo", "rome", 1_000_000)
    wait_until(on(:tue, 12))
    failed_at = Clock.now()
    _ = report(servers.h1, [
      Exchange { partner: "a", failed_at },
      Exchange { partner: "b", failed_at },
    ])
    _ = report(servers.o1, [])
    expect report(servers.r1, [Exchange { partner: "o1", links: ["oslo-rome"], failed_at }])
      == ["o1 by oslo-rome"]
    expect status_at("folders.0.cut_off")
      == `[{"office":"hq","reason":"failing_servers"},{"office":"rome","reason":"failing_links"}]`

    put_link("hq", "oslo", 10, is_up: false)
    put_link("hq", "rome", 20, is_up: false)
    put_link("oslo", "rome", 1)
    expect status_at("folders.0.cut_off") == `[{"office":"hq","reason":"no_route"}]`
  })
}

test "an isolated holder is rebuilt from past a stuck office, unless there's nobody else" {
  with_server(() => {
    servers = star()
    wait_until(on(:tue, 12))
    restored = Exchange { partner: "h1", succeeded_at: Clock.now() - day * 40 }
    _ = report(servers.h1, [exchange("o1", [], broken), exchange("r1", [], broken)])
    expect report(servers.r1, [restored]) == ["h1 by hq-rome (receive)"]
    _ = report(servers.o1, [])
    expect report(servers.r1, [restored]) == ["o1 by hq-rome hq-oslo (receive)"]
  })
}

test "two branches that a dead link has made stuck are still partners over a link that works" {
  with_server(() => {
    Pair { h1, r1 } = pair()
    add_offices(["oslo"])
    put_link("hq", "oslo", 10)
    put_daily_link("oslo-rome", ["oslo", "rome"], 5, from: 20, to: 6)
    (h2, o1) = (add_server("h2", "hq"), add_server("o1", "oslo"))
    wait_until(on(:tue, 20))
    dead = Outcomes { failed_at: on(:tue, 19, 50) }
    _ = report(h1, [])
    _ = report(h2, [])
    _ = report(o1, [exchange("h1", ["hq-oslo"], dead), exchange("h2", ["hq-oslo"], dead)])

    last_night = Outcomes { failed_at: on(:tue, 5, 50) }
    both: List<Name> = ["oslo-rome", "hq-oslo"]
    expect report(r1, [exchange("h1", both, last_night), exchange("h2", both, last_night)])
      == ["h1 by oslo-rome hq-oslo", "o1 by oslo-rome"]
    expect stuck_holders() == ["o1", "r1"] and status_at("folders.0.worst_delay_minutes") == "null"

    // With a route that isn't failing, each can recover without the other.
    put_link("hq", "oslo", 10)
    expect get_plan().int_at("connections.size") == 3
  })
}

test "a link that fails is avoided for an hour, unless it's the only way" {
  with_server(() => {
    sites = triangle()
    sites.check_in_each(["o1", "p1", "r1"])
    expect report(sites.client("r1"), [failed("p1", ["paris-rome"])]) == ["o1 by oslo-rome"]
    expect admin().get("/links").json_at("items.2.is_failing") == "true"
    expect report(sites.client("r1"), [failed("o1", ["oslo-rome"])]) == ["p1 by paris-rome"]

    wait(50m)
    sites.check_in_each(["o1", "p1"])
    _ = report(sites.client("r1"), [succeeded("o1", ["oslo-rome"])])
    expect sites.partners_of("r1") == ["o1 by oslo-rome"]
    wait(11m)
    expect sites.partners_of("r1") == ["p1 by paris-rome"]
  })
}

test "a link that works for others isn't blamed for one server's failure" {
  with_server(() => {
    sites = triangle()
    sites.check_in_each(["o1", "p1", "r1"])
    _ = report(sites.client("p1"), [succeeded("r2", ["paris-rome"])])
    wait(5m)
    expect report(sites.client("r1"), [failed("p1", ["paris-rome"])]) == ["p1 by paris-rome"]
  })
}
