// Whole stories, told to the real server: who is partnered with whom, as things fail and recover.
import tasks
import server/scenarios { Reply, TestClient, day, kill, move_clock, start, wait }
import ./names { Name }
import ./reports { Exchange, Exchanges, FolderReport, Rebuild }
import ./test_helpers/scenes {
  add_folder, add_offices, add_server, admin, check_in, get_plan, partners, put_link, report,
  send_reports, status_at, summary, with_server,
}
import ./test_helpers/sites { triangle, triangle_without_p1_for }

with scenarios

test "holders are joined through their gateways by the cheapest links, even after a crash" {
  with_server(() => {
    sites = triangle()
    sites.check_in_each(["o1", "p1", "p2", "r1"])
    kill()
    start([])
    expect sites.partners_of("o1") == ["p1 by oslo-paris"]
    expect sites.partners_of("p1") == ["o1 by oslo-paris", "p2", "r1 by paris-rome"]
    expect sites.partners_of("p2") == ["p1"]
    expect sites.partners_of("r1") == ["p1 by paris-rome"]
    expect check_in(sites.client("p1"), ["docs"]).json_at("folders.0.is_gateway") == "true"
    expect check_in(sites.client("p2"), ["docs"]).json_at("folders.0.is_gateway") == "false"
  })
}

test "a route crosses an office that doesn't hold the folder, without using its servers" {
  with_server(() => {
    sites = triangle()
    sites.check_in_each(["o1", "p1", "r1"])
    _ = check_in(sites.client("p1"), [])
    expect sites.partners_of("o1") == ["r1 by oslo-paris paris-rome"]
    expect sites.partners_of("r1") == ["o1 by paris-rome oslo-paris"]
    expect check_in(sites.client("o1"), ["docs"]).int_at("folders.0.partners.0.cost") == 30
  })
}

test "a silent gateway is replaced, and a removed one at once" {
  with_server(() => {
    sites = triangle()
    sites.check_in_each(["o1", "p1", "p2"])
    wait(14m)
    sites.check_in_each(["p2"])
    expect sites.partners_of("o1") == ["p1 by oslo-paris"]
    wait(2m)
    expect sites.partners_of("o1") == ["p2 by oslo-paris"]
    expect admin().delete("/servers/p2").status() == 204
    expect sites.partners_of("o1").is_empty()
  })
}

test "a link that's down is routed around until it's up again" {
  with_server(() => {
    sites = triangle()
    sites.check_in_each(["o1", "p1", "r1"])
    put_link("paris", "rome", 20, is_up: false)
    expect sites.partners_of("r1") == ["o1 by oslo-rome"]
    put_link("oslo", "rome", 100, is_up: false)
    expect sites.partners_of("r1").is_empty()
    put_link("paris", "rome", 20)
    expect sites.partners_of("r1") == ["p1 by paris-rome"]
  })
}

test "servers that check in at the same time are all recorded" {
  with_server(() => {
    sites = triangle()
    servers = ["o1", "p1", "p2", "r1"]
    _ = simulate(only: [], () => tasks.map_index(4, i => sites.partners_of(servers[i])))
    expect sites.partners_of("p1") == ["o1 by oslo-paris", "p2", "r1 by paris-rome"]
  })
}

test "an office that was cut off for too long isn't a source when its link comes back" {
  with_server(() => {
    var sites = triangle()
    sites.add("r2", "rome")
    sites.all_exchange(["o1", "p1", "p2", "r1", "r2"])
    for other in ["oslo", "paris"] { put_link(other, "rome", 20, is_up: false) }
    for _ in 0..4 {
      wait(day * 8)
      sites.all_exchange(["o1", "p1", "p2"])
      sites.all_exchange(["r1", "r2"])
    }

    put_link("paris", "rome", 20)
    expect sites.partners_of("p1")
      == ["o1 by oslo-paris", "p2", "r1 by paris-rome (send)", "r2 by paris-rome (send)"]
    expect sites.partners_of("r2") == ["p1 by paris-rome (receive)"]
  })
}

test "a server that was off for most of a split loses it, even if the service is restarted" {
  with_server(() => {
    var sites = triangle()
    sites.all_exchange(["o1", "p1"])
    for number in 1..=31 {
      wait(day)
      sites.check_in_each(if number < 29 { ["p1"] } else { ["o1", "p1"] })
      if number == 29 {
        kill()
        start([])
      }
    }

    expect sites.status_of("o1") == "isolated" and sites.status_of("p1") == "healthy"
  })
}

test "servers that have never exchanged don't add up to a side against those that have" {
  with_server(() => {
    var sites = triangle()
    add_offices(["a", "b", "c"])
    for office in ["a", "b", "c"] { sites.add("{office}1", office) }
    unlinked = ["a1", "b1", "c1"]
    for _ in 0..4 {
      sites.all_exchange(["p1", "p2"])
      sites.check_in_each(unlinked)
      wait(day * 8)
    }

    expect sites.status_of("p1") == "healthy" and sites.status_of("p2") == "healthy"
    expect unlinked.all(server => sites.status_of(server) == "isolated")
  })
}

fn failed(partner: Name, links: List<Name>) -> Exchange {
  Exchange { partner, links, failed_at: Clock.now() }
}

fn succeeded(partner: Name, links: List<Name>) -> Exchange {
  Exchange { partner, links, succeeded_at: Clock.now() }
}

test "a restored server is isolated once its backup is too old, if it hasn't exchanged by then" {
  with_server(() => {
    var sites = triangle()
    sites.all_exchange(["o1", "p1", "r1"])
    backup = Exchange { partner: "p1", succeeded_at: Clock.now() - day * 29 }
    expect report(sites.client("r1"), [backup]) == ["p1 by paris-rome"]

    sites.stay_in_touch(["o1", "p1"], day * 2)
    expect report(sites.client("r1"), [backup]) == ["p1 by paris-rome (receive)"]
  })
}

test "a server that leaves out all its exchanges is taken for a backup from its first listing" {
  with_server(() => {
    var sites = triangle()
    sites.check_in_each(["o1", "p1"])
    sites.stay_in_touch(["o1", "p1"], day * 31)
    kill()
    start([])
    body = each(`{"folders":[{"name":"docs"}]}`, `{"folders":[{"name":"docs","exchanges":[]}]}`)
    expect partners(sites.client("p1").post("/check-in", body)) == ["o1 by oslo-paris (receive)"]
  })
}

test "restored servers don't vouch for each other, even if the service is restarted in between" {
  with_server(() => {
    var sites = triangle()
    sites.add("r2", "rome")
    sites.all_exchange(["o1", "p1", "p2", "r1", "r2"])
    backup = Exchange { partner: "p1", succeeded_at: Clock.now() }
    sites.stay_in_touch(["o1", "p1", "p2", "r1", "r2"], day * 28)

    sites.stay_in_touch(["o1", "p1", "p2"], day)
    _ = tasks.map_index(2, i => report(sites.client(["r1", "r2"][i]), [backup]))
    for _ in 0..2 {
      kill()
      start([])
      sites.all_exchange(["r1", "r2"])
    }

    sites.stay_in_touch(["o1", "p1", "p2"], day - 1m)
    expect sites.status_of("r1") == "healthy" and sites.status_of("r2") == "healthy"
    wait(2m)
    expect sites.partners_of("r1") == ["p1 by paris-rome (receive)"]
      and sites.partners_of("r2") == sites.partners_of("r1")
  })
}

test "a longer memory doesn't excuse an old copy that only turns up afterward" {
  with_server(() => {
    var sites = triangle()
    sites.all_exchange(each<List<Str>>(["o1", "p1"], ["o1", "p1", "r1"]))
    expect admin().put("/folders/docs", `{"deletions_remembered_days":90}`).status() == 200
    old_copy = Exchange { partner: "p1", succeeded_at: Clock.now() - day * 60 }
    expect report(sites.client("r1"), [old_copy]) == ["p1 by paris-rome (receive)"]
  })
}

test "a stale copy that's the first to check in doesn't isolate the current ones" {
  with_server(() => {
    var sites = triangle()
    _ = report(sites.client("r1"), [
      Exchange { partner: "p1", succeeded_at: Clock.now() - day * 40 },
    ])
    sites.all_exchange(["o1", "p1"])
    expect sites.partners_of("p1") == ["o1 by oslo-paris", "r1 by paris-rome (send)"]
  })
}

test "a server from an office that was cut off too long isn't a source under a new name" {
  with_server(() => {
    var sites = triangle()
    sites.add("r2", "rome")
    sites.all_exchange(["o1", "p1", "p2", "r1", "r2"])
    for _ in 0..4 {
      wait(day * 8)
      sites.all_exchange(["o1", "p1", "p2"])
      sites.all_exchange(["r1", "r2"])
    }

    expect admin().delete("/servers/r2").status() == 204
    last = Exchange { partner: "r1", succeeded_at: Clock.now() - day * 8 }
    expect report(add_server("r3", "rome"), [last]) == ["p1 by paris-rome (receive)"]
  })
}

test "renamed servers share their old names' absence, even if they check in at the same time" {
  with_server(() => {
    var sites = triangle()
    sites.add("r2", "rome")
    sites.all_exchange(["o1", "p1", "p2", "r1", "r2"])
    for side in [["o1", "p1", "p2"][..], ["r1", "r2"][..]] { sites.stay_in_touch(side, day * 10) }

    renamed = ["r8", "r9"]
    for i, server in ["r1", "r2"] {
      expect admin().delete("/servers/{server}").status() == 204
      sites.add(renamed[i], "rome")
      sites.machine(renamed[i]).exchanges = sites.machine(server).exchanges
    }

    _ = simulate(only: [], () => tasks.map_index(2, i => sites.partners_of(renamed[i])))
    kill()
    start([])
    sites.all_exchange(renamed)
    sites.stay_in_touch(["o1", "p1", "p2"], day * 10 - 1m)
    expect renamed.all(server => sites.status_of(server) == "healthy")
    wait(2m)
    expect renamed.all(server => sites.status_of(server) == "isolated")
  })
}

test "a link that fails is avoided for an hour, unless it's the only way" {
  with_server(() => {
    sites = triangle()
    sites.check_in_each(["o1", "p1", "r1"])
    expect report(sites.client("r1"), [failed("p1", ["paris-rome"])]) == ["o1 by oslo-rome"]
    expect admin().get("/links").json_at("items.2.is_failing") == "true"
    expect report(sites.client("r1"), [failed("o1", ["oslo-rome"])]) == ["p1 by paris-rome"]

    wait(50m)
    sites.check_in_each(["o1", "p1"])
    _ = report(sites.client("r1"), [succeeded("o1", ["oslo-rome"])])
    expect sites.partners_of("r1") == ["o1 by oslo-rome"]
    wait(11m)
    expect sites.partners_of("r1") == ["p1 by paris-rome"]
  })
}

test "a link that works for others isn't blamed for one server's failure" {
  with_server(() => {
    sites = triangle()
    sites.check_in_each(["o1", "p1", "r1"])
    _ = report(sites.client("p1"), [succeeded("r2", ["paris-rome"])])
    wait(5m)
    expect report(sites.client("r1"), [failed("p1", ["paris-rome"])]) == ["p1 by paris-rome"]
  })
}

test "a gateway that can't exchange gives way to one that can, which then keeps the job" {
  with_server(() => {
    sites = triangle()
    sites.check_in_each(["o1", "p1", "p2"])
    expect report(sites.client("p1"), [failed("o1", [])]) == ["p2"]
    _ = report(sites.client("p2"), [succeeded("o1", ["oslo-paris"])])
    expect sites.partners_of("p1") == ["p2"]
    expect sites.partners_of("o1") == ["p2 by oslo-paris"]
  })
}

test "an administrator sees the plan, and how long a change can take" {
  with_server(() => {
    sites = triangle()
    sites.check_in_each(["o1", "p1", "p2", "r1"])
    expect summary("worst_delay_minutes") == "45"

    // A change made in Rome at 03:45 on Sunday is in Paris by 02:15 a week later, and then in Oslo.
    sundays = `{"offices":["paris","rome"],"cost":20,"hours":[{"days":["sun"],"from":2,"to":4}]}`
    expect admin().put("/links/paris-rome", sundays).status() == 200
    plan = get_plan()
    expect plan.int_at("summary.worst_delay_minutes") == (7 * 24 - 2) * 60 + 45
    expect plan.json_at("connections.1")
      == `{"from":"r1","to":"p1","is_one_way":false,"links":["paris-rome"],"cost":20,"hours":[{"days":["sun"],"from":2,"to":4}]}`
    expect plan.is_time_near("holders.0.isolated_after", day * 30)
    expect admin().get("/folders/maps/plan").status() == 404
  })
}

test "an administrator sees which offices are cut off, and why" {
  with_server(() => {
    sites = triangle()
    sites.check_in_each(["o1", "p1", "p2", "r1"])
    put_link("oslo", "rome", 100, is_up: false)
    expect summary("cut_off") == "[]" and status_at("cut_off") == "[]"

    _ = report(sites.client("o1"), [failed("p1", ["oslo-paris"])])
    put_link("paris", "rome", 20, is_up: false)
    both = `[{"office":"oslo","reason":"failing_links"},{"office":"rome","reason":"no_route"}]`
    expect summary("cut_off") == both and summary("worst_delay_minutes") == "null"

    put_link("oslo", "paris", 10)
    wait(20m)
    sites.check_in_each(["o1", "p1"])
    expect status_at("cut_off") == `[{"office":"rome","reason":"no_route"}]`
    expect status_at("folders.0")
      == `{"name":"docs","worst_delay_minutes":30,"cut_off":[{"office":"rome","reason":"no_healthy_holder"}],"failing_exchanges":[],"healthy":2,"offline":2,"isolated":0,"target_minutes":21600,"routing":"cheapest","cost":10,"cheapest_cost":10,"meets_target":false}`
  })
}

test "a folder whose holders are all offline or isolated has no worst delay" {
  with_server(() => {
    sites = triangle()
    expect summary("worst_delay_minutes") == "0"
    sites.check_in_each(["p1", "r1"])
    wait(each(1h, day * 31))
    expect summary("healthy") == "0" and summary("worst_delay_minutes") == "null"
  })
}

test "an administrator sees who is isolated, and where it's being rebuilt from" {
  with_server(() => {
    sites = triangle_without_p1_for(day * 31)
    sites.check_in_each(["p1"])
    plan = get_plan()
    expect plan.json_at("holders.1")
      == `{"server":"p1","office":"paris","status":"isolated","is_gateway":false,"is_stuck":false}`
    expect plan.text_at("connections.2.from") == "p2"
      and plan.json_at("connections.2.is_one_way") == "true"
    expect summary("isolated") == "1" and summary("worst_delay_minutes") == "45"
  })
}
