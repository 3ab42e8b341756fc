// Stories of the rebuilds and restarts that end an isolation, told to the real server.
import json
import server/scenarios { Reply, TestClient, day, move_clock, wait }
import ./names { Name }
import ./reports { Exchange, Exchanges, FolderReport, Rebuild }
import ./test_helpers/scenes { admin, holders_where, report, send_reports, summary, with_server }
import ./test_helpers/sites { hq_and_branch, triangle, triangle_without_p1_for }

with scenarios

fn report_rebuild(server: TestClient, from: Str, at: Moment) -> Reply {
  send_reports(server, [FolderReport { name: "docs", rebuilt: Rebuild { from: Name(from), at } }])
}

fn status_after_rebuild(server: TestClient, from: Str, at: Moment) -> Text {
  report_rebuild(server, from, at).text_at("folders.0.status")
}

test "a rebuild counts if it's from a source and came after the isolation, and counts only once" {
  with_server(() => {
    var sites = triangle_without_p1_for(day * 31)
    wait(1m)
    at = Clock.now()
    expect status_after_rebuild(sites.client("p1"), "p2", at - day * 2) == "isolated"
    expect status_after_rebuild(sites.client("p1"), each("p1", "nobody"), at) == "isolated"
    expect report_rebuild(sites.client("p1"), "p2", at + 6m).status() == 400
    expect status_after_rebuild(sites.client("p1"), "p2", at) == "healthy"
    expect sites.partners_of("o1") == ["p1 by oslo-paris"]

    sites.stay_in_touch(["o1", "p2", "r1"], day * 31)
    expect status_after_rebuild(sites.client("p1"), "p2", at) == "isolated"
  })
}

test "a longer memory doesn't revive a rebuild that was already too old to count" {
  with_server(() => {
    var sites = triangle_without_p1_for(day * 31)
    wait(1m)
    at = Clock.now()
    days = each(29, 31)
    sites.stay_in_touch(["o1", "p2", "r1"], day * days)
    expect admin().put("/folders/docs", `{"deletions_remembered_days":90}`).status() == 200
    expect (status_after_rebuild(sites.client("p1"), "p2", at) == "isolated") == (days == 31)
  })
}

test "a rebuild that was given up doesn't keep its source in touch with the rest" {
  with_server(() => {
    var sites = triangle()
    sites.all_exchange(["o1", "p1", "r1"])
    _ = report(sites.client("p2"), [
      Exchange { partner: "p1", succeeded_at: Clock.now() - day * 40 },
    ])

    // Rome is cut off from here on, apart from sending p2 part of a copy.
    sites.stay_in_touch(["o1", "p1"], day * 20)
    sites.all_exchange(["p2", "r1"])
    given_up = Exchange { partner: "r1", succeeded_at: Clock.now() }
    wait(day)
    rebuilt = Rebuild { from: "p1", at: Clock.now() }
    docs = FolderReport { name: "docs", exchanges: Exchanges([given_up]), rebuilt }
    _ = send_reports(sites.client("p2"), [docs])

    sites.stay_in_touch(["o1", "p1", "p2"], day * 10)
    expect sites.status_of("p2") == "healthy" and sites.status_of("r1") == "isolated"
  })
}

fn restart_from(server: Str) -> Reply {
  admin().post("/folders/docs/restart", json.object().put("server", server).finish())
}

test "when every holder is isolated, an administrator chooses the copy to go on from" {
  with_server(() => {
    sites = triangle()
    sites.check_in_each(["o1", "p1"])
    expect restart_from("p1").status() == 409

    wait(day * 31)
    for server in ["o1", "p1", "r1"] {
      expect sites.status_of(server) == "isolated" and sites.partners_of(server).is_empty()
    }

    wait(1m)
    expect status_after_rebuild(sites.client("o1"), "p1", Clock.now()) == "isolated"

    expect restart_from("p2").status() == 409
    expect restart_from("p1").status() == 204
    expect sites.partners_of("p1") == ["o1 by oslo-paris (send)", "r1 by paris-rome (send)"]
    expect restart_from("o1").status() == 409
  })
}

test "a restart counts even if it's made before that server is back" {
  with_server(() => {
    sites = triangle()
    sites.check_in_each(["o1", "p1"])
    wait(1m)
    unreported = Exchange { partner: "o1", succeeded_at: Clock.now() }

    wait(day * 31)
    expect restart_from("p1").status() == 204
    expect sites.status_of("o1") == "isolated" and sites.partners_of("o1").is_empty()
    expect summary("offline") == "1"

    wait(day)
    for _ in 0..2 {
      expect report(sites.client("p1"), [unreported]).is_empty()
        and sites.status_of("p1") == "healthy"
    }

    expect sites.partners_of("o1") == ["p1 by oslo-paris (receive)"]
  })
}

fn expect_refused(reply: Reply, code: Str) {
  expect reply.status() == 409 and reply.text_at("error") == code
}

fn isolated() -> List<Text> { holders_where(it => it.status == "isolated") }

test "an empty new server is the only source once the others are too old, until it's removed" {
  with_server(() => {
    var sites = hq_and_branch(["h1", "b1", "b2"])
    sites.all_exchange(["b1", "b2"])
    for days in [29, 1, 1] {
      wait(day * days)
      _ = sites.check_in("h1")
    }

    expect sites.partners_of("b1") == ["h1 by hq-br (receive)"] and isolated() == ["b1", "b2"]
    expect_refused(restart_from("b1"), "has_source")

    expect admin().delete("/servers/h1").status() == 204
    expect_refused(restart_from("h1"), "not_a_holder")
    expect restart_from("b1").status() == 204 and isolated() == ["b2"]
  })
}

test "isolations by a clock that was ahead last until a restart and a rebuild" {
  with_server(() => {
    var sites = hq_and_branch(["h1", "b1"])
    sites.all_exchange(["h1", "b1"])
    move_clock(day * 365)
    _ = sites.check_in("h1")
    move_clock(day * -364)
    sites.all_check_in()
    expect isolated() == ["b1", "h1"]

    expect restart_from("h1").status() == 204
    wait(5m)
    expect status_after_rebuild(sites.client("b1"), "h1", Clock.now()) == "healthy"
    expect isolated().is_empty()
  })
}
