// What an administrator is shown while partners report that they keep failing.
import server/scenarios { day, kill, start, wait }
import ./reports { Exchange }
import ./test_helpers/scenes { admin, failed, report, summary, with_server }
import ./test_helpers/sites { hq_and_branch }

with scenarios

fn expect_listed(pairs: Str) {
  is_met = pairs == "[]"
  expect summary("meets_target") == "{is_met}" and summary("failing_exchanges") == pairs
  expect admin().get("/status?late=true").int_at("folders.size") == if is_met { 0 } else { 1 }
  expect summary("worst_delay_minutes") == "45" and summary("cut_off") == "[]"
}

test "a folder doesn't meet its target while every exchange with one holder fails" {
  with_server(() => {
    var sites = hq_and_branch(["h1", "h2", "b1"], target_minutes: 60)
    sites.introduce()
    _ = sites.live(minutes: 120)
    sites.failing = [("h1", "h2"), ("h2", "h1")]
    _ = sites.live(minutes: 30)
    expect_listed("[]")

    _ = sites.live(minutes: 15)
    kill()
    start([])
    expect_listed(`[{"server":"h1","partner":"h2"},{"server":"h2","partner":"h1"}]`)

    sites.failing = []
    _ = sites.live(minutes: 15)
    expect_listed("[]")
  })
}

test "only the end whose attempts fail is listed in `failing_exchanges`" {
  with_server(() => {
    var sites = hq_and_branch(["h1", "h2", "b1"], target_minutes: 60)
    sites.introduce()
    _ = sites.live(minutes: 120)
    sites.failing = [("b1", "h1")]
    _ = sites.live(minutes: 60)
    expect_listed(`[{"server":"b1","partner":"h1"}]`)
  })
}

test "a failure with a partner that's isolated or offline isn't in `failing_exchanges`" {
  with_server(() => {
    sites = hq_and_branch(["h1", "h2", "b1"])
    sites.check_in_each(["h1", "b1"])
    too_old = Exchange { partner: "h1", succeeded_at: Clock.now() - day * 40 }
    expect report(sites.client("h2"), [too_old]) == ["h1 (receive)"]

    failures: List<Exchange> = [failed("h2", []), failed("b1", ["hq-br"])]
    _ = report(sites.client("h1"), failures)
    expect summary("failing_exchanges") == `[{"server":"h1","partner":"b1"}]`

    wait(16m)
    _ = report(sites.client("h1"), failures)
    expect summary("failing_exchanges") == "[]"
  })
}
