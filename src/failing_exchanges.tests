// What an administrator is shown while partners report that they keep failing.
import server/scenarios { kill, start }
import ./test_helpers/scenes { admin, summary, with_server }
import ./test_helpers/sites { hq_and_branch }

with scenarios

fn expect_listed(pairs: Str) {
  is_met = pairs == "[]"
  expect summary("meets_target") == "{is_met}" and summary("failing_exchanges") == pairs
  expect admin().get("/status?late=true").int_at("folders.size") == if is_met { 0 } else { 1 }
  expect summary("worst_delay_minutes") == "45" and summary("cut_off") == "[]"
}

test "a folder doesn't meet its target while every exchange with one holder fails" {
  with_server(() => {
    var sites = hq_and_branch(["h1", "h2", "b1"], target_minutes: 60)
    sites.introduce()
    _ = sites.live(minutes: 120)
    sites.failing = [("h1", "h2"), ("h2", "h1")]
    _ = sites.live(minutes: 30)
    expect_listed("[]")

    _ = sites.live(minutes: 15)
    kill()
    start([])
    expect_listed(`[{"server":"h1","partner":"h2"},{"server":"h2","partner":"h1"}]`)

    sites.failing = []
    _ = sites.live(minutes: 15)
    expect_listed("[]")
  })
}

test "only the end whose attempts fail is listed in `failing_exchanges`" {
  with_server(() => {
    var sites = hq_and_branch(["h1", "h2", "b1"], target_minutes: 60)
    sites.introduce()
    _ = sites.live(minutes: 120)
    sites.failing = [("b1", "h1")]
    _ = sites.live(minutes: 60)
    expect_listed(`[{"server":"b1","partner":"h1"}]`)
  })
}
