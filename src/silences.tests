// Which side of a split goes on, when servers have been switched off for part of it.
import ./isolation
import ./two_offices { day, split, Offices }

test "a server that was switched off for most of a split doesn't win over one that was in use" {
  var offices = split(["h1"], ["b1"])
  offices.live(from: 1, to: 28, [["h1"]])
  offices.live(from: 29, to: 30, [["h1"], ["b1"]])
  offices.expect_last_moment_of(["b1"])
}

test "nor do two that only check in once" {
  var offices = split(["h1"], ["b1", "b2"])
  offices.live(from: 1, to: 16, [["h1"]])
  offices.all_check_in(["b1", "b2"])
  offices.live(from: 17, to: 30, [["h1"]])
  expect offices.isolated().is_empty()
  expect offices.isolated_at(day(30) + 1m) == ["b1", "b2"]
}

// br's two are back after just half the memory, and h1 is then isolated.
fn won_by_the_branch() -> Offices {
  var offices = split(["h1"], ["b1", "b2"])
  offices.live(from: 1, to: 14, [["h1"]])
  offices.live(from: 15, to: 30, [["h1"], ["b1", "b2"]])
  offices.expect_last_moment_of(["h1"])
  offices
}

test "a shorter silence still counts, and an administrator can go on from the other copy" {
  var offices = won_by_the_branch()
  offices.check_in("h1")
  for server in ["b1", "b2"] { offices.remove(server) }
  offices.as_admin((state, now) => isolation.restart(edit state, "docs", "h1", now))
  offices.all_check_in(["h1", "b1", "b2"])
  expect offices.isolated() == ["b1", "b2"]
}
