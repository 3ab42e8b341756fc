// Which side of a split goes on, when servers have been switched off for part of it.
import random
import server/scenarios { kill, start, wait }
import ./isolation
import ./test_helpers/scenes { with_server }
import ./test_helpers/sites { triangle }
import ./test_helpers/two_offices { day, split, Offices }

test "a server that was switched off for most of a split doesn't win over one that was in use" {
  var offices = split(["h1"], ["b1"])
  offices.live(from: 1, to: 28, [["h1"]])
  offices.live(from: 29, to: 30, [["h1"], ["b1"]])
  offices.expect_last_moment_of(["b1"])
}

test "two servers that only check in once during a split don't win over one that was in use" {
  var offices = split(["h1"], ["b1", "b2"])
  offices.live(from: 1, to: 16, [["h1"]])
  offices.all_check_in(["b1", "b2"])
  offices.live(from: 17, to: 30, [["h1"]])
  expect offices.isolated().is_empty()
  expect offices.isolated_at(day(30) + 1m) == ["b1", "b2"]
}

// br's two are back after just half the memory, and h1 is then isolated.
fn won_by_the_branch() -> Offices {
  var offices = split(["h1"], ["b1", "b2"])
  offices.live(from: 1, to: 14, [["h1"]])
  offices.live(from: 15, to: 30, [["h1"], ["b1", "b2"]])
  offices.expect_last_moment_of(["h1"])
  offices
}

test "a shorter silence still counts, and an administrator can go on from the other copy" {
  var offices = won_by_the_branch()
  offices.check_in("h1")
  for server in ["b1", "b2"] { offices.remove(server) }
  offices.as_admin((state, now) => isolation.restart(edit state, "docs", "h1", now))
  offices.all_check_in(["h1", "b1", "b2"])
  expect offices.isolated() == ["b1", "b2"]
}

// Each of the branch's servers is off once, from the first of its days until the second. The head
// office's are in use throughout. The memory may only be set to 30 days on the last day.
test "the side that goes on has more servers that weren't off for over half the memory" (
  seed: u32,
) {
  var rng = random.new(seed)
  head: List<Text> = List.filled_by(1 + rng.below(2), it => "h{it}")
  prefix = if rng.below(2) == 0 { "b" } else { "r" }
  branch: List<Text> = List.filled_by(1 + rng.below(3), it => "{prefix}{it}")
  var offices = Offices()
  offices.now = day(-40)
  offices.set_memory(if rng.below(2) == 0 { 30 } else { 90 })
  for number in [-40, -30, -20, -10, 0] { offices.live(from: number, to: number, [head + branch]) }

  outages = branch.map(_ => {
    from = rng.below(15)
    (from, from + 1 + rng.below(30 - from))
  })

  for today in 1..=30 {
    offices.live(from: today, to: today, [head])
    for number, (from, until) in outages {
      if not (from < today < until) { offices.check_in(branch[number]) }
    }
  }

  offices.set_memory(30)
  offices.exchange(branch)
  in_use = outages.count(((from, until)) => until - from <= 15)
  if in_use != head.size {
    offices.expect_last_moment_of(if in_use > head.size { head } else { branch })
  }
}

test "a server that was off for most of a split loses it, even if the service is restarted"
    with scenarios {
  with_server(() => {
    var sites = triangle()
    sites.all_exchange(["o1", "p1"])
    for number in 1..=31 {
      wait(24h)
      sites.check_in_each(if number < 29 { ["p1"] } else { ["o1", "p1"] })
      if number == 29 {
        kill()
        start([])
      }
    }

    expect sites.status_of("o1") == "isolated" and sites.status_of("p1") == "healthy"
  })
}
