// Groups of servers report their exchanges. Just the stale ones have to be isolated,
// whatever their names and order, and whoever has been rebuilt.
import random
import server/scenarios { wait }
import ./names { Name }
import ./reports { Exchange, Rebuild }
import ./test_helpers/scenes { add_offices, put_link, report, with_server }
import ./test_helpers/sites { triangle }
import ./test_helpers/two_offices { day, Disk, Offices }

const today = day(0)

// The generated servers are named by their numbers. Those from `first` up to `end` exchange along a
// random tree.
fn Offices.join(edit self, first: Int, end: Int, at: Moment, edit rng: random.Rng) {
  for number in first + 1..end { @meet("{number}", "{first + rng.below(number - first)}", at) }
}

// The server checks in, with any rebuild just this once. Returns whether it's then isolated.
fn Offices.checks_in_isolated(
  edit self,
  server: Str,
  now: Moment,
  rebuilt: Rebuild? = none,
) -> Bool {
  @now = now
  @disks.get_or_insert(server, Disk {}).rebuilt = rebuilt
  @check_in(server)
  @state.replicas.get(("docs", server))?.is_isolated() == true
}

test "in whatever order servers first check in, just the stale ones are isolated" (seed: u32) {
  var rng = random.new(seed)
  (current, stale) = (2 + rng.below(4), 1 + rng.below(3))
  var offices = Offices(), order = List.filled_by(current + stale, it => Int(it))
  offices.join(0, current + stale, today - 24h * (31 + rng.below(30)), edit rng)
  offices.join(0, current, today - 24h * rng.below(30), edit rng)
  rng.shuffle(edit order)
  for number in order + order {
    expect offices.checks_in_isolated("{number}", today) == (number >= current)
  }
}

test "after a long split, a new name makes no difference to who is isolated" (seed: u32) {
  var rng = random.new(seed)
  smaller = 1 + rng.below(3)
  count = 2 * smaller + 1 + rng.below(2)
  var offices = Offices(), now = today
  offices.join(0, count, now, edit rng)
  while now <= today + 24h * 30 {
    offices.join(0, smaller, now, edit rng)
    offices.join(smaller, count, now, edit rng)
    for number in 0..count { expect not offices.checks_in_isolated("{number}", now) }
    now += 24h * (1 + rng.below(10))
  }

  for number in 0..count {
    expect offices.checks_in_isolated("{number}", now) == (number < smaller)
  }

  // Some are rebuilt, and their old copies turn up as well.
  now += 1h
  for number in 0..rng.below(smaller + 1) {
    rebuilt = Rebuild { from: Name("{smaller}"), at: now }
    expect not offices.checks_in_isolated("{number}", now, rebuilt)
  }

  for number in 0..count {
    offices.disks["new-{number}"] = offices.disk_of("{number}")
    expect offices.checks_in_isolated("new-{number}", now) == (number < smaller)
  }
}

// The last server is isolated. It receives from anyone, and then is rebuilt from the larger side.
test "nothing that's sent to an isolated server joins the sides of a split" (seed: u32) {
  var rng = random.new(seed)
  smaller = 1 + rng.below(3)
  count = 2 * smaller + 1
  var offices = Offices()
  offices.meet("{count}", "0", today - 24h * 40)
  offices.join(0, count, today, edit rng)
  rebuilt_on = 1 + rng.below(30)
  for day in 0..=31 {
    now = today + 24h * day
    offices.join(0, smaller, now, edit rng)
    offices.join(smaller, count, now, edit rng)
    if 0 < day < rebuilt_on { offices.meet("{count}", "{rng.below(count)}", now) }
    for number in 0..count {
      expect offices.checks_in_isolated("{number}", now) == (day == 31 and number < smaller)
    }

    rebuilt = if day == rebuilt_on { Rebuild { from: Name("{smaller}"), at: now } } else { none }
    expect offices.checks_in_isolated("{count}", now, rebuilt) == (day < rebuilt_on)
  }
}

test "an office that was cut off for too long isn't a source when its link comes back"
    with scenarios {
  with_server(() => {
    var sites = triangle()
    sites.add("r2", "rome")
    sites.all_exchange(["o1", "p1", "p2", "r1", "r2"])
    for other in ["oslo", "paris"] { put_link(other, "rome", 20, is_up: false) }
    for _ in 0..4 {
      wait(24h * 8)
      sites.all_exchange(["o1", "p1", "p2"])
      sites.all_exchange(["r1", "r2"])
    }

    put_link("paris", "rome", 20)
    expect sites.partners_of("p1")
      == ["o1 by oslo-paris", "p2", "r1 by paris-rome (send)", "r2 by paris-rome (send)"]
    expect sites.partners_of("r2") == ["p1 by paris-rome (receive)"]
  })
}

test "servers that have never exchanged don't add up to a side against those that have"
    with scenarios {
  with_server(() => {
    var sites = triangle()
    add_offices(["a", "b", "c"])
    for office in ["a", "b", "c"] { sites.add("{office}1", office) }
    unlinked = ["a1", "b1", "c1"]
    for _ in 0..4 {
      sites.all_exchange(["p1", "p2"])
      sites.check_in_each(unlinked)
      wait(24h * 8)
    }

    expect sites.status_of("p1") == "healthy" and sites.status_of("p2") == "healthy"
    expect unlinked.all(server => sites.status_of(server) == "isolated")
  })
}

test "a stale copy that's the first to check in doesn't isolate the current ones" with scenarios {
  with_server(() => {
    var sites = triangle()
    _ = report(sites.client("r1"), [
      Exchange { partner: "p1", succeeded_at: Clock.now() - 24h * 40 },
    ])
    sites.all_exchange(["o1", "p1"])
    expect sites.partners_of("p1") == ["o1 by oslo-paris", "r1 by paris-rome (send)"]
  })
}
