// Generated groups of servers report their exchanges. Just the stale ones have to be isolated,
// whatever their names and order, and whoever has been rebuilt.
import random
import ./names { Name }
import ./reports { Exchange, Exchanges, FolderReport, Rebuild }
import ./state { Folder, State }

const today = Moment.epoch() + 24h * 1_000

// Servers are numbered from 0. `met` has each one's last success with each partner.
data Servers { met: List<Map<Int, Moment>>, state: State }

fn Servers.new(count: Size) -> Servers {
  var state = State {}
  state.folders.put("docs", Folder { deletions_remembered_days: 30 })
  Servers { met: List.filled(count, Map<Int, Moment>()), state }
}

fn Servers.meet(edit self, a: Int, b: Int, at: Moment) {
  @met[a][b] = at
  @met[b][a] = at
}

// The servers from `first` up to `end` exchange along a random tree.
fn Servers.join(edit self, first: Int, end: Int, at: Moment, edit rng: random.Rng) {
  for number in first + 1..end { @meet(number, first + rng.below(number - first), at) }
}

// The server checks in under that name. Returns whether it's then isolated.
fn Servers.check_in(
  edit self,
  number: Int,
  name: Str,
  now: Moment,
  rebuilt: Rebuild? = none,
) -> Bool {
  exchanges =
    @met[number].map((partner, at) => Exchange { partner: Name("{partner}"), succeeded_at: at })
  report = FolderReport { name: "docs", exchanges: Exchanges(exchanges), rebuilt }
  reports.record(edit @state, name, [report], now)
  @state.replicas.get(("docs", name))?.is_isolated() == true
}

test "in whatever order servers first check in, just the stale ones are isolated" (seed: u32) {
  var rng = random.new(seed)
  (current, stale) = (2 + rng.below(4), 1 + rng.below(3))
  var servers = Servers(current + stale), order = List.filled_by(current + stale, it => Int(it))
  servers.join(0, current + stale, today - 24h * (31 + rng.below(30)), edit rng)
  servers.join(0, current, today - 24h * rng.below(30), edit rng)
  rng.shuffle(edit order)
  for number in order + order {
    expect servers.check_in(number, "{number}", today) == (number >= current)
  }
}

test "after a long split, a new name makes no difference to who is isolated" (seed: u32) {
  var rng = random.new(seed)
  smaller = 1 + rng.below(3)
  count = 2 * smaller + 1 + rng.below(2)
  var servers = Servers(count), now = today
  servers.join(0, count, now, edit rng)
  while now <= today + 24h * 30 {
    servers.join(0, smaller, now, edit rng)
    servers.join(smaller, count, now, edit rng)
    for number in 0..count { expect not servers.check_in(number, "{number}", now) }
    now += 24h * (1 + rng.below(10))
  }

  for number in 0..count {
    expect servers.check_in(number, "{number}", now) == (number < smaller)
  }

  // Some are rebuilt, and their old copies turn up as well.
  now += 1h
  for number in 0..rng.below(smaller + 1) {
    expect not servers.check_in(number, "{number}", now, Rebuild {
      from: Name("{smaller}"),
      at: now,
    })
  }

  for number in 0..count {
    expect servers.check_in(number, "new-{number}", now) == (number < smaller)
  }
}

// The last server is isolated. It receives from anyone, and then is rebuilt from the larger side.
test "nothing that's sent to an isolated server joins the sides of a split" (seed: u32) {
  var rng = random.new(seed)
  smaller = 1 + rng.below(3)
  count = 2 * smaller + 1
  var servers = Servers(count + 1)
  servers.meet(count, 0, today - 24h * 40)
  servers.join(0, count, today, edit rng)
  rebuilt_on = 1 + rng.below(30)
  for day in 0..=31 {
    now = today + 24h * day
    servers.join(0, smaller, now, edit rng)
    servers.join(smaller, count, now, edit rng)
    if 0 < day < rebuilt_on { servers.meet(count, rng.below(count), now) }
    for number in 0..count {
      expect servers.check_in(number, "{number}", now) == (day == 31 and number < smaller)
    }

    rebuilt = if day == rebuilt_on { Rebuild { from: Name("{smaller}"), at: now } } else { none }
    expect servers.check_in(count, "{count}", now, rebuilt) == (day < rebuilt_on)
  }
}
