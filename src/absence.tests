import random
import ./replica { Presence, Start }
import ./test_helpers/labels { merge }

const memory = 24h * 30
const today = Moment.epoch() + 24h * 1_000

fn days_ago(days: Int) -> Moment { today - 24h * days }

// Servers are numbered from 0. They're all online, and have held the folder for a year.
fn holders(count: Size) -> List<(Text, Replica)> {
  List.filled_by(count, number => {
    presence = Presence { is_held: true, seen_at: today }
    ("{number}", Replica { presence, start: Start { at: days_ago(365) } })
  })
}

// Each exchange is two servers, and how many days ago both say that it was.
fn with_exchanges(count: Size, exchanges: [(Int, Int, Int)]) -> List<(Text, Replica)> {
  var replicas = holders(count)
  for (a, b, days) in exchanges {
    replicas[a].1.exchanges["{b}"] = days_ago(days)
    replicas[b].1.exchanges["{a}"] = days_ago(days)
  }

  replicas
}

fn overdue(replicas: [(Text, Replica)]) -> List<Int> {
  limits = deadlines(replicas, memory, today - memory, today)
  List.filled_by(replicas.size, number => Int(number)).filter(number => today > limits[number])
}

expect overdue([]).is_empty() and overdue(holders(1)).is_empty()

test "a server that checks in but doesn't exchange is away" {
  expect overdue(with_exchanges(3, [(1, 2, 0), (0, 1, 30)])).is_empty()
  expect overdue(with_exchanges(3, [(1, 2, 0), (0, 1, 31)])) == [0]
}

test "servers that only exchange with each other are away together" {
  expect overdue(with_exchanges(5, [(0, 1, 0), (1, 2, 31), (2, 3, 0), (3, 4, 0)])) == [0, 1]
}

test "a newcomer that has only met those servers is away with them" {
  var replicas = with_exchanges(5, [(0, 1, 0), (1, 2, 31), (2, 3, 0), (3, 4, 0)])
  replicas[0].1.start.at = days_ago(1)
  expect overdue(replicas) == [0, 1]
}

test "a partner can't vouch for a server that says otherwise" {
  var replicas = with_exchanges(2, [(0, 1, 31)])
  replicas[1].1.exchanges["0"] = today
  expect overdue(replicas) == [0]
}

test "a lone survivor outweighs servers that have died" {
  var replicas = with_exchanges(3, [(0, 1, 25), (1, 2, 31)])
  for dead in 0..2 { replicas[dead].1.presence.seen_at = days_ago(25) }
  expect overdue(replicas) == [0, 1]
}

test "newcomers don't make the only holder seem to have been away" {
  var replicas = with_exchanges(3, [(0, 1, 0)])
  for new in 0..2 { replicas[new].1.start.at = days_ago(1) }
  expect overdue(replicas).is_empty()
}

test "exchanges through a gateway still count once it's removed or isolated" {
  var replicas = with_exchanges(4, [(0, 1, 1), (0, 2, 1), (0, 3, 1)])
  if each(true, false) {
    replicas[0].1.presence.is_held = false
  } else {
    replicas[0].1.isolate(today)
  }

  expect overdue(replicas).is_empty()
}

test "a rebuild takes the place of the exchanges before it" {
  var replicas = with_exchanges(3, [(0, 1, 40), (1, 2, 0)])
  replicas[0].1.rebuild(days_ago(1), from: "2")
  expect overdue(replicas).is_empty()
}

test "a contact with a copy that was thrown away doesn't count against the only old holder" {
  var replicas = with_exchanges(3, [(0, 1, 0)])
  replicas[1].1.start.at = days_ago(3)
  replicas[0].1.rebuild(today, from: "1")
  replicas[2].1.rebuild(days_ago(40), from: "0")
  expect overdue(replicas).is_empty()
}

test "newcomers don't make a lone survivor answer for its dead partner" {
  var replicas = with_exchanges(4, [(0, 1, 0), (2, 3, 31)])
  for new in 0..2 { replicas[new].1.start.at = days_ago(1) }
  replicas[2].1.isolate(days_ago(1))
  expect not overdue(replicas).has(3)
}

test "a lone survivor that leaves the folder out of a check-in still outweighs the isolated" {
  var replicas = with_exchanges(2, [(0, 1, 100)])
  replicas[0].1.isolate(days_ago(70))
  replicas[1].1.presence.is_held = false
  expect not overdue(replicas).has(1)
}

test "an absence that began before the service knew of the folder still counts" {
  var replicas = with_exchanges(3, [(1, 2, 0)])
  replicas[0].1.exchanges["retired"] = days_ago(31)
  replicas[0].1.start.at = days_ago(31)
  for known in 1..3 { replicas[known].1.start.at = days_ago(2) }
  expect overdue(replicas) == [0]
}

// This knows nothing of weights or merges. It labels the sides that recent exchanges join.
test "of the sides that have been apart too long, exactly one goes on" (seed: u32) {
  var rng = random.new(seed)
  for _ in 0..20 {
    count = 2 + rng.below(7)
    var exchanges = List<(Int, Int, Int)>(), sides = List.filled_by(count, number => Int(number))
    for a in 0..count {
      for b in 0..a {
        if rng.below(3) != 0 { continue }
        days = rng.below(60)
        exchanges.push((a, b, days))
        if days <= 30 { merge(edit sides, a, b) }
      }
    }

    away = overdue(with_exchanges(count, exchanges))
    survivor = List
        .filled_by(count, number => Int(number))
        .find_where(number => not away.has(number))
      else panic("every holder was isolated")
    for number in 0..count {
      expect away.has(number) == (sides[number] != sides[survivor])
    }
  }
}

// Each side's servers began together and exchange today, and have never met another side's.
test "a side that has met no other is away just if a larger one has been there as long" (
  seed: u32,
) {
  var rng = random.new(seed)
  for _ in 0..20 {
    sides = List.filled_by(2 + rng.below(9), _ => rng.below(5))
    is_old = List.filled_by(5, _ => rng.below(3) > 0)
    firsts = sides.map(side => sides.find(side) else panic("it's in the list"))
    exchanges = List.filled_by(sides.size, number => (Int(firsts[number]), Int(number), 0))
    var replicas = with_exchanges(sides.size, exchanges.filter(((a, b, _)) => a != b))
    for number, side in sides {
      if not is_old[side] { replicas[number].1.start.at = days_ago(1) }
    }

    // Of sides that are equally large, the one with the first name goes on.
    ranks = List.filled_by(sides.size, it => (-sides.count(side => side == sides[it]), firsts[it]))
    away = overdue(replicas)
    for number, side in sides {
      is_outranked = any other in 0..sides.size {
        is_old[sides[other]] and ranks[other] < ranks[number]
      }

      expect away.has(number) == (is_old[side] and is_outranked)
    }
  }
}
