import random
import ./hours { Weekday, Window }
import ./test_helpers/opening_hours { daily }

expect worst_case(1, []) == 0s
expect worst_case(2, [Hop { a: 0, b: 1, hours: hours.all_week }]) == 30m

test "a change that just misses the night's last exchange waits for the next night" {
  expect worst_case(2, [Hop { a: 0, b: 1, hours: daily(22, 6) }]) == 16h + 30m
}

test "a change waits for each link in turn, and the slower direction counts" {
  // From 2, a change made at 03:45 is at 1 by 03:15 on the next day, and at 0 by 01:15 after that.
  hops = [Hop { a: 0, b: 1, hours: daily(1, 2) }, Hop { a: 1, b: 2, hours: daily(3, 4) }]
  expect worst_case(3, hops) == 45h + 30m
}

test "of several trees the slowest counts, and a server that's in none doesn't" {
  (quick, slow) = each((0, 3), (3, 0))
  hops = [
    Hop { a: quick, b: quick + 1, hours: hours.all_week },
    Hop { a: slow, b: slow + 1, hours: daily(22, 6) },
  ]
  expect worst_case(6, hops) == 16h + 30m
}

// Spreads a change a quarter at a time, until everyone has it.
fn quarters_to_spread(count: Size, hops: [Hop], origin: Size, start: Int) -> Int {
  var has_it = u32(1) << origin, taken = 0
  while has_it != (u32(1) << count) - 1 {
    before = has_it
    for hop in hops {
      ends = (u32(1) << hop.a) | (u32(1) << hop.b)
      is_open = hop.hours.has(hours.HourOfWeek((start + taken) / 4 % 168))
      if is_open and before & ends != 0 { has_it |= ends }
    }

    taken += 1
  }

  taken
}

fn most_quarters_to_spread(count: Size, hops: [Hop]) -> Int {
  var slowest = 0
  for origin in 0..count {
    for start in 0..7 * 24 * 4 {
      slowest = max(slowest, quarters_to_spread(count, hops, origin, start))
    }
  }

  slowest
}

test "the worst case is that of a change from each server, in each quarter of the week" {
  var rng = random.new(each(0..40))
  count = 2 + rng.below(5)
  var hops = List<Hop>()
  for child in 1..count {
    from = rng.below(24)
    to = (from + 1 + rng.below(23)) % 24
    days = [Weekday.all[rng.below(7)]] + Weekday.all.filter(_ => rng.below(2) == 0)
    (a, b) = (child, rng.below(child))
    open = hours.from_windows([Window { days, from, to }])
    hops.push(
      if rng.below(2) == 0 { Hop { a, b, hours: open } } else { Hop { a: b, b: a, hours: open } }
    )
  }

  rng.shuffle(edit hops)
  expect worst_case(count, hops) == 15m * (most_quarters_to_spread(count, hops) + 1)
}

test "the worst case is the slow model's when hops are always open, or close at odd hours" (
  seed: u32,
) {
  var rng = random.new(seed), hops = List<Hop>()
  count = 2 + rng.below(6)
  for child in 1..count {
    var open = hours.all_week
    for _ in 0..[0, 1, 5, 160][rng.below(4)] { open.days[rng.below(7)] &= ~(1 << rng.below(24)) }
    hops.push(Hop { a: child, b: rng.below(child), hours: open })
  }

  expect worst_case(count, hops) == 15m * (most_quarters_to_spread(count, hops) + 1)
}
