// Two offices have a cheap link that dies, and a backup. Their servers check in and exchange at
// their own minutes, and an exchange may still be running at a check-in. These test rules 8 and 9.
import random
import ./hours { Hours, Weekday, Window }
import ./test_helpers/company { first_monday, Company, Wire }
import ./test_helpers/timetable { Rhythm, Timetable }

// Offices 0 and 1 are joined only by a cheap link, and by a backup that's always open.
fn pair_of_offices(open: Hours, homes: [Size], rhythms: [Rhythm], seed: u32 = 0) -> Timetable {
  cheap = Wire { ends: (0, 1), cost: 10, hours: open }
  backup = Wire { ends: (0, 1), cost: 50, hours: hours.all_week }
  Timetable(Company.new([cheap, backup], homes), rhythms, seed)
}

// These are the longest times, once the dead link had been blamed, in which no exchange finished
// crossing, and in which none was under way by the backup. The first is none if it never was
// blamed.
data Outcome {
  longest_silence: Duration? = none,
  longest_idle: Duration = 0s,
  was_excused: Bool = false,  // A success after the link's death counted for it.
}

// Lives from an hour before the cheap link dies.
fn Timetable.live(edit self, dies_at: Moment, until: Moment) -> Outcome {
  @now = dies_at - 1h
  var silent_since: Moment? = none, idle = 0s, outcome = Outcome {}
  while @now <= until {
    now = @now
    @company.wires[0].is_dead = now >= dies_at
    has_crossed = @live_a_minute()
    cheap = @company.state.links.get("0") else panic("the cheap link is never removed")
    if cheap.outcomes.succeeded_at is some(at) and at >= dies_at { outcome.was_excused = true }
    if silent_since is some(since) {
      outcome.longest_silence = max(outcome.longest_silence else 0s, now - since)
      if has_crossed { silent_since = now }
      idle += 1m
      outcome.longest_idle = max(outcome.longest_idle, idle)
      is_crossing = @routines.any(it => it.running.any(attempt => attempt.partner.links == ["1"]))
      if has_crossed or is_crossing { idle = 0s }
    } else if cheap.outcomes.blamed_failure() is not none {
      silent_since = now
    }
  }

  outcome
}

fn Outcome.keeps_the_rules(self) -> Bool {
  not @was_excused and @longest_silence is some(longest) and longest <= 1h
}

const weekdays =
  hours.from_windows([Window { days: [:mon, :tue, :wed, :thu, :fri], from: 8, to: 17 }])

test "a weekday link that has died leaves no hour without a success, for two weeks" {
  rhythm = Rhythm { checks_in: 0, tries: each(0, 5, 10) }
  var pair = pair_of_offices(weekdays, [0, 1], [rhythm, rhythm])
  (tuesday, wednesday) = (first_monday + 33h, first_monday + 57h)
  expect pair.live(dies_at: tuesday, until: wednesday + 24h * 14).keeps_the_rules()
}

fn random_window(edit rng: random.Rng) -> Window {
  from = rng.below(24)
  days = Weekday.all.filter(_ => rng.below(3) > 0)
  Window { days, from, to: (from + 1 + rng.below(23)) % 24 }
}

// Returns none if the link is never open, and so is never tried.
fn live_with_dead_link(seed: u32, longest_attempt: Int, has_preferences: Bool = false) -> Outcome? {
  var rng = random.new(seed)
  open = hours.from_windows(List.filled_by(1 + rng.below(3), _ => random_window(edit rng)))
  others: List<Size> = List.filled_by(rng.below(3), _ => rng.below(2))
  homes = others + [0, 1]
  rhythms = homes.map(_ => {
    Rhythm { checks_in: rng.below(5), tries: rng.below(15), longest_attempt }
  })

  var pair = pair_of_offices(open, homes, rhythms, seed)
  dies_at = first_monday + 1m * rng.below(hours.per_week * 60)
  if has_preferences { pair.company.prefer_some(edit rng) }
  if open.is_empty() { none } else { pair.live(dies_at, until: dies_at + 24h * 8) }
}

test "once a dead link is blamed, changes cross by its backup every hour, whatever its hours" (
  seed: u32,
) {
  expect (live_with_dead_link(seed, longest_attempt: 0) else return).keeps_the_rules()
}

test "changes cross by a dead link's backup every hour, when exchanges take up to 10 minutes" (
  seed: u32,
) {
  expect (live_with_dead_link(seed, longest_attempt: 10) else return).keeps_the_rules()
}

test "changes cross by a dead link's backup every hour, whichever servers are preferred" (
  seed: u32,
) {
  outcome = live_with_dead_link(seed, longest_attempt: 10, has_preferences: true) else return
  expect outcome.keeps_the_rules()
}

// The backup's success and the dead link's failure may then be first reported together.
test "a dead link's backup is in use every hour, when exchanges take up to 14 minutes" (seed: u32) {
  outcome = live_with_dead_link(seed, longest_attempt: 14) else return
  expect not outcome.was_excused and outcome.longest_silence is not none
  expect outcome.longest_idle <= 1h
}

test "a slow exchange that begins within the hour may end just after it" {
  outcome = live_with_dead_link(1227, longest_attempt: 14) else panic("the link is never open")
  expect outcome.longest_idle <= 1h and outcome.longest_silence == 62m
}
