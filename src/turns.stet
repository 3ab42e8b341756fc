// Has the holders of two offices take turns in pairs, while nothing crosses between them.
// src/gateways.stet says where a turn comes in the order of gateways.
//
// If each office only chooses by its own failures, both can change gateways in step and never meet
// on the pair that works. Turns go by reports and not by the clock, so none is lost to a link
// that's closed. Preferences are left out, so that one can't change the other office's gateway
// (rule 11).
import ./failures { Outcomes }
import ./gateways { Contender }
import ./times

const exchange_every = 15m

// The two whose turn it is. There are none unless just two offices have healthy holders, and the
// usual order would pair two that have failed with each other.
pub fn pair_among(contenders: [Contender]) -> List<Text> {
  [one, other] = Set.of(contenders.filter_map(healthy_in)).keys() else return []
  here = contenders.filter(it => healthy_in(it) == one)
  there = contenders.filter(it => healthy_in(it) == other)
  if not have_long_failed(here, there) { return [] }

  (first, second) = (front_runners(here), front_runners(there))
  if failed_at(first[0], second[0]) is none { return [] }
  (a, b) = last_to_work(first, second) else longest_waiting(first, second)
  [first[a].holder.server, second[b].holder.server]
}

// Its office, if it's healthy.
fn healthy_in(contender: Contender) -> Size? {
  if contender.holder.is_healthy() { contender.holder.office } else { none }
}

// A first failure is left to the usual order, which mends most.
fn have_long_failed(here: [Contender], there: [Contender]) -> Bool {
  var all: failures.Streak? = none
  for (side, others) in [(here, there), (there, here)] {
    names = Set.of(others.map(it => it.holder.server))
    for contender in side {
      for partner, streak in contender.replica.attempts.failing_with {
        if names.has(partner) { all = streak.spanning(all else streak) }
      }
    }
  }

  all?.is_long() == true
}

// In the usual order, those of an office that nobody comes before for being stuck or reaching out.
fn front_runners(contenders: [Contender]) -> List<Contender> {
  sorted = contenders.sorted_by(it => (it.holder.is_stuck, it.holder.rank.sort_key()))
  best = sorted[0].holder
  sorted.filter(it => {
    it.holder.is_stuck == best.is_stuck
      and (it.holder.rank is :reaching) == (best.rank is :reaching)
  })
}

// When the two last lost their turn, unless they've worked since. One end may try before the other
// has its new list, so it takes a failure from each, or else two from one.
fn failed_at(a: Contender, b: Contender) -> Moment? {
  at = match (streak_with(a, b), streak_with(b, a)) {
    (some(first), some(second)) => min(first.until, second.until)
    (some(only), none) | (none, some(only)) if only.from < only.until => only.until
    else => return none
  }

  succeeded_at =
    times.later(a.replica.exchanges.get(b.holder.server), b.replica.exchanges.get(a.holder.server))
  Outcomes { succeeded_at, failed_at: at }.blamed_failure()
}

// The positions of the pair with the latest success, unless it has failed since.
fn last_to_work(first: [Contender], second: [Contender]) -> (Size, Size)? {
  successes =
    successes_of(first, second) + successes_of(second, first).map(((at, b, a)) => (at, a, b))
  (_, a, b) = try successes.max()
  if failed_at(first[a], second[b]) is none { (a, b) } else { none }
}

// Each success that one of `holders` has had with one of `others`, and the positions of the two.
fn successes_of(holders: [Contender], others: [Contender]) -> List<(Moment, Size, Size)> {
  var positions = Map<Str, Size>(), successes = List<(Moment, Size, Size)>()
  for position, other in others { positions[other.holder.server] = position }
  for position, contender in holders {
    for partner, at in contender.replica.exchanges {
      if positions.get(partner) is some(other) { successes.push((at, position, other)) }
    }
  }

  successes
}

// The positions of the first pair that hasn't failed, or else of the one that failed longest ago,
// once the last turn is over.
fn longest_waiting(first: [Contender], second: [Contender]) -> (Size, Size) {
  var failed = List<(Moment, Size, Size)>()
  for a, here in first {
    for b, there in second {
      failed.push((failed_at(here, there) else return (a, b), a, b))
    }
  }

  failed.sort()
  if failed.last_items(2) is [(earlier, c, d), (at, a, b)]
      and earlier < at
      and is_cut_short(last_failures(first[a], second[b]), last_failures(first[c], second[d])) {
    return (a, b)
  }

  (_, a, b) = failed.first() else panic("each office has a front runner")
  (a, b)
}

// Whether a turn has had just one attempt, going by its failures and those of the turn before. That
// attempt may have been refused for want of a new list, and `failed_at` can't tell, since it also
// counts a failure from an earlier turn.
fn is_cut_short(turn: [Moment], before: [Moment]) -> Bool {
  turn is [only] and before.any(at => only < at + exchange_every)
}

// The last failure that each of the two has reported with the other, if it has.
fn last_failures(a: Contender, b: Contender) -> List<Moment> {
  [streak_with(a, b), streak_with(b, a)].filter_map(it => it?.until)
}

fn streak_with(contender: Contender, partner: Contender) -> failures.Streak? {
  contender.replica.attempts.failing_with.get(partner.holder.server)
}
