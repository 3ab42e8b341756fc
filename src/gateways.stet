// Chooses the gateway of each office for one folder. Its healthy holders come in this order:
//
// 1. Those that aren't stuck.
// 2. Those that are preferred, unless that's suspended.
// 3. By `Rank`.
// 4. By name.
//
// Among stuck holders, the rank comes before the preference. `with_standings` works out the
// suspensions and turns from the reports, and `choose_gateways` then applies the order.
import ./failures { patience, retry_after, Streak }
import ./plan { is_source, Holder }
import ./replica { Attempts, Replica }
import ./times
import ./turns

part proofs/gateways

// From best to worst. One that's reaching other offices keeps the job even if some partner fails,
// or one broken branch would unseat each gateway of a hub.
pub type Rank = on_turn | reaching | not_reaching(failing_partners: Int)

// The least comes first.
pub fn Rank.sort_key(self) -> (Int, Int) {
  match self {
    :on_turn => (0, 0)
    :reaching => (1, 0)
    :not_reaching(failing_partners) => (2, failing_partners)
  }
}

// A holder's rank, unless src/turns.stet gives it a turn.
pub fn usual_rank(attempts: Attempts, now: Moment) -> Rank {
  if is_reaching(attempts.reached_outside_at, now) { return :reaching }
  :not_reaching(attempts.failing_partners)
}

fn is_reaching(reached_outside_at: Moment?, now: Moment) -> Bool {
  reached_outside_at is some(at) and now <= at + patience
}

// A holder that has its usual rank, and is preferred if it was saved so.
pub data Contender { holder: Holder, replica: read Replica }

// The holders, with their turns and without the preferences that are suspended.
pub fn with_standings(contenders: [Contender], office_count: Size, now: Moment) -> List<Holder> {
  claim result.size == contenders.size
  claim every position, holder in result {
    Contender { holder: was, replica } = contenders[position]
    identical(holder, Holder { ..was, is_preferred: holder.is_preferred, rank: holder.rank })
      and (was.is_preferred or not holder.is_preferred)
      and (holder.is_preferred == was.is_preferred or replica.attempts.failing_outside is not none)
  }

  var reached_outside_at = List.filled_by<Moment?>(office_count, _ => none)
  for Contender { holder, replica } in contenders {
    edit latest = reached_outside_at[holder.office]
    latest = times.later(latest, replica.attempts.reached_outside_at)
  }

  on_turn = turns.pair_among(contenders)
  contenders.map(contender => {
    Contender { holder, replica } = contender
    is_suspended = replica.attempts.failing_outside is some(streak)
      and suspends_preference(streak, reached_outside_at[holder.office], now)
    rank: Rank = if on_turn.has(holder.server) { :on_turn } else { holder.rank }
    Holder { ..holder, is_preferred: holder.is_preferred and not is_suspended, rank }
  })
}

// A server that works inside its office but can't get out is never stuck, so a preference would cut
// the office off for good. Its first failures may be a link's fault, which a backup route mends.
fn suspends_preference(streak: Streak, office_reached_outside_at: Moment?, now: Moment) -> Bool {
  // It's only tried again just after another holder has got through, so that it doesn't take a
  // route's few open hours. That's also later than a link that was blamed with it, or a dead one
  // would make it fail every time.
  is_due_a_retry =
    is_reaching(office_reached_outside_at, now) and now > streak.until + retry_after + patience
  streak.is_long() and not is_due_a_retry
}

// The position of each office's gateway, which is the first of its healthy holders that no other
// outranks. They're in the order of their names.
pub fn choose_gateways(office_count: Size, holders: [Holder]) -> List<Size?> {
  claim result.size == office_count
  claim every office, gateway in result {
    if gateway is some(position) {
      is_source(holders, position) and holders[position].office == office
    }
  }

  claim every holder in holders {
    if holder.is_healthy() {
      holder.office < office_count and result[holder.office] is not none
    }
  }

  claim every holder in holders {
    if holder.is_healthy() and not holder.is_stuck {
      result[holder.office] is some(position) and not holders[position].is_stuck
    }
  }

  claim every holder in holders {
    if holder.is_healthy() and not holder.is_stuck and holder.is_preferred {
      result[holder.office] is some(position) and holders[position].is_preferred
    }
  }

  // Between two that are both preferred, or where neither is, the order is the usual one.
  claim every position, holder in holders {
    if holder.is_healthy()
        and result[holder.office] is some(best)
        and holders[best].is_preferred == holder.is_preferred {
      is_usually_no_later(holders[best], best, holder, position)
    }
  }

  claim every position in 0..holders.size { has_best_gateway(holders, result, position) }

  var gateways = List.filled_by<Size?>(office_count, _ => none)
  for position, holder in holders {
    invariant every gateway in gateways {
      if gateway is some(best) { best < position }
    }

    invariant every earlier in 0..position { has_best_gateway(holders, gateways, earlier) }

    if not holder.is_healthy() { continue }
    if gateways[holder.office] is some(best) and not outranks(holder, holders[best]) { continue }

    gateways[holder.office] = position
  }

  gateways
}

fn outranks(holder: Holder, other: Holder) -> Bool {
  if holder.is_stuck != other.is_stuck { return other.is_stuck }

  // A preferred server that's broken mustn't stop other stuck ones from recovering.
  rank_decides = holder.is_stuck and holder.rank != other.rank
  if holder.is_preferred != other.is_preferred and not rank_decides { return holder.is_preferred }
  holder.rank.sort_key() < other.rank.sort_key()
}
