// What the service knows of one server's copy of one folder. Each group of its fields has a file in
// src/replica.
import server/store
import ./failures { Outcomes, Streak }
import ./reports { FolderReport, Rebuild }
import ./times

part replica/attempts
part replica/contents
part replica/naming
part replica/presence
part replica/start
part replica/upgrade

// A server that misses three check-ins is routed around.
pub const check_in_every = 5m
pub const offline_after = check_in_every * 3

// How far a server's clock may be ahead of this one.
pub const clock_tolerance = 5m

// A replica is remembered after its server stops listing it, or is removed, in case it comes back.
pub data Replica {
  presence: Presence,
  start: Start,
  isolated_at: Moment? = none,
  exchanges: Map<Text, Moment> = Map(),  // The last success with each partner, while not isolated.
  older_exchanges: Map<Text, Moment> = Map(),  // Too old for `exchanges`, but may show a split.
  contents: Contents = Contents {},
  naming: Naming = Naming {},
  attempts: Attempts = Attempts {},
}

// Its absence is counted from this time, or from an earlier one if it's apart from the rest.
pub fn Replica.present_at(self) -> Moment {
  if @start.awaits_report {
    @start.at
  } else {
    min(@contents.restored_to else @presence.seen_at, @presence.seen_at)
  }
}

// Every check-in asks this of every replica, so it makes no list.
pub fn Replica.last_exchange(self) -> Moment? {
  var last: Moment? = none
  for _, at in @exchanges { last = max(last else at, at) }

  last
}

// Its partners, and its last success with each, including the older ones.
pub fn Replica.all_exchanges(self) -> List<(Str, Moment)> {
  @exchanges.map((partner, at) => (partner[..], at))
    + @older_exchanges.map((partner, at) => (partner[..], at))
}

pub fn Replica.partner_count(self) -> Int { @exchanges.size + @older_exchanges.size }

// Whether a success with that partner, from before `since`, could show a split that's not known
// otherwise. It can't if both were sources by then, or the partner had been isolated.
pub fn Replica.may_have_parted_from(self, partner: Replica, since: Moment) -> Bool {
  if partner.isolated_at is some(at) { return at >= since }
  max(@start.at, partner.start.at) >= since
}

pub fn Replica.is_isolated(self) -> Bool { @isolated_at is not none }

// When it first listed the folder. For a row that didn't save that, its start will do, unless a
// rebuild or a restart has replaced it.
pub fn Replica.first_listing(self) -> Moment {
  @presence.first_listed_at else if @start.is_fresh() { Moment.epoch() } else { @start.at }
}

// Keeps the earlier time, so that a clock that was once fast doesn't hold up every rebuild.
pub fn Replica.isolate(edit self, now: Moment) { @isolated_at = min(@isolated_at else now, now) }

// This and `restart` are the only ways to make an isolated replica a source again.
pub fn Replica.rebuild(edit self, at: Moment, from: Str) {
  @start_again(Start { at, origin: :rebuild(from) })
}

pub fn Replica.restart(edit self, at: Moment) {
  @start_again(Start { at, origin: :restart, awaits_report: true })
}

fn Replica.start_again(edit self, take start: Start) {
  @isolated_at = none
  @start = start
  @contents.restored_to = none
  @contents.restore = none
  @contents.gap = none
}
