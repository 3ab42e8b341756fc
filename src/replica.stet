// What the service knows of one server's copy of one folder.
import server/store
import ./failures { Outcomes, Streak }
import ./reports { FolderReport }
import ./times

part replica/attempts, replica/presence, replica/start, replica/upgrade

// A server that misses three check-ins is routed around.
pub const check_in_every = 5m
pub const offline_after = check_in_every * 3

// How far a server's clock may be ahead of this one.
pub const clock_tolerance = 5m

// A replica is remembered after its server stops listing it, or is removed, in case it comes back.
pub data Replica {
  presence: Presence,
  start: Start,
  isolated_at: Moment? = none,
  exchanges: Map<Text, Moment> = Map(),  // The last success with each partner, while not isolated.
  last_reported: Moment? = none,  // Its last report's newest success, or `empty_backup`.
  restored_to: Moment? = none,  // Its newest success went back to this, and is still there.
  older_exchanges: Map<Text, Moment> = Map(),  // Too old for `exchanges`, but may show a split.
  restore: Restore? = none,  // The last one that it has exchanged since.
  gap: Gap? = none,  // What it was last known to lack. src/restores.stet says why.
  most_held: Moment? = none,  // The latest `from` that its gap has had.
  handovers: List<Moment> = [],  // When its name was first listed for another copy, in order.
  former_names: Map<Text, Moment> = Map(),  // With its last meeting under each.
  attempts: Attempts = Attempts {},
}

// A copy went back to its `backup`, which undid its exchanges up to `lost_until`. It was still
// there at its check-in at `seen_at`.
pub data Restore { backup: Moment, lost_until: Moment, seen_at: Moment }

// By `until`, a copy only had the rest's changes up to `from`. That's none if it had none of them.
pub data Gap { from: Moment?, until: Moment }

// Its absence is counted from this time, or from an earlier one if it's apart from the rest.
pub fn Replica.present_at(self) -> Moment {
  if @start.awaits_report {
    @start.at
  } else {
    min(@restored_to else @presence.seen_at, @presence.seen_at)
  }
}

pub fn Replica.last_exchange(self) -> Moment? { @exchanges.values().max() }

// Its partners, and its last success with each, including the older ones.
pub fn Replica.successes(self) -> List<(Str, Moment)> {
  @exchanges.map((partner, at) => (partner[..], at))
    + @older_exchanges.map((partner, at) => (partner[..], at))
}

pub fn Replica.partner_count(self) -> Int { @exchanges.size + @older_exchanges.size }

// Whether a success with that partner, from before `since`, could show a split that's not known
// otherwise. It can't if both were sources by then, or the partner had been isolated.
pub fn Replica.may_have_parted_from(self, partner: Replica, since: Moment) -> Bool {
  if partner.isolated_at is some(at) { return at >= since }
  max(@start.at, partner.start.at) >= since
}

pub fn Replica.is_isolated(self) -> Bool { @isolated_at is not none }

// An older row's start will do, unless a rebuild or a restart has replaced it.
pub fn Replica.first_listing(self) -> Moment {
  @presence.first_listed_at else if @start.is_fresh() { Moment.epoch() } else { @start.at }
}

// Keeps the earlier time, so that a clock that was once fast doesn't hold up every rebuild.
pub fn Replica.isolate(edit self, now: Moment) { @isolated_at = min(@isolated_at else now, now) }

// Whether a report's newest success tells of a copy that wasn't known. One that was reported last
// time may only mean that there has been nobody to exchange with.
pub fn Replica.is_news(self, newest: Moment) -> Bool {
  @last_reported != newest and not @start.awaits_report
}

// Its last exchange, rebuild or restart, if a copy from that time would be without it.
fn Replica.undone_by(self, backup: Moment) -> Moment? {
  started_at = if @start.is_fresh_after(backup) { @start.at } else { none }
  at = try times.later(@last_exchange(), started_at)
  if backup < at { at } else { none }
}

// Whether a report with that newest success tells of a restore that loses something.
pub fn Replica.goes_back(self, newest: Moment) -> Bool {
  @is_news(newest) and @undone_by(newest) is not none
}

// The date of the backup that a report with no success is taken for. It's none if the copy has had
// no success to lose since it began, or was last rebuilt or restarted.
pub fn Replica.empty_backup(self) -> Moment? {
  newest = try times.later(@last_reported, @last_exchange())
  if @start.awaits_report or (@start.is_fresh() and newest <= @start.at) { return none }
  min(@first_listing(), @restored_to else @first_listing())
}

// The restore that it has reported no success since.
fn Replica.current_restore(self) -> Restore? {
  backup = try @restored_to
  Restore { backup, lost_until: try @undone_by(backup), seen_at: @presence.seen_at }
}

pub fn Replica.last_restore(self) -> Restore? { @current_restore() else @restore }

// How far a backup from that time can have the rest's changes. It lacks what the copy lacked when
// it was restored, unless it's from before an earlier restore or rebuild.
fn Replica.changes_in(self, backup: Moment) -> Moment? {
  gap = @gap else return backup
  is_from_before =
    @start.is_fresh_after(backup) or (@restore is some(earlier) and backup <= earlier.lost_until)
  held = if is_from_before { @most_held } else { gap.from }
  min(try held, backup)
}

// How far it has the rest's changes without a partner's help, if its side parted at that time.
pub fn Replica.own_changes(self, split_at: Moment) -> Moment? {
  if @current_restore() is some(restore) { return min(try @changes_in(restore.backup), split_at) }
  if @gap is some(gap) and split_at <= gap.until { return min(try gap.from, split_at) }
  if @start.at <= split_at { split_at } else { none }
}

// One that's still at its backup keeps the gap that it had before, which says what's in a backup.
pub fn Replica.set_gap(edit self, gap: Gap) {
  if @current_restore() is not none { return }
  @gap = gap
  @most_held = times.later(@most_held, gap.from)
}

// Call this before `seen_at` is brought up to date.
pub fn Replica.note_newest_success(edit self, newest: Moment) {
  if @is_news(newest) {
    if @current_restore() is some(restore) and newest > restore.lost_until {
      @gap = Gap { from: @changes_in(restore.backup), until: newest }
      @restore = restore
    }

    known_at = max(@last_exchange() else @start.at, @start.at)
    @restored_to = if newest < known_at { newest } else { none }
  }

  @last_reported = newest
}

// This and `restart` are the only ways to make an isolated replica a source again.
pub fn Replica.rebuild(edit self, at: Moment, from: Str) {
  @start_again(Start { at, origin: :rebuild(from) })
}

pub fn Replica.restart(edit self, at: Moment) {
  @start_again(Start { at, origin: :restart, awaits_report: true })
}

fn Replica.start_again(edit self, take start: Start) {
  @isolated_at = none
  @start = start
  @restored_to = none
  @restore = none
  @gap = none
}

pub fn Replica.refers_to(self, name: Str) -> Bool {
  @exchanges.has(name) or @former_names.has(name) or @start.is_rebuild_from(name)
}

// The copy that it knew by that name has been moved to another row.
pub fn Replica.redirect(edit self, name: Str, to: Str) {
  if @exchanges.swap_remove(name) is some(at) { @exchanges[to] = at }
  if @former_names.swap_remove(name) is some(at) { @former_names[to] = at }
  if @start.is_rebuild_from(name) { @start.origin = :rebuild(to) }
}

// Its name now stands for another copy, which has met nobody yet and has nothing to vouch with.
pub fn Replica.hand_over(edit self, now: Moment) {
  self = Replica {
    presence: Presence {
      is_held: @presence.is_held,
      seen_at: now,
      first_listed_at: @first_listing(),
    },
    start: Start { at: @start.at },
    isolated_at: @isolated_at,
    last_reported: @last_reported,
    gap: Gap { from: none, until: now },
    handovers: @handovers + [now],
  }
}
