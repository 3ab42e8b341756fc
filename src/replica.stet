// What the service knows of one server's copy of one folder.
import server/store
import ./failures { Outcomes, Streak }
import ./reports { FolderReport }
import ./times

part replica/attempts, replica/upgrade

// A server that misses three check-ins is routed around.
pub const check_in_every = 5m
pub const offline_after = check_in_every * 3

// How far a server's clock may be ahead of this one.
pub const clock_tolerance = 5m

// Half of the shortest memory that a folder can have.
const harmless_silence = 12h

// A replica is remembered after its server stops listing it, or is removed, in case it comes back.
pub data Replica {
  is_held: Bool,
  seen_at: Moment,     // The last check-in that listed the folder.
  started_at: Moment,  // When it was first known to be current, or was last rebuilt.
  isolated_at: Moment? = none,
  rebuilt_from: Text? = none,
  exchanges: Map<Text, Moment> = Map(),  // The last success with each partner, while not isolated.
  last_reported: Moment? = none,  // Its last report's newest success, or `empty_backup`.
  is_just_restarted: Bool = false,  // The folder was restarted from it, and it hasn't checked in.
  restored_to: Moment? = none,  // Its newest success went back to this, and is still there.
  was_restarted: Bool = false,  // `started_at` is the time of a restart from it.
  older_exchanges: Map<Text, Moment> = Map(),  // Too old for `exchanges`, but may show a split.
  restore: Restore? = none,  // The last one that it has exchanged since.
  gap: Gap? = none,  // What it was last known to lack. src/restores.stet says why.
  most_held: Moment? = none,  // The latest `from` that its gap has had.
  first_listed_at: Moment? = none,  // It's none in a row from before this was saved.
  silences: List<Silence> = [],  // Each is longer than every one since.
  released_at: Moment? = none,  // It was removed, renamed or left out, and not listed since.
  handovers: List<Moment> = [],  // When its name was first listed for another copy, in order.
  former_names: Map<Text, Moment> = Map(),  // With its last meeting under each.
  attempts: Attempts = Attempts {},
}

// The time between two check-ins that listed the folder.
pub data Silence { length: Duration, ended_at: Moment }

// A copy went back to its `backup`, which undid its exchanges up to `lost_until`. It was still
// there at its check-in at `seen_at`.
pub data Restore { backup: Moment, lost_until: Moment, seen_at: Moment }

// By `until`, a copy only had the rest's changes up to `from`. That's none if it had none of them.
pub data Gap { from: Moment?, until: Moment }

// Its absence is counted from this time, or from an earlier one if it's apart from the rest.
pub fn Replica.present_at(self) -> Moment {
  if @is_just_restarted { @started_at } else { min(@restored_to else @seen_at, @seen_at) }
}

// A check-in can seem to be in the future if the clock was set back.
pub fn Replica.is_online(self, now: Moment) -> Bool {
  @is_held and now - offline_after <= @seen_at <= now + offline_after
}

// Whether it counts among those that are checking in, when the sides of a split are weighed.
pub fn Replica.is_in_use(self, memory: Duration, now: Moment) -> Bool {
  has_come_back = @silences.any(it => it.length > memory / 2 and now <= it.ended_at + memory)
  @is_held and @released_at is none and now <= @seen_at + memory / 2 and not has_come_back
}

// The memory may be changed, so this keeps all that could count under any.
pub fn Replica.note_silence(edit self, from: Moment, until: Moment) {
  length = until - from
  if length <= harmless_silence { return }
  @silences.retain(it => it.length > length)
  @silences.push(Silence { length, ended_at: until })
}

pub fn Replica.last_exchange(self) -> Moment? { @exchanges.values().max() }

// Its partners, and its last success with each, including the older ones.
pub fn Replica.successes(self) -> List<(Str, Moment)> {
  @exchanges.map((partner, at) => (partner[..], at))
    + @older_exchanges.map((partner, at) => (partner[..], at))
}

pub fn Replica.partner_count(self) -> Int { @exchanges.size + @older_exchanges.size }

// Whether a success with that partner, from before `since`, could show a split that's not known
// otherwise. It can't if both were sources by then, or the partner had been isolated.
pub fn Replica.may_have_parted_from(self, partner: Replica, since: Moment) -> Bool {
  if partner.isolated_at is some(at) { return at >= since }
  max(@started_at, partner.started_at) >= since
}

pub fn Replica.is_isolated(self) -> Bool { @isolated_at is not none }

// Whether the copy that it had at that time has been set aside since.
pub fn Replica.was_rebuilt_after(self, at: Moment) -> Bool {
  @rebuilt_from is not none and at < @started_at
}

// Whether it has been rebuilt since that time, or the folder has been restarted from it.
pub fn Replica.started_again_after(self, at: Moment) -> Bool {
  @was_rebuilt_after(at) or (@was_restarted and at < @started_at)
}

fn Replica.has_started_again(self) -> Bool { @rebuilt_from is not none or @was_restarted }

// An older row's start will do, unless a rebuild or a restart has replaced it.
pub fn Replica.first_listing(self) -> Moment {
  @first_listed_at else if @has_started_again() { Moment.epoch() } else { @started_at }
}

// Keeps the earlier time, so that a clock that was once fast doesn't hold up every rebuild.
pub fn Replica.isolate(edit self, now: Moment) { @isolated_at = min(@isolated_at else now, now) }

// Whether a report's newest success tells of a copy that wasn't known. One that was reported last
// time may only mean that there has been nobody to exchange with.
pub fn Replica.is_news(self, newest: Moment) -> Bool {
  @last_reported != newest and not @is_just_restarted
}

// Its last exchange, rebuild or restart, if a copy from that time would be without it.
fn Replica.undone_by(self, backup: Moment) -> Moment? {
  started_at = if @started_again_after(backup) { @started_at } else { none }
  at = try times.later(@last_exchange(), started_at)
  if backup < at { at } else { none }
}

// Whether a report with that newest success tells of a restore that loses something.
pub fn Replica.goes_back(self, newest: Moment) -> Bool {
  @is_news(newest) and @undone_by(newest) is not none
}

// The date of the backup that a report with no success is taken for. It's none if the copy has had
// no success to lose since it began, or was last rebuilt or restarted.
pub fn Replica.empty_backup(self) -> Moment? {
  newest = try times.later(@last_reported, @last_exchange())
  if @is_just_restarted or (@has_started_again() and newest <= @started_at) { return none }
  min(@first_listing(), @restored_to else @first_listing())
}

// The restore that it has reported no success since.
fn Replica.current_restore(self) -> Restore? {
  backup = try @restored_to
  Restore { backup, lost_until: try @undone_by(backup), seen_at: @seen_at }
}

pub fn Replica.last_restore(self) -> Restore? { @current_restore() else @restore }

// How far a backup from that time can have the rest's changes. It lacks what the copy lacked when
// it was restored, unless it's from before an earlier restore or rebuild.
fn Replica.changes_in(self, backup: Moment) -> Moment? {
  gap = @gap else return backup
  is_from_before =
    @started_again_after(backup) or (@restore is some(earlier) and backup <= earlier.lost_until)
  held = if is_from_before { @most_held } else { gap.from }
  min(try held, backup)
}

// How far it has the rest's changes without a partner's help, if its side parted at that time.
pub fn Replica.own_changes(self, split_at: Moment) -> Moment? {
  if @current_restore() is some(restore) { return min(try @changes_in(restore.backup), split_at) }
  if @gap is some(gap) and split_at <= gap.until { return min(try gap.from, split_at) }
  if @started_at <= split_at { split_at } else { none }
}

// One that's still at its backup keeps the gap that it had before, which says what's in a backup.
pub fn Replica.set_gap(edit self, gap: Gap) {
  if @current_restore() is not none { return }
  @gap = gap
  @most_held = times.later(@most_held, gap.from)
}

// Call this before `seen_at` is brought up to date.
pub fn Replica.note_newest_success(edit self, newest: Moment) {
  if @is_news(newest) {
    if @current_restore() is some(restore) and newest > restore.lost_until {
      @gap = Gap { from: @changes_in(restore.backup), until: newest }
      @restore = restore
    }

    known_at = max(@last_exchange() else @started_at, @started_at)
    @restored_to = if newest < known_at { newest } else { none }
  }

  @last_reported = newest
}

// Makes an isolated replica a source again, by a rebuild `from` another, or else by a restart.
pub fn Replica.start_again(edit self, at: Moment, take from: Text?) {
  @isolated_at = none
  @started_at = at
  @rebuilt_from = from
  @is_just_restarted = from is none
  @was_restarted = from is none
  @restored_to = none
  @restore = none
  @gap = none
}

pub fn Replica.refers_to(self, name: Str) -> Bool {
  @exchanges.has(name) or @former_names.has(name) or @rebuilt_from == name
}

// The copy that it knew by that name has been moved to another row.
pub fn Replica.redirect(edit self, name: Str, to: Str) {
  if @exchanges.swap_remove(name) is some(at) { @exchanges[to] = at }
  if @former_names.swap_remove(name) is some(at) { @former_names[to] = at }
  if @rebuilt_from == name { @rebuilt_from = to }
}

// Its name now stands for another copy, which has met nobody yet and has nothing to vouch with.
pub fn Replica.hand_over(edit self, now: Moment) {
  self = Replica {
    is_held: @is_held,
    seen_at: now,
    started_at: @started_at,
    isolated_at: @isolated_at,
    last_reported: @last_reported,
    gap: Gap { from: none, until: now },
    first_listed_at: @first_listing(),
    handovers: @handovers + [now],
  }
}
