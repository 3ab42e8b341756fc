// How current a copy is by its own reports, and what it has lost by being restored from a backup.
// src/restores.stet works out what that means for the copies that it exchanges with.
//
// A report dates its copy, by its newest success or else as an empty backup. A copy whose date goes
// back has been restored.
part of replica

pub data Contents {
  dated_at: Moment? = none,     // The last date that a report gave the copy.
  restored_to: Moment? = none,  // That date went back to this, and is still there.
  restore: Restore? = none,     // The last one that it has exchanged since.
  gap: Gap? = none,             // What it was last known to lack.
  most_held: Moment? = none,    // The latest `from` that its gap has had.
}

// A copy went back to its `backup`, which undid its exchanges up to `lost_until`. It was still
// there at its check-in at `seen_at`.
pub data Restore { backup: Moment, lost_until: Moment, seen_at: Moment }

// By `until`, a copy only had the rest's changes up to `from`. That's none if it had none of them.
pub data Gap { from: Moment?, until: Moment }

// Whether a report's date tells of a copy that wasn't known. One that was reported last time may
// only mean that there has been nobody to exchange with.
fn Replica.is_news(self, date: Moment) -> Bool {
  @contents.dated_at != date and not @start.awaits_report
}

// Its last exchange, rebuild or restart, if a copy from that time would be without it.
fn Replica.undone_by(self, backup: Moment) -> Moment? {
  started_at = if @start.is_fresh_after(backup) { @start.at } else { none }
  at = try times.later(@last_exchange(), started_at)
  if backup < at { at } else { none }
}

// The date of the backup that a report with no success is taken for. It's none if the copy has had
// no success to lose since it began, or was last rebuilt or restarted.
fn Replica.empty_backup(self) -> Moment? {
  newest = try times.later(@contents.dated_at, @last_exchange())
  if @start.awaits_report or (@start.is_fresh() and newest <= @start.at) { return none }
  min(@first_listing(), @contents.restored_to else @first_listing())
}

// The restore that it has reported no success since.
fn Replica.current_restore(self) -> Restore? {
  backup = try @contents.restored_to
  Restore { backup, lost_until: try @undone_by(backup), seen_at: @presence.seen_at }
}

pub fn Replica.last_restore(self) -> Restore? { @current_restore() else @contents.restore }

// How far a backup from that time can have the rest's changes. It lacks what the copy lacked when
// it was restored, unless it's from before an earlier restore or rebuild.
fn Replica.changes_in(self, backup: Moment) -> Moment? {
  gap = @contents.gap else return backup
  is_from_before = @start.is_fresh_after(backup)
    or (@contents.restore is some(earlier) and backup <= earlier.lost_until)
  held = if is_from_before { @contents.most_held } else { gap.from }
  min(try held, backup)
}

// How far it has the rest's changes without a partner's help, if its side parted at that time.
pub fn Replica.own_changes(self, split_at: Moment) -> Moment? {
  if @current_restore() is some(restore) { return min(try @changes_in(restore.backup), split_at) }
  if @contents.gap is some(gap) and split_at <= gap.until { return min(try gap.from, split_at) }
  if @start.at <= split_at { split_at } else { none }
}

// One that's still at its backup keeps the gap that it had before, which says what's in a backup.
pub fn Replica.set_gap(edit self, gap: Gap) {
  if @current_restore() is not none { return }
  @contents.gap = gap
  @contents.most_held = times.later(@contents.most_held, gap.from)
}

// Whether a report with that newest success, or with none, tells of a restore that loses something.
pub fn Replica.goes_back(self, newest_success: Moment?) -> Bool {
  date = newest_success else @empty_backup() else return false
  @is_news(date) and @undone_by(date) is not none
}

// Records which copy a report is of. `rebuild` is its rebuild, if that counts. Returns the copy's
// date, if it's one that the copy could be too old by.
pub fn Replica.note_copy(edit self, newest_success: Moment?, rebuild: Rebuild?) -> Moment? {
  // A success comes before the rebuild, which then wipes out any restore that it seemed to show.
  if newest_success is some(newest) {
    is_news = @is_news(newest)
    @note_newest_success(newest)
    if rebuild is some(it) { @rebuild(it.at, it.from) }
    return if is_news { newest } else { none }
  }

  // Here the rebuild comes first, since a copy that's just rebuilt has no successes to have lost.
  if rebuild is some(it) { @rebuild(it.at, it.from) }
  backup = try @empty_backup()
  (@contents.dated_at, @contents.restored_to) = (backup, backup)
  backup
}

fn Replica.note_newest_success(edit self, newest: Moment) {
  if @is_news(newest) {
    if @current_restore() is some(restore) and newest > restore.lost_until {
      @contents.gap = Gap { from: @changes_in(restore.backup), until: newest }
      @contents.restore = restore
    }

    known_at = max(@last_exchange() else @start.at, @start.at)
    @contents.restored_to = if newest < known_at { newest } else { none }
  }

  @contents.dated_at = newest
}
