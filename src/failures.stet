// When reported failures count against a link or a server. Neither is ever ruled out for them,
// only used as a last resort, so a wrong guess can't disconnect a folder.
import ./times

// How long a failure counts. After that, what failed is tried again as soon as it can be.
pub const retry_after = 1h

// Partners exchange every quarter of an hour, so what works has worked within this time.
pub const patience = 30m

// The last success and the last failure that were reported over a link, or with a partner.
pub data Outcomes { succeeded_at: Moment? = none, failed_at: Moment? = none }

pub fn Outcomes.with_later(self, other: Outcomes) -> Outcomes {
  Outcomes {
    succeeded_at: times.later(@succeeded_at, other.succeeded_at),
    failed_at: times.later(@failed_at, other.failed_at),
  }
}

pub fn is_recent(failed_at: Moment, now: Moment) -> Bool { now <= failed_at + retry_after }

pub fn Outcomes.is_failing_partner(self, now: Moment) -> Bool {
  @failure_after_success(margin: 0s) is some(at) and is_recent(at, now)
}

// A link or a server that worked at about the same time isn't to blame for a failure.
pub fn Outcomes.blamed_failure(self) -> Moment? { @failure_after_success(margin: patience) }

fn Outcomes.failure_after_success(self, margin: Duration) -> Moment? {
  failed_at = try @failed_at
  if @succeeded_at is some(at) and at >= failed_at - margin { none } else { failed_at }
}

// The first and the last of a server's failures with other offices, or with one partner, since it
// last succeeded there.
pub data Streak { from: Moment, until: Moment }

pub fn Streak.is_long(self) -> Bool { @until > @from + patience }

pub fn Streak.spanning(self, other: Streak) -> Streak {
  Streak { from: min(@from, other.from), until: max(@until, other.until) }
}

// `before` is the streak that the server had there.
pub fn Outcomes.streak(self, before: Streak?) -> Streak? {
  until = try @failure_after_success(margin: 0s)
  from = min(before?.from else until, until)
  Streak { from: if @succeeded_at is some(at) and at >= from { until } else { from }, until }
}
