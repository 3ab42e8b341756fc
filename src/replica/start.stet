// How and when a copy last began.
part of replica

pub type Origin = arrival | rebuild(source: Text) | restart

pub data Start {
  at: Moment,  // For an arrival, this is when it was first known to be current.
  origin: Origin = :arrival,

  // The folder was restarted from it, and it hasn't checked in since. This isn't part of `:restart`
  // because an old row may have it without that origin.
  awaits_report: Bool = false,
}

fn Start.is_rebuild_from(self, server: Str) -> Bool {
  @origin is :rebuild(source) and source == server
}

// Whether the copy that the server had at that time has been set aside since.
pub fn Start.is_rebuild_after(self, time: Moment) -> Bool { @origin is :rebuild(_) and time < @at }

// Whether it's a rebuild or a restart, which wipes out what counted against the copy.
fn Start.is_fresh(self) -> Bool { @origin is not :arrival }

pub fn Start.is_fresh_after(self, time: Moment) -> Bool { @is_fresh() and time < @at }
