// When a server has listed a folder.
part of replica

pub data Presence {
  is_held: Bool,
  seen_at: Moment,                  // The last check-in that listed the folder.
  released_at: Moment? = none,      // It was removed, renamed or left out, and not listed since.
  first_listed_at: Moment? = none,  // It's none in a row from before this was saved.
  silences: List<Silence> = [],     // Each is longer than every one since.
}

// The time between two check-ins that listed the folder.
pub data Silence { length: Duration, ended_at: Moment }

// Half of the shortest memory that a folder can have.
const harmless_silence = 12h

// A check-in can seem to be in the future if the clock was set back.
pub fn Presence.is_online(self, now: Moment) -> Bool {
  @is_held and now - offline_after <= @seen_at <= now + offline_after
}

// Whether it counts among those that are checking in, when the sides of a split are weighed.
pub fn Presence.is_in_use(self, memory: Duration, now: Moment) -> Bool {
  has_come_back = @silences.any(it => it.length > memory / 2 and now <= it.ended_at + memory)
  @is_held and @released_at is none and now <= @seen_at + memory / 2 and not has_come_back
}

pub fn Presence.note_listing(edit self, now: Moment) {
  @note_silence(from: @seen_at, until: now)
  (@is_held, @seen_at, @released_at) = (true, now, none)
}

// The memory may be changed, so this keeps all that could count under any.
pub fn Presence.note_silence(edit self, from: Moment, until: Moment) {
  length = until - from
  if length <= harmless_silence { return }
  @silences.retain(it => it.length > length)
  @silences.push(Silence { length, ended_at: until })
}
