// What the service knows of one server's copy of one folder.

// A server that misses three check-ins is routed around.
pub const check_in_every = 5m
pub const offline_after = check_in_every * 3

// `seen_at` is the last check-in that listed the folder. A replica is remembered after its server
// stops listing it, or is removed, in case it comes back.
pub data Replica { is_held: Bool, seen_at: Moment, isolated_at: Moment? = none }

pub fn Replica.is_isolated(self) -> Bool { @isolated_at is not none }

pub fn Replica.isolate(edit self, now: Moment) {
  if @isolated_at is none { @isolated_at = now }
}

pub fn Replica.is_online(self, now: Moment) -> Bool { @is_held and now - @seen_at <= offline_after }
