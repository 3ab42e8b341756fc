// Saves which replicas are isolated. An isolation that was only worked out from the times would be
// undone by the replica's next check-in, a longer memory for deletions or a clock that's set back.
import error
import ./absence
import ./replica { Replica }
import ./state { Folder, State }

// Each server that has ever held the folder and its replica, in the order of their names.
pub fn replicas_of(state: State, folder: Str) -> List<(Text, Replica)> {
  claim every (server, replica) in result {
    state.replicas.row((folder, server)) is some(row) and identical(row, replica)
  }

  claim every server: Text {
    if state.replicas.row((folder, server)) is not none {
      any (listed, _) in result { listed == server }
    }
  }

  claim result.all_distinct(it => it.0)

  // Replicas are large, and every check-in reads them all, so each is copied just once.
  var replicas = List<(Text, Replica)>()
  replicas.reserve(state.replicas.all().under(folder).count())
  for row in state.replicas.all().under(folder) {
    invariant every key, left in _rest.rows_left() {
      key.0 == folder and state.replicas.row(key) is some(it) and identical(it, left)
    }

    invariant every (server, replica) in replicas {
      state.replicas.row((folder, server)) is some(it)
        and identical(it, replica)
        and not _rest.rows_left().has((folder, server))
    }

    invariant every server: Text {
      if state.replicas.row((folder, server)) is not none {
        _rest.rows_left().has((folder, server)) or any (listed, _) in replicas { listed == server }
      }
    }

    invariant replicas.all_distinct(it => it.0)

    replicas.push((row.key().1, row.value()))
  }

  replicas
}

// None of the servers in `side` has met any of the others since that time.
pub spec fn is_split(state: State, folder: Str, side: Set<Text>, since: Moment) -> Bool {
  since > Moment.epoch() and every a: Text {
    every b: Text {
      if state.replicas.row((folder, a)) is some(first)
          and state.replicas.row((folder, b)) is some(second)
          and absence.have_met(a, first, b, second, since) {
        side.has(a) == side.has(b)
      }
    }
  }
}

// Both were sources before that time, and no chain of exchanges or rebuilds has joined them since.
pub spec fn are_apart(state: State, folder: Str, a: Str, b: Str, since: Moment) -> Bool {
  state.replicas.row((folder, a)) is some(first)
    and state.replicas.row((folder, b)) is some(second)
    and absence.is_source_from_before(first, since)
    and absence.is_source_from_before(second, since)
    and any side: Set<Text> {
      is_split(state, folder, side, since) and side.has(a) != side.has(b)
    }
}

// A server's replica, and the last moment at which it may still be a source.
pub data Judged { server: read Text, replica: read Replica, deadline: Moment }

// It may be past its deadline without that having been saved yet.
pub fn Judged.is_isolated_by(self, now: Moment) -> Bool {
  @replica.is_isolated() or now > @deadline
}

// A folder's replicas and their deadlines. They're paired by `all`, which only borrows them, since
// moving every replica to a second list would slow each check-in.
pub type Deadlines { replicas: List<(Text, Replica)>, moments: List<Moment> }
  where replicas.size == moments.size

// In the order of their servers' names.
pub fn Deadlines.all(self) -> List<Judged> {
  List.filled_by(@replicas.size, at => {
    Judged { server: @replicas[at].0, replica: @replicas[at].1, deadline: @moments[at] }
  })
}

pub fn deadlines_of(state: State, name: Str, folder: Folder, now: Moment) -> Deadlines {
  claim result.all().all_distinct(it => it.server)
  claim every it in result.all() {
    state.replicas.row((name, it.server)) is some(row)
      and identical(row, it.replica)
      and it.deadline <= it.replica.present_at() + folder.memory()
  }

  claim every server: Text {
    if state.replicas.row((name, server)) is not none {
      any it in result.all() { it.server == server }
    }
  }

  claim if result.all().any(it => not it.replica.is_isolated()) {
    any it in result.all() {
      not it.replica.is_isolated() and it.deadline == it.replica.present_at() + folder.memory()
    }
  }

  claim every a in result.all() {
    every b in result.all() {
      if are_apart(state, name, a.server, b.server, now - folder.memory()) {
        a.deadline < now or b.deadline < now
      }
    }
  }

  replicas = replicas_of(state, name)
  moments = absence.deadlines(replicas, folder.memory(), folder.remembers_from(now), now)
  Deadlines { replicas, moments }
}

pub spec fn is_overdue(judged: [Judged], server: Str, now: Moment) -> Bool {
  any it in judged { it.server == server and now > it.deadline }
}

// Call this before anything that could put a replica's deadline off.
pub fn isolate_overdue(edit state: State, name: Str, folder: Folder, now: Moment) {
  claim every server: Text {
    if (old state).replicas.row((name, server)) is some(was)
        and (was.is_isolated() or now > was.present_at() + folder.memory()) {
      is_isolated(state, name, server)
    }
  }

  claim every a: Text {
    every b: Text {
      if are_apart(old state, name, a, b, now - folder.memory()) {
        is_isolated(state, name, a) or is_isolated(state, name, b)
      }
    }
  }

  // It isolates nobody else.
  claim if deadlines_of(old state, name, folder, now) returns found {
    every server: Text {
      holds(state, name, server) == holds(old state, name, server)
        and is_isolated(state, name, server)
          == (is_isolated(old state, name, server) or is_overdue(found.all(), server, now))
    }
  }

  deadlines = deadlines_of(state, name, folder, now)
  judged = deadlines.all()
  for done, next in judged {
    invariant every it in judged {
      state.replicas.row((name, it.server)) is some(row)
        and (row.is_isolated() or not it.replica.is_isolated())
    }

    invariant every it in judged[..done] {
      if now > it.deadline { is_isolated(state, name, it.server) }
    }

    if now > next.deadline and not next.replica.is_isolated() {
      _ = state.replicas.update((name, next.server), row => row.isolate(now))
    }
  }
}

// Call this before recording that the server was restored, while it's known what it passed on.
pub fn save_gaps(edit state: State, name: Str, folder: Folder, server: Str, now: Moment) {
  claim every other: Text {
    is_isolated(state, name, other) == is_isolated(old state, name, other)
  }

  replicas = replicas_of(state, name)
  restored = replicas.find_where(it => it.0 == server) else panic("it has a replica")
  for position, gap in absence.gaps_before_restore(replicas, restored, folder.memory(), now) {
    (other, replica) = replicas[position]
    if not replica.is_isolated() {
      _ = state.replicas.update((name, other), row => row.set_gap(gap))
    }
  }
}

pub spec fn is_isolated(state: State, folder: Str, server: Str) -> Bool {
  state.replicas.row((folder, server)) is some(replica) and replica.isolated_at is not none
}

pub spec fn holds(state: State, folder: Str, server: Str) -> Bool {
  state.replicas.row((folder, server)) is some(replica) and replica.presence.is_held
}

pub fn has_only_isolated_holders(state: State, folder: Str) -> Bool {
  claim result
    == ((any server: Text { holds(state, folder, server) }) and every server: Text {
      if holds(state, folder, server) { is_isolated(state, folder, server) }
    })

  var has_holder = false
  for row in state.replicas.all().under(folder) {
    invariant if has_holder {
      any server: Text { holds(state, folder, server) }
    }

    invariant every key, left in _rest.rows_left() {
      key.0 == folder and state.replicas.row(key) is some(it) and identical(it, left)
    }

    invariant every server: Text {
      if holds(state, folder, server) {
        (has_holder and is_isolated(state, folder, server))
          or _rest.rows_left().has((folder, server))
      }
    }

    replica = row.value()
    prove holds(state, folder, row.key().1) == replica.presence.is_held
    if not replica.presence.is_held { continue }
    if not replica.is_isolated() { return false }
    has_holder = true
  }

  has_holder
}

// When there's nobody left to rebuild from, an administrator says which copy is the true one.
pub fn restart(edit state: State, name: Str, server: Str, now: Moment) {
  // It leaves that holder as the only source, even among servers that no longer hold the folder.
  claim if succeeds {
    holds(state, name, server) and every other: Text {
      if state.replicas.row((name, other)) is not none {
        is_isolated(state, name, other) == (other != server)
      }
    }
  }

  // And nothing that happened before the restart leaves it overdue.
  claim if succeeds
      and state.folders.row(name) is some(folder)
      and deadlines_of(state, name, folder, now) returns found {
    not is_overdue(found.all(), server, now)
  }

  // It's refused while any holder is still a source, and not otherwise.
  claim if (old state).folders.row(name) is some(folder)
      and deadlines_of(old state, name, folder, now) returns found {
    succeeds
      == (holds(old state, name, server) and every other: Text {
        if holds(old state, name, other) {
          is_isolated(old state, name, other) or is_overdue(found.all(), other, now)
        }
      })
  }

  isolate_overdue(edit state, name, error.found(state.folders.get(name)), now)
  if state.replicas.get((name, server))?.presence.is_held != true {
    fail error.conflict("That server doesn't hold the folder.", code: "not_a_holder")
  }

  if not has_only_isolated_holders(state, name) {
    fail error.conflict("The folder still has a source to rebuild from.", code: "has_source")
  }

  // This also isolates former holders, which could otherwise come back with another history.
  keys = state.replicas.all().under(name).keys()
  spec before = state
  for done, key in keys {
    invariant every other: Text {
      state.replicas.row((name, other))?.presence.is_held
        == before.replicas.row((name, other))?.presence.is_held
    }

    invariant every i in 0..done { is_isolated(state, name, keys[i].1) }

    _ = state.replicas.update(key, replica => replica.isolate(now))
  }

  prove every other: Text {
    if before.replicas.row((name, other)) is not none { keys.has((name, other)) }
  }

  _ = state.replicas.update((name, server), replica => replica.restart(now))
}
