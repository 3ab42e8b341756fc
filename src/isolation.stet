// Saves which replicas are isolated. An isolation that was only worked out from the times would be
// undone by the replica's next check-in, a longer memory for deletions or a clock that's set back.
import error
import ./absence
import ./replica { Replica }
import ./state { Folder, State }

// Each server that has ever held the folder and its replica, in the order of their names.
pub fn replicas_of(state: State, folder: Str) -> List<(Text, Replica)> {
  state.replicas.all().under(folder).map(row => (row.key().1, row.value()))
}

// Call this before anything that could put a replica's deadline off.
pub fn isolate_overdue(edit state: State, name: Str, folder: Folder, now: Moment) {
  replicas = replicas_of(state, name)
  for position, deadline in absence.deadlines(replicas, folder.memory(), now) {
    (server, replica) = replicas[position]
    if now > deadline and not replica.is_isolated() {
      _ = state.replicas.update((name, server), row => row.isolate(now))
    }
  }
}

pub fn has_only_isolated_holders(state: State, folder: Str) -> Bool {
  var has_holder = false
  for row in state.replicas.all().under(folder) {
    replica = row.value()
    if not replica.is_held { continue }
    if not replica.is_isolated() { return false }
    has_holder = true
  }

  has_holder
}

// When there's nobody left to rebuild from, an administrator says which copy is the true one.
pub fn restart(edit state: State, name: Str, server: Str, now: Moment) {
  isolate_overdue(edit state, name, error.found(state.folders.get(name)), now)
  if state.replicas.get((name, server))?.is_held != true {
    fail error.conflict("That server doesn't hold the folder.", code: "not_a_holder")
  }

  if not has_only_isolated_holders(state, name) {
    fail error.conflict("The folder still has a source to rebuild from.", code: "has_source")
  }

  // This also isolates former holders, which could otherwise come back with another history.
  for key in state.replicas.all().under(name).keys() {
    _ = state.replicas.update(key, replica => {
      if key.1 == server { replica.start_again(now, from: none) } else { replica.isolate(now) }
    })
  }
}
