// Saves which replicas are isolated. An isolation that was only worked out from the times would be
// undone by the replica's next check-in, a longer memory for deletions or a clock that's set back.
import ./absence
import ./replica { Replica }
import ./state { Folder, State }

// Each server that has ever held the folder and its replica, in the order of their names.
pub fn replicas_of(state: State, folder: Str) -> List<(Text, Replica)> {
  state.replicas.all().under(folder).map(row => (row.key().1, row.value()))
}

// Call this before anything that could put a replica's deadline off.
pub fn isolate_overdue(edit state: State, name: Str, folder: Folder, now: Moment) {
  replicas = replicas_of(state, name)
  for position, deadline in absence.deadlines(replicas, folder.memory()) {
    (server, replica) = replicas[position]
    if now > deadline and not replica.is_isolated() {
      _ = state.replicas.update((name, server), row => row.isolate(now))
    }
  }
}
