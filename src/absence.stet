// Decides which replicas of a folder have been away for longer than its deletions are remembered.
// Such a replica may have files that the others deleted and have forgotten, and would bring them
// back.
import ./replica { Replica }

// Returns, for each of a folder's replicas, the last moment at which it may still be a source.
pub fn deadlines(replicas: [(Text, Replica)], memory: Duration) -> List<Moment> {
  replicas.map(((_, replica)) => replica.seen_at + memory)
}
