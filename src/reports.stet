// What a server says when it checks in, and how that's recorded.
import json { Json }
import ./isolation
import ./names { Name }
import ./replica { Replica }
import ./state { State }

pub data FolderReport is Json { name: Name }

pub type FolderReports = List<FolderReport>
  where it.size <= 100 and has_no_repeats(it), "must be at most 100 different folders"

fn has_no_repeats(reports: [FolderReport]) -> Bool {
  Set.of(reports.map(report => "{report.name}")).size == reports.size
}

// `reports` has every folder that the server holds. Any that isn't registered is passed over.
pub fn record(edit state: State, server: Str, reports: [FolderReport], now: Moment) {
  _ = state.servers.update(server, row => { row.checked_in_at = now })
  release_others(edit state, server, kept: reports.map(report => "{report.name}"))
  for report in reports {
    folder = state.folders.get(report.name) else continue
    isolation.isolate_overdue(edit state, report.name, folder, now)
    var replica = state.replicas.get((report.name, server))
      else Replica { is_held: true, seen_at: now }
    replica.is_held = true
    replica.seen_at = now
    state.replicas.put((report.name, server), replica)
  }
}

// Records that the server holds no folders but those in `kept`.
pub fn release_others(edit state: State, server: Str, kept: [Text]) {
  for key in state.replicas.all_with_key(it => it.holder, server).keys() {
    if not kept.has(key.0) {
      _ = state.replicas.update(key, replica => { replica.is_held = false })
    }
  }
}
