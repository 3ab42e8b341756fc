// What a server says when it checks in, and how that's recorded.
import error
import json { Json }
import ./isolation
import ./names { Name }
import ./replica { Replica }
import ./state { State }

pub data FolderReport is Json { name: Name, rebuilt: Rebuild? = none }

// The server threw its copy away, and had received a new one by this time.
pub data Rebuild { from: Name, at: Moment }

// How far a server's clock may be ahead of this one.
const clock_tolerance = 5m

// A time in the future would put a replica's deadline off.
fn FolderReport.is_from_the_future(self, now: Moment) -> Bool {
  @rebuilt is some(rebuild) and rebuild.at > now + clock_tolerance
}

pub type FolderReports = List<FolderReport>
  where it.size <= 100 and has_no_repeats(it), "must be at most 100 different folders"

fn has_no_repeats(reports: [FolderReport]) -> Bool {
  Set.of(reports.map(report => "{report.name}")).size == reports.size
}

// `reports` has every folder that the server holds. Any that isn't registered is passed over.
pub fn record(edit state: State, server: Str, reports: [FolderReport], now: Moment) {
  if reports.any(report => report.is_from_the_future(now)) {
    fail error.bad_request("A time is more than 5 minutes ahead.", code: "clock_ahead")
  }

  _ = state.servers.update(server, row => { row.checked_in_at = now })
  release_others(edit state, server, kept: reports.map(report => "{report.name}"))
  for report in reports {
    folder = state.folders.get(report.name) else continue
    isolation.isolate_overdue(edit state, report.name, folder, now)
    key = (report.name, server)
    var replica = state.replicas.get(key) else newcomer(state, report.name, now)
    replica.is_held = true
    replica.seen_at = now
    if replica.is_isolated() { replica.isolate(now) }
    if report.rebuilt is some(rebuild)
        and state.replicas.get((report.name, rebuild.from)) is some(source)
        and ends_isolation(rebuild, replica, source, folder.memory(), now) {
      replica.start_again(rebuild.at, rebuild.from)
    }

    state.replicas.put(key, replica)
  }
}

// If every holder is isolated, a newcomer is too. It may be empty, and they'd be rebuilt from it.
fn newcomer(state: State, folder: Str, now: Moment) -> Replica {
  var replica = Replica { is_held: true, seen_at: now, started_at: now }
  if isolation.has_only_isolated_holders(state, folder) { replica.isolate(now) }
  replica
}

// A server may go on reporting an old rebuild, which mustn't excuse a later absence.
fn ends_isolation(
  rebuild: Rebuild,
  replica: Replica,
  source: Replica,
  memory: Duration,
  now: Moment,
) -> Bool {
  isolated_at = replica.isolated_at else return false
  was_a_source = not source.is_isolated() and source.started_at <= rebuild.at
  was_a_source and rebuild.at > isolated_at and now <= rebuild.at + memory
}

// Records that the server holds no folders but those in `kept`.
pub fn release_others(edit state: State, server: Str, kept: [Text]) {
  for key in state.replicas.all_with_key(it => it.holder, server).keys() {
    if not kept.has(key.0) {
      _ = state.replicas.update(key, replica => { replica.is_held = false })
    }
  }
}
