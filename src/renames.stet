// Follows a copy whose server is given another name, and a name that's given to another copy.
//
// Absence goes by the exchanges that both ends report, and a renamed server's partners only confirm
// them under its old name. So a new name is joined to the old one, which it's found by reporting
// the same last success. When a name is handed over, its history is moved to a row of its own, so
// that it doesn't join the next copy to the last one's partners.
import ./isolation { is_isolated }
import ./replica { offline_after, Gap, Replica }
import ./reports { FolderReport }
import ./state { State }

// An exchange that begins just before a server's last list runs out may end this much later.
const longest_unreported = offline_after + 15m

// No server can have a name with a space in it.
fn former_row(server: Str, handover: Size) -> Text { "{server} {handover}" }

// The row of the copy that had the server's name at that time.
pub fn row_at(state: State, folder: Str, server: Str, at: Moment) -> Text {
  replica = state.replicas.get((folder, server)) else return server
  former_row(server, replica.naming.handovers.find_where(it => at <= it) else return server)
}

// When the reported copy last met each other row, by an exchange or by a rebuild from it.
fn meetings_in(state: State, report: FolderReport) -> Map<Text, Moment> {
  var met = Map<Text, Moment>()
  if report.rebuilt is some(rebuild) {
    met[row_at(state, report.name, rebuild.from, rebuild.at)] = rebuild.at
  }

  for exchange in report.exchanges {
    at = exchange.succeeded_at else continue
    if report.rebuilt is some(rebuild) and at < rebuild.at { continue }
    edit latest = met.get_or_insert(row_at(state, report.name, exchange.partner, at), at)
    latest = max(latest, at)
  }

  met
}

// The newest meetings of the copy that the replica has now. They're all at the same time.
fn last_meetings(replica: Replica) -> List<(Str, Moment)> {
  var met = replica.exchanges.map((partner, at) => (partner[..], at))
  met.retain(((_, at)) => not replica.start.is_fresh_after(at))
  if replica.start.origin is :rebuild(source) { met.push((source, replica.start.at)) }
  newest = met.map(it => it.1).max()
  met.filter(it => it.1 == newest)
}

// A server's first report of a folder since it was registered, or last left the folder out.
data Arrival { folder: Str, server: Str, met: Map<Text, Moment>, newest: Moment? }

// Its copy is the one that had this name, and last met another under it at `met_at`.
pub data Rename { former_name: Text, met_at: Moment, newest_success: Moment }

// Whether it reports each of these meetings, or a later one with the same partner.
fn Arrival.repeats(self, meetings: [(Str, Moment)]) -> Bool {
  meetings.all(((partner, at)) => @met.get(partner) is some(reported) and reported >= at)
}

// If it may be that replica's copy, returns when that was last known to meet another.
fn Arrival.follows(self, state: State, name: Str, replica: Replica) -> Moment? {
  if replica.contents.restored_to is some(backup) {
    return if not replica.presence.is_held and @newest == backup { backup } else { none }
  }

  last = last_meetings(replica)
  (partner, at) = try last.first()
  if not @repeats(last) { return none }
  reported = @met.get(partner) else panic("it repeats that meeting")
  is_match = if replica.presence.is_held {
    // A name that's still in use needs the very same success, which is only confirmed under it.
    reported == at
      and state.replicas.get((@folder, partner)) is some(it)
      and it.exchanges.get(name) is some(confirmed_at)
      and confirmed_at + longest_unreported >= at
      and not it.exchanges.has(@server)
  } else {
    reported <= (replica.presence.released_at else replica.presence.seen_at) + longest_unreported
  }

  if is_match { at } else { none }
}

// How well an arrival matches a row that it may be. Each field only settles a tie in those before.
data Likeness is Ordered {
  met_at: Moment,      // The row's last meeting.
  partner_count: Int,  // How many it met then.
  is_own_name: Bool,
  is_out_of_use: Bool,
  name: Text,
}

// It's taken for the copy that it's most like.
fn Arrival.rename(self, state: State) -> Rename? {
  newest_success = try @newest
  var best: Likeness? = none
  for row in state.replicas.all().under(@folder) {
    (name, replica) = (row.key().1, row.value())
    met_at = @follows(state, name, replica) else continue
    found = Likeness {
      met_at,
      partner_count: last_meetings(replica).size,
      is_own_name: name == @server,
      is_out_of_use: not replica.presence.is_held,
      name,
    }

    best = max(best else found, found)
  }

  Likeness { met_at, is_own_name, name: former_name, .. } = try best
  if not is_own_name { return Rename { former_name, met_at, newest_success } }
  if newest_success == met_at { return none }

  // With a newer success it could be another copy, so the row is kept for this one to be found by.
  own = state.replicas.get((@folder, @server)) else panic("it was just found")
  Rename { former_name: former_row(@server, own.naming.handovers.size), met_at, newest_success }
}

// Whether it may be the copy that last had its name, or a backup of that with a success in it.
fn Arrival.may_be(self, was: Replica) -> Bool {
  @repeats(last_meetings(was))
    or @met.any(
      (partner, at) => at == @newest and was.exchanges.get(partner) is some(it) and it >= at
    )
}

// Call this before recording a report from a name that doesn't hold the folder. It hands the name
// over if that's for another copy, and returns the name that the copy had before.
pub fn note_arrival(edit state: State, server: Str, report: FolderReport, now: Moment) -> Rename? {
  claim every name: Text {
    if is_isolated(old state, report.name, name) { is_isolated(state, report.name, name) }
  }

  met = meetings_in(state, report)
  arrival = Arrival { folder: report.name, server, newest: met.values().max(), met }
  rename = arrival.rename(state)
  if state.replicas.get((report.name, server)) is some(was)
      and (rename is not none or not arrival.may_be(was)) {
    hand_over(edit state, report.name, server, was, now)
  }

  rename
}

// Moves what the name's last copy did to a former holder's row. An isolation stays with the name.
fn hand_over(edit state: State, folder: Str, server: Str, was: Replica, now: Moment) {
  claim every name: Text {
    if is_isolated(old state, folder, name) { is_isolated(state, folder, name) }
  }

  former = former_row(server, was.naming.handovers.size)
  if state.replicas.has((folder, former)) { panic("each handover has its own number") }
  state.replicas.put((folder, former), was)

  for (other, replica) in isolation.replicas_of(state, folder) {
    if replica.refers_to(server) {
      _ = state.replicas.update((folder, other), row => row.redirect(server, to: former))
    }
  }

  _ = state.replicas.update((folder, server), row => row.hand_over(now))
}

// Call this once the report is recorded. It joins the two names, and carries over whatever counted
// against the old one.
pub fn carry_over(edit state: State, folder: Str, server: Str, rename: Rename, now: Moment) {
  claim every name: Text {
    if is_isolated(old state, folder, name) { is_isolated(state, folder, name) }
  }

  Rename { former_name, met_at, newest_success } = rename
  was = state.replicas.get((folder, former_name)) else panic("a row is never removed by itself")
  _ = state.replicas.update((folder, former_name), row => {
    row.presence.released_at = row.presence.released_at else now
  })

  _ = state.replicas.update((folder, server), row => {
    row.naming.former_names[former_name] = met_at
    row.presence.first_listed_at = min(row.first_listing(), was.first_listing())
    row.presence.silences = was.presence.silences
    row.presence.note_silence(from: max(was.presence.seen_at, newest_success), until: now)
    if was.contents.restored_to is some(backup) {
      (row.contents.restored_to, row.contents.gap) =
        (backup, Gap { from: was.own_changes(backup), until: now })
    }

    if was.isolated_at is some(at) and newest_success <= at { row.isolate(now) }
  })
}
