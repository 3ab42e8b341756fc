// Records a check-in: which folders the server holds, and what each report does to its replica.
import error
import ./blame
import ./isolation
import ./renames
import ./replica { Gap, Presence, Replica, Start }
import ./reports { Exchange, FolderReport, Rebuild }
import ./state { Folder, State }
import ./successes

// `reports` has every folder that the server holds. Any that isn't registered is passed over.
pub fn record(edit state: State, server: Str, reports: [FolderReport], now: Moment) {
  proved require reports.all_distinct(report => report.name)

  if reports.any(report => report.is_from_the_future(now)) {
    fail error.bad_request("A time is more than 5 minutes ahead.", code: "clock_ahead")
  }

  _ = state.servers.update(server, row => { row.checked_in_at = now })
  release_others(edit state, server, kept: reports.map(report => "{report.name}"), now)
  blame.record_link_outcomes(edit state, server, reports)
  for report in reports { record_folder(edit state, server, report, now) }
}

fn record_folder(edit state: State, server: Str, report: FolderReport, now: Moment) {
  // Checking in doesn't make up for an absence, however recent the exchanges that it reports.
  claim if (old state).folders.row(report.name) is some(folder)
      and (old state).replicas.row((report.name, server)) is some(was)
      and (was.is_isolated() or now > was.present_at() + 24h * folder.deletions_remembered_days)
      and report.rebuilt is none {
    isolation.is_isolated(state, report.name, server)
  }

  // Nor does it make up for a split that has lasted too long.
  claim if (old state).folders.row(report.name) is some(folder) and report.rebuilt is none {
    every other: Text {
      if isolation.are_apart(
        old state,
        report.name,
        server,
        other,
        now - 24h * folder.deletions_remembered_days,
      ) {
        isolation.is_isolated(state, report.name, server)
          or isolation.is_isolated(state, report.name, other)
      }
    }
  }

  folder = state.folders.get(report.name) else return

  // These three steps change other rows too, and go by what was known before this report.
  isolation.isolate_overdue(edit state, report.name, folder, now)
  is_arriving = state.replicas.get((report.name, server))?.presence.is_held != true
  rename = if is_arriving { renames.note_arrival(edit state, server, report, now) } else { none }
  before = state.replicas.get((report.name, server))
  is_restored =
    before is some(was) and not was.is_isolated() and was.goes_back(report.newest_success())
  if is_restored {
    isolation.save_gaps(edit state, report.name, folder, server, now)
  }

  replica = updated_replica(state, server, report, folder, now)
  may_show_a_split = is_restored or has_new_partners(before, replica)
  state.replicas.put((report.name, server), replica)
  if rename is some(it) { renames.carry_over(edit state, report.name, server, it, now) }

  // The reply will say who is isolated for that, and a rebuild only counts once that's saved.
  if may_show_a_split {
    isolation.isolate_overdue(edit state, report.name, folder, now)
  }
}

// A report that ends an isolation is left out, since its source has to be one after the change too.
fn has_new_partners(before: Replica?, replica: Replica) -> Bool {
  was = before else return true
  not was.is_isolated()
    and (not was.presence.is_held or was.partner_count() < replica.partner_count())
}

fn updated_replica(
  state: State,
  server: Str,
  report: FolderReport,
  folder: Folder,
  now: Moment,
) -> Replica {
  // Only a rebuild from a source, made after the isolation, ends it.
  claim if state.replicas.row((report.name, server))?.isolated_at is some(isolated_at) {
    result.is_isolated()
      or (report.rebuilt is some(rebuild)
        and rebuild.at > min(isolated_at, now)
        and result.start.at == rebuild.at
        and state.replicas.row((report.name, rebuild.from)) is some(source)
        and source.isolated_at is none)
  }

  // A copy that turns out to be too old, as after a restore, is isolated whatever else it reports,
  // unless an administrator has just chosen it.
  claim if report.newest_success() is some(newest)
      and (now > newest + folder.memory() or folder.forgotten_before is some(at) and newest < at)
      and state.replicas.row((report.name, server))?.contents.dated_at != newest
      and state.replicas.row((report.name, server))?.start.awaits_report != true {
    result.is_isolated()
  }

  // A copy that has lost all its successes is absent from when it first listed the folder.
  claim if state.replicas.row((report.name, server)) is some(was)
      and report.newest_success() is none
      and was.contents.dated_at is some(newest)
      and (newest > was.start.at or was.start.origin is :arrival)
      and not was.start.awaits_report
      and (report.rebuilt is none or not was.is_isolated())
      and was.presence.first_listed_at is some(at) {
    result.present_at() <= at and (now <= at + folder.memory() or result.is_isolated())
  }

  // Nothing in the first report after a restart undoes it, and only that report is let off.
  claim if state.replicas.row((report.name, server)) is some(was)
      and was.start.awaits_report
      and not was.is_isolated() {
    not result.is_isolated()
  }

  claim result.present_at() <= now and not result.start.awaits_report

  var replica = state.replicas.get((report.name, server)) else newcomer(state, report, folder, now)
  remembers_from = folder.remembers_from(now)

  // A rebuild has to come after the isolation, so first bring back one that a fast clock dated.
  if replica.is_isolated() { replica.isolate(now) }
  rebuild = rebuild_that_counts(state, report, replica, earliest: remembers_from)

  // A copy that's too old is isolated, even if the same report has a rebuild.
  date = replica.note_copy(report.newest_success(), rebuild)
  if date is some(at) and at < remembers_from { replica.isolate(now) }

  // The copy was judged by its previous check-in, and by any restart since, so these come after.
  replica.presence.note_listing(now)
  replica.start.awaits_report = false

  // Only now is it known whether it's a source, whose exchanges keep others in touch.
  if not replica.is_isolated() {
    record_exchanges(edit replica, state, server, report, since: now - folder.memory())
  }

  replica.attempts.note(report, now)
  replica
}

// `since` is when the memory begins.
fn record_exchanges(
  edit replica: Replica,
  state: State,
  server: Str,
  report: FolderReport,
  since: Moment,
) {
  claim identical(replica, Replica {
    ..old replica,
    exchanges: replica.exchanges,
    older_exchanges: replica.older_exchanges,
  })

  // An unknown partner is only kept while it's reported, so that made-up ones can't pile up.
  replica.exchanges.retain((partner, _) => state.replicas.has((report.name, partner)))
  for Exchange { partner, succeeded_at, .. } in report.exchanges {
    at = succeeded_at else continue
    row = renames.row_at(state, report.name, partner, at)

    // What it received while it was isolated joined nobody, since it passed none of that on.
    if row != server and not replica.start.is_rebuild_after(at) {
      keep_latest(edit replica.exchanges, row, at)
    }
  }

  // Every check-in reads every replica, so former partners are only kept while they may matter.
  replica.older_exchanges = Map.of_pairs(replica.exchanges.filter_map((partner, at) => {
    if at >= since { return none }
    known = state.replicas.get((report.name, partner))
    if known is some(it) and not replica.may_have_parted_from(it, since) { return none }
    some((copy partner, at))
  }))

  replica.exchanges.retain((_, at) => at >= since)
}

fn keep_latest(edit times: Map<Text, Moment>, name: Str, at: Moment) {
  times[name] = max(times.get(name) else at, at)
}

// A newcomer is isolated if it has lately only met stale copies. One that has met none is isolated
// if every holder is, since it may be empty, and they'd be rebuilt from it.
fn newcomer(state: State, report: FolderReport, folder: Folder, now: Moment) -> Replica {
  var replica = Replica {
    presence: Presence { is_held: true, seen_at: now, first_listed_at: now },
    start: Start { at: report.newest_success() else now },
  }

  // With no success it's taken to be current, but has nothing with which to vouch for another copy.
  if report.newest_success() is none { replica.contents.gap = Gap { from: none, until: now } }

  recent = report.exchanges.filter_map(exchange => {
    at = try exchange.succeeded_at
    if at < folder.remembers_from(now) { none } else { some((exchange.partner, at)) }
  })

  is_stale = if recent.is_empty() {
    isolation.has_only_isolated_holders(state, report.name)
  } else {
    recent.all(((partner, at)) => {
      state.replicas.get((report.name, renames.row_at(state, report.name, partner, at))) is some(it)
        and (it.is_isolated() or it.start.is_rebuild_after(at))
    })
  }

  if is_stale { replica.isolate(now) }
  replica
}

// The report's rebuild, if it ends the replica's isolation. A server may go on reporting an old
// one, which mustn't excuse a later absence.
fn rebuild_that_counts(
  state: State,
  report: FolderReport,
  replica: Replica,
  earliest: Moment,
) -> Rebuild? {
  rebuild = try report.rebuilt
  isolated_at = try replica.isolated_at
  source = try state.replicas.get((report.name, rebuild.from))
  is_same_copy = source.naming.handovers.all(at => at < rebuild.at)
  was_a_source = is_same_copy and not source.is_isolated() and source.start.at <= rebuild.at
  if was_a_source and rebuild.at > isolated_at and rebuild.at >= earliest { rebuild } else { none }
}

// Records that the server holds no folders but those in `kept`.
pub fn release_others(edit state: State, server: Str, kept: [Text], now: Moment) {
  for key in state.replicas.all_with_key(it => it.holder, server).keys() {
    if not kept.has(key.0) {
      _ = state.replicas.update(key, replica => {
        (replica.presence.is_held, replica.presence.released_at) = (false, now)
      })
    }
  }

  successes.forget_unknown_folders(edit state, server, kept)
}
