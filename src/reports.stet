// What a server says when it checks in, and how that's recorded.
import error
import json { Json }
import ./failed_routes
import ./failures { Outcomes, Streak }
import ./isolation
import ./names { Name }
import ./renames
import ./replica { check_in_every, clock_tolerance, Gap, Replica }
import ./state { Folder, State }
import ./successes

pub data FolderReport is Json { name: Name, exchanges: Exchanges = [], rebuilt: Rebuild? = none }

// How it has gone with a partner, past or present. `links` is the route of the last attempt.
pub data Exchange {
  partner: Name,
  links: List<Name> = [],
  succeeded_at: Moment? = none,
  failed_at: Moment? = none,
}

pub type Exchanges = List<Exchange> where it.size <= 2_000

fn Exchange.outcomes(self) -> Outcomes {
  Outcomes { succeeded_at: @succeeded_at, failed_at: @failed_at }
}

fn FolderReport.newest_success(self) -> Moment? {
  @exchanges.filter_map(exchange => exchange.succeeded_at).max()
}

// Failures with two partners, and no success with anyone, suggest that the server itself is broken.
fn FolderReport.is_stuck(self) -> Bool {
  succeeded_at = @newest_success()
  var failing = Set<Str>()
  for exchange in @exchanges {
    outcomes = Outcomes { succeeded_at, failed_at: exchange.failed_at }
    if outcomes.blamed_failure() is not none { failing.add(exchange.partner) }
  }

  failing.size >= 2
}

// The partners with which it has a failure over 30 minutes after its last success, or no success.
fn FolderReport.failing_with(self, before: Map<Text, Streak>) -> Map<Text, Streak> {
  var by_partner = Map<Str, Outcomes>()
  for exchange in @exchanges {
    edit outcomes = by_partner.get_or_insert(exchange.partner, Outcomes {})
    outcomes = outcomes.with_later(exchange.outcomes())
  }

  Map.of_pairs(by_partner.filter_map((partner, outcomes) => {
    if outcomes.blamed_failure() is none { return none }
    some((copy partner, try outcomes.streak(before.get(partner))))
  }))
}

// The server threw its copy away, and had received a new one by this time.
pub data Rebuild { from: Name, at: Moment }

// A time in the future would put a replica's deadline off.
fn FolderReport.is_from_the_future(self, now: Moment) -> Bool {
  newest_failure = @exchanges.filter_map(exchange => exchange.failed_at).max()
  [@newest_success(), newest_failure, @rebuilt?.at].any(
    time => time is some(at) and at > now + clock_tolerance
  )
}

pub type FolderReports = List<FolderReport>
  where it.size <= 100 and has_no_repeats(it), "must be at most 100 different folders"

fn has_no_repeats(reports: [FolderReport]) -> Bool {
  claim result == reports.all_distinct(report => report.name)

  Set.of(reports.map(report => report.name)).size == reports.size
}

// `reports` has every folder that the server holds. Any that isn't registered is passed over.
pub fn record(edit state: State, server: Str, reports: [FolderReport], now: Moment) {
  proved require reports.all_distinct(report => report.name)

  if reports.any(report => report.is_from_the_future(now)) {
    fail error.bad_request("A time is more than 5 minutes ahead.", code: "clock_ahead")
  }

  _ = state.servers.update(server, row => { row.checked_in_at = now })
  release_others(edit state, server, kept: reports.map(report => "{report.name}"), now)
  record_link_outcomes(edit state, server, reports)
  for report in reports { record_folder(edit state, server, report, now) }
}

fn record_folder(edit state: State, server: Str, report: FolderReport, now: Moment) {
  // Checking in doesn't make up for an absence, however recent the exchanges that it reports.
  claim if (old state).folders.row(report.name) is some(folder)
      and (old state).replicas.row((report.name, server)) is some(was)
      and (was.is_isolated() or now > was.present_at() + 24h * folder.deletions_remembered_days)
      and report.rebuilt is none {
    isolation.is_isolated(state, report.name, server)
  }

  // Nor does it make up for a split that has lasted too long.
  claim if (old state).folders.row(report.name) is some(folder) and report.rebuilt is none {
    every other: Text {
      if isolation.are_apart(
        old state,
        report.name,
        server,
        other,
        now - 24h * folder.deletions_remembered_days,
      ) {
        isolation.is_isolated(state, report.name, server)
          or isolation.is_isolated(state, report.name, other)
      }
    }
  }

  folder = state.folders.get(report.name) else return
  isolation.isolate_overdue(edit state, report.name, folder, now)
  is_arriving = state.replicas.get((report.name, server))?.is_held != true
  rename = if is_arriving { renames.note_arrival(edit state, server, report, now) } else { none }
  before = state.replicas.get((report.name, server))
  is_restored = before is some(was)
    and not was.is_isolated()
    and (report.newest_success() else was.empty_backup()) is some(newest)
    and was.goes_back(newest)
  if is_restored {
    isolation.save_gaps(edit state, report.name, folder, server, now)
  }

  replica = updated_replica(state, server, report, folder, now)
  may_show_a_split = is_restored or has_new_partners(before, replica)
  state.replicas.put((report.name, server), replica)
  if rename is some(it) { renames.carry_over(edit state, report.name, server, it, now) }

  // The reply will say who is isolated for that, and a rebuild only counts once that's saved.
  if may_show_a_split {
    isolation.isolate_overdue(edit state, report.name, folder, now)
  }
}

// A report that ends an isolation is left out, since its source has to be one after the change too.
fn has_new_partners(before: Replica?, replica: Replica) -> Bool {
  was = before else return true
  not was.is_isolated() and (not was.is_held or was.partner_count() < replica.partner_count())
}

// Some exchange reports a success at that time over the link, and can't be repeating another
// route's.
spec fn is_earned(
  state: State,
  server: Str,
  reports: [FolderReport],
  link: Str,
  at: Moment,
) -> Bool {
  any report in reports {
    any exchange in report.exchanges {
      exchange.succeeded_at == at
        and exchange.links.any(name => name == link)
        and not successes.may_be_another_route(
          exchange,
          successes.remembered(state, report.name, server, exchange.partner),
        )
    }
  }
}

spec fn last_success(state: State, link: Str) -> Moment? {
  state.links.row(link)?.outcomes.succeeded_at
}

// Remembers the reports' successes, and returns what they say of each link.
fn outcomes_by_link(
  edit state: State,
  server: Str,
  reports: [FolderReport],
) -> Map<Text, Outcomes> {
  proved require reports.all_distinct(report => report.name)
  claim every link, outcomes in result {
    if outcomes.succeeded_at is some(at) { is_earned(old state, server, reports, link, at) }
  }

  var by_link = Map<Text, Outcomes>()
  for done, report in reports {
    invariant every later in reports[done..] {
      identical(
        state.successes.row((later.name, server)),
        (old state).successes.row((later.name, server)),
      )
    }

    invariant every link, outcomes in by_link {
      if outcomes.succeeded_at is some(at) { is_earned(old state, server, reports, link, at) }
    }

    counted = successes.record(edit state, server, report)
    for position, Exchange { links, failed_at, .. } in report.exchanges {
      reported = Outcomes { succeeded_at: counted[position], failed_at }
      for link in links {
        prove if counted[position] is some(at) { is_earned(old state, server, reports, link, at) }
        edit outcomes = by_link.get_or_insert(link, Outcomes {})
        outcomes = outcomes.with_later(outcomes_for(state, link, reported))
      }
    }
  }

  by_link
}

// A link that has been removed since the server was given it is passed over.
fn record_link_outcomes(edit state: State, server: Str, reports: [FolderReport]) {
  proved require reports.all_distinct(report => report.name)

  // A success is the only thing that clears or excuses a link.
  claim every link: Text {
    last_success(state, link) == last_success(old state, link)
      or (last_success(state, link) is some(at) and is_earned(old state, server, reports, link, at))
  }

  by_link = outcomes_by_link(edit state, server, reports)
  var newly_blamed = Map<Text, Moment>()
  for name, outcomes in by_link {
    invariant every link: Text {
      last_success(state, link) == last_success(old state, link)
        or last_success(state, link) == by_link.get(link)?.succeeded_at
          and last_success(state, link) is not none
    }

    _ = state.links.update(name, link => {
      was_blamed_for = link.outcomes.blamed_failure()
      link.outcomes = link.outcomes.with_later(outcomes)
      blamed_for = link.outcomes.blamed_failure()
      if blamed_for != was_blamed_for { link.failed_route = none }
      if link.failed_route is none and blamed_for is some(at) and outcomes.failed_at == at {
        newly_blamed[name] = at
      }
    })
  }

  if not newly_blamed.is_empty() { record_failed_routes(edit state, reports, newly_blamed) }
}

// An exchange by a backup may end just before a blamed link is tried again, with no check-in
// between. Its success then comes with that link's route and failure, and mustn't clear it.
fn outcomes_for(state: State, link: Str, reported: Outcomes) -> Outcomes {
  is_doubtful = reported.succeeded_at is some(succeeded_at)
    and reported.failed_at is some(failed_at)
    and succeeded_at < failed_at < succeeded_at + check_in_every
  if is_doubtful and state.links.get(link)?.outcomes.blamed_failure() is not none {
    Outcomes { failed_at: reported.failed_at }
  } else {
    reported
  }
}

// Gives each link in `blamed` the first route that's reported to have failed over it at that time.
fn record_failed_routes(
  edit state: State,
  reports: [FolderReport],
  take blamed: Map<Text, Moment>,
) {
  claim every link: Text { last_success(state, link) == last_success(old state, link) }

  for report in reports {
    for Exchange { links, failed_at, .. } in report.exchanges {
      failed = links.filter(name => blamed.get(name) is some(at) and failed_at == at)
      if failed.is_empty() { continue }
      route = failed_routes.add(edit state, links)
      for name in failed {
        _ = blamed.swap_remove(name)
        _ = state.links.update(name, link => { link.failed_route = route })
      }
    }
  }

  failed_routes.remove_unused(edit state)
}

fn updated_replica(
  state: State,
  server: Str,
  report: FolderReport,
  folder: Folder,
  now: Moment,
) -> Replica {
  // Only a rebuild from a source, made after the isolation, ends it.
  claim if state.replicas.row((report.name, server))?.isolated_at is some(isolated_at) {
    result.is_isolated()
      or (report.rebuilt is some(rebuild)
        and rebuild.at > min(isolated_at, now)
        and result.started_at == rebuild.at
        and state.replicas.row((report.name, rebuild.from)) is some(source)
        and source.isolated_at is none)
  }

  // A copy that turns out to be too old, as after a restore, is isolated whatever else it reports,
  // unless an administrator has just chosen it.
  claim if report.newest_success() is some(newest)
      and (now > newest + folder.memory() or folder.forgotten_before is some(at) and newest < at)
      and state.replicas.row((report.name, server))?.last_reported != newest
      and state.replicas.row((report.name, server))?.is_just_restarted != true {
    result.is_isolated()
  }

  // A copy that has lost all its successes is absent from when it first listed the folder.
  claim if state.replicas.row((report.name, server)) is some(was)
      and report.newest_success() is none
      and was.last_reported is some(newest)
      and (newest > was.started_at or (was.rebuilt_from is none and not was.was_restarted))
      and not was.is_just_restarted
      and (report.rebuilt is none or not was.is_isolated())
      and was.first_listed_at is some(at) {
    result.present_at() <= at and (now <= at + folder.memory() or result.is_isolated())
  }

  // Nothing in the first report after a restart undoes it, and only that report is let off.
  claim if state.replicas.row((report.name, server)) is some(was)
      and was.is_just_restarted
      and not was.is_isolated() {
    not result.is_isolated()
  }

  claim result.present_at() <= now and not result.is_just_restarted

  var replica = state.replicas.get((report.name, server)) else newcomer(state, report, folder, now)
  (replica.is_held, replica.released_at) = (true, none)
  if replica.is_isolated() { replica.isolate(now) }

  var is_too_old = false
  if report.newest_success() is some(newest) {
    is_too_old = replica.is_news(newest) and newest < folder.remembers_from(now)
    replica.note_newest_success(newest)
  }

  if report.rebuilt is some(rebuild)
      and state.replicas.get((report.name, rebuild.from)) is some(source)
      and ends_isolation(rebuild, replica, source, folder.remembers_from(now)) {
    replica.start_again(rebuild.at, rebuild.from)
  }

  if report.newest_success() is none and replica.empty_backup() is some(backup) {
    is_too_old = backup < folder.remembers_from(now)
    (replica.restored_to, replica.last_reported) = (backup, backup)
  }

  replica.note_silence(from: replica.seen_at, until: now)
  replica.seen_at = now
  replica.is_just_restarted = false
  if is_too_old { replica.isolate(now) }

  if not replica.is_isolated() {
    record_exchanges(edit replica, state, server, report, since: now - folder.memory())
  }

  replica.is_stuck = report.is_stuck()
  replica.failing_with = report.failing_with(before: replica.failing_with)
  replica.failing_partners = report.exchanges.count(it => it.outcomes().is_failing_partner(now))
  var outside = Outcomes { succeeded_at: replica.reached_outside_at }
  for exchange in report.exchanges {
    if not exchange.links.is_empty() { outside = outside.with_later(exchange.outcomes()) }
  }

  replica.reached_outside_at = outside.succeeded_at

  // A stuck server gives way as it is, and has its preference back as soon as it recovers.
  replica.failing_outside = if replica.is_stuck {
    none
  } else {
    outside.streak(replica.failing_outside)
  }

  replica
}

// `since` is when the memory begins.
fn record_exchanges(
  edit replica: Replica,
  state: State,
  server: Str,
  report: FolderReport,
  since: Moment,
) {
  claim identical(replica, Replica {
    ..old replica,
    exchanges: replica.exchanges,
    older_exchanges: replica.older_exchanges,
  })

  // An unknown partner is only kept while it's reported, so that made-up ones can't pile up.
  replica.exchanges.retain((partner, _) => state.replicas.has((report.name, partner)))
  for Exchange { partner, succeeded_at, .. } in report.exchanges {
    at = succeeded_at else continue
    row = renames.row_at(state, report.name, partner, at)

    // What it received while it was isolated joined nobody, since it passed none of that on.
    if row != server and not replica.was_rebuilt_after(at) {
      keep_latest(edit replica.exchanges, row, at)
    }
  }

  // Every check-in reads every replica, so former partners are only kept while they may matter.
  replica.older_exchanges = Map.of_pairs(replica.exchanges.filter_map((partner, at) => {
    if at >= since { return none }
    known = state.replicas.get((report.name, partner))
    if known is some(it) and not replica.may_have_parted_from(it, since) { return none }
    some((copy partner, at))
  }))

  replica.exchanges.retain((_, at) => at >= since)
}

fn keep_latest(edit times: Map<Text, Moment>, name: Str, at: Moment) {
  times[name] = max(times.get(name) else at, at)
}

// A newcomer is isolated if it has lately only met stale copies. One that has met none is isolated
// if every holder is, since it may be empty, and they'd be rebuilt from it.
fn newcomer(state: State, report: FolderReport, folder: Folder, now: Moment) -> Replica {
  var replica = Replica {
    is_held: true,
    seen_at: now,
    started_at: report.newest_success() else now,
    first_listed_at: now,
  }

  // With no success it's taken to be current, but has nothing with which to vouch for another copy.
  if report.newest_success() is none { replica.gap = Gap { from: none, until: now } }

  recent = report.exchanges.filter_map(exchange => {
    at = try exchange.succeeded_at
    if at < folder.remembers_from(now) { none } else { some((exchange.partner, at)) }
  })

  is_stale = if recent.is_empty() {
    isolation.has_only_isolated_holders(state, report.name)
  } else {
    recent.all(((partner, at)) => {
      state.replicas.get((report.name, renames.row_at(state, report.name, partner, at))) is some(it)
        and (it.is_isolated() or it.was_rebuilt_after(at))
    })
  }

  if is_stale { replica.isolate(now) }
  replica
}

// A server may go on reporting an old rebuild, which mustn't excuse a later absence.
fn ends_isolation(rebuild: Rebuild, replica: Replica, source: Replica, earliest: Moment) -> Bool {
  isolated_at = replica.isolated_at else return false
  is_same_copy = source.handovers.all(at => at < rebuild.at)
  was_a_source = is_same_copy and not source.is_isolated() and source.started_at <= rebuild.at
  was_a_source and rebuild.at > isolated_at and rebuild.at >= earliest
}

// Records that the server holds no folders but those in `kept`.
pub fn release_others(edit state: State, server: Str, kept: [Text], now: Moment) {
  for key in state.replicas.all_with_key(it => it.holder, server).keys() {
    if not kept.has(key.0) {
      _ = state.replicas.update(key, replica => {
        (replica.is_held, replica.released_at) = (false, now)
      })
    }
  }

  successes.forget_unknown_folders(edit state, server, kept)
}
