// Records what a check-in says of the links: which worked, which are to blame for a failure, and on
// what route. src/failures.stet says when a failure counts.
import ./failed_routes
import ./failures { Outcomes }
import ./replica { check_in_every }
import ./reports { Exchange, FolderReport }
import ./state { State }
import ./successes

// Some exchange reports a success at that time over the link, and can't be repeating another
// route's.
spec fn is_earned(
  state: State,
  server: Str,
  reports: [FolderReport],
  link: Str,
  at: Moment,
) -> Bool {
  any report in reports {
    any exchange in report.exchanges {
      exchange.succeeded_at == at
        and exchange.links.any(name => name == link)
        and not successes.may_be_another_route(
          exchange,
          successes.remembered(state, report.name, server, exchange.partner),
        )
    }
  }
}

spec fn last_success(state: State, link: Str) -> Moment? {
  state.links.row(link)?.outcomes.succeeded_at
}

// Remembers the reports' successes, and returns what they say of each link.
fn outcomes_by_link(
  edit state: State,
  server: Str,
  reports: [FolderReport],
) -> Map<Text, Outcomes> {
  proved require reports.all_distinct(report => report.name)
  claim every link, outcomes in result {
    if outcomes.succeeded_at is some(at) { is_earned(old state, server, reports, link, at) }
  }

  var by_link = Map<Text, Outcomes>()
  for done, report in reports {
    invariant every later in reports[done..] {
      identical(
        state.successes.row((later.name, server)),
        (old state).successes.row((later.name, server)),
      )
    }

    invariant every link, outcomes in by_link {
      if outcomes.succeeded_at is some(at) { is_earned(old state, server, reports, link, at) }
    }

    counted = successes.record(edit state, server, report)
    for position, Exchange { links, failed_at, .. } in report.exchanges {
      reported = Outcomes { succeeded_at: counted[position], failed_at }
      for link in links {
        prove if counted[position] is some(at) { is_earned(old state, server, reports, link, at) }
        edit outcomes = by_link.get_or_insert(link, Outcomes {})
        outcomes = outcomes.with_later(outcomes_for(state, link, reported))
      }
    }
  }

  by_link
}

// A link that has been removed since the server was given it is passed over.
pub fn record_link_outcomes(edit state: State, server: Str, reports: [FolderReport]) {
  proved require reports.all_distinct(report => report.name)

  // A success is the only thing that clears or excuses a link.
  claim every link: Text {
    last_success(state, link) == last_success(old state, link)
      or (last_success(state, link) is some(at) and is_earned(old state, server, reports, link, at))
  }

  by_link = outcomes_by_link(edit state, server, reports)
  var newly_blamed = Map<Text, Moment>()
  for name, outcomes in by_link {
    invariant every link: Text {
      last_success(state, link) == last_success(old state, link)
        or last_success(state, link) == by_link.get(link)?.succeeded_at
          and last_success(state, link) is not none
    }

    _ = state.links.update(name, link => {
      was_blamed_for = link.outcomes.blamed_failure()
      link.outcomes = link.outcomes.with_later(outcomes)
      blamed_for = link.outcomes.blamed_failure()
      if blamed_for != was_blamed_for { link.failed_route = none }
      if link.failed_route is none and blamed_for is some(at) and outcomes.failed_at == at {
        newly_blamed[name] = at
      }
    })
  }

  if not newly_blamed.is_empty() { record_failed_routes(edit state, reports, newly_blamed) }
}

// An exchange by a backup may end just before a blamed link is tried again, with no check-in
// between. Its success then comes with that link's route and failure, and mustn't clear it.
fn outcomes_for(state: State, link: Str, reported: Outcomes) -> Outcomes {
  is_doubtful = reported.succeeded_at is some(succeeded_at)
    and reported.failed_at is some(failed_at)
    and succeeded_at < failed_at < succeeded_at + check_in_every
  if is_doubtful and state.links.get(link)?.outcomes.blamed_failure() is not none {
    Outcomes { failed_at: reported.failed_at }
  } else {
    reported
  }
}

// Gives each link in `blamed` the first route that's reported to have failed over it at that time.
fn record_failed_routes(
  edit state: State,
  reports: [FolderReport],
  take blamed: Map<Text, Moment>,
) {
  claim every link: Text { last_success(state, link) == last_success(old state, link) }

  for report in reports {
    for Exchange { links, failed_at, .. } in report.exchanges {
      failed = links.filter(name => blamed.get(name) is some(at) and failed_at == at)
      if failed.is_empty() { continue }
      route = failed_routes.add(edit state, links)
      for name in failed {
        _ = blamed.swap_remove(name)
        _ = state.links.update(name, link => { link.failed_route = route })
      }
    }
  }

  failed_routes.remove_unused(edit state)
}
