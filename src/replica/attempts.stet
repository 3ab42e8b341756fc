// How a holder's attempts to exchange have gone. Nothing here bears on whether it's isolated.
part of replica

// Failure is measured in four ways, each for its own decision.
pub data Attempts {
  // Its last report looks as if the server itself is broken, so routes go past it.
  is_stuck: Bool = false,

  // The partners that its last report keeps failing with, for `failing_exchanges` and for turns.
  failing_with: Map<Text, Streak> = Map(),

  // How many of that report's exchanges had last failed, within the hour. This ranks gateways.
  failing_partners: Int = 0,

  // Its last success with another office, and its failures since, which can suspend a preference.
  reached_outside_at: Moment? = none,
  failing_outside: Streak? = none,
}

pub fn Attempts.note(edit self, report: FolderReport, now: Moment) {
  @is_stuck = looks_stuck(report)
  @failing_with = streaks_by_partner(report, before: @failing_with)
  @failing_partners = report.exchanges.count(it => it.outcomes().is_failing_partner(now))

  var outside = Outcomes { succeeded_at: @reached_outside_at }
  for exchange in report.exchanges {
    if not exchange.links.is_empty() { outside = outside.with_later(exchange.outcomes()) }
  }

  @reached_outside_at = outside.succeeded_at

  // A stuck server gives way as it is, and has its preference back as soon as it recovers.
  @failing_outside = if @is_stuck { none } else { outside.streak(@failing_outside) }
}

// Failures with two partners, and no success with anyone, suggest that the server itself is broken.
fn looks_stuck(report: FolderReport) -> Bool {
  succeeded_at = report.newest_success()
  var failing = Set<Str>()
  for exchange in report.exchanges {
    outcomes = Outcomes { succeeded_at, failed_at: exchange.failed_at }
    if outcomes.blamed_failure() is not none { failing.add(exchange.partner) }
  }

  failing.size >= 2
}

// The partners with which it has a failure over 30 minutes after its last success, or no success.
fn streaks_by_partner(report: FolderReport, before: Map<Text, Streak>) -> Map<Text, Streak> {
  var by_partner = Map<Str, Outcomes>()
  for exchange in report.exchanges {
    edit outcomes = by_partner.get_or_insert(exchange.partner, Outcomes {})
    outcomes = outcomes.with_later(exchange.outcomes())
  }

  Map.of_pairs(by_partner.filter_map((partner, outcomes) => {
    if outcomes.blamed_failure() is none { return none }
    some((copy partner, try outcomes.streak(before.get(partner))))
  }))
}
