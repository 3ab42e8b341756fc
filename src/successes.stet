// Remembers the successes that servers have reported, so that none is credited to a route that it
// didn't cross. A report has only the route of the last attempt, which may be a later one.
//
// A replica's `exchanges` won't do, since they expire, and aren't kept while it's isolated.
import fnv
import ./names { Name }
import ./reports { Exchange, FolderReport }
import ./state { State, Success, Successes }

// The exchange's success was reported before, or is older than one that was, and its `links` may be
// those of a later attempt.
pub spec fn may_be_another_route(exchange: Exchange, newest: Success?) -> Bool {
  exchange.succeeded_at is some(at)
    and newest is some(known)
    and at <= known.at
    and ((exchange.failed_at is some(failed_at) and failed_at > at)
      or (at == known.at and known.route != fingerprint(exchange.links)))
}

// The newest success that the server has reported with that partner and folder.
pub spec fn remembered(state: State, folder: Str, server: Str, partner: Str) -> Success? {
  known = try state.successes.row((folder, server))
  known.get(partner)
}

spec fn is_from(report: FolderReport, partner: Str, success: Success) -> Bool {
  any exchange in report.exchanges {
    exchange.partner == partner
      and exchange.succeeded_at == success.at
      and success.route == fingerprint(exchange.links)
  }
}

// Records a folder's report, and returns the success that counts for each exchange's links. Call it
// before the report changes the replica.
pub fn record(edit state: State, server: Str, report: FolderReport) -> List<Moment?> {
  claim result.size == report.exchanges.size
  claim every position, exchange in report.exchanges {
    result[position] is none
      or (result[position] == exchange.succeeded_at
        and not may_be_another_route(
          exchange,
          remembered(old state, report.name, server, exchange.partner),
        ))
  }

  // Each success is remembered, unless a newer one is.
  claim every exchange in report.exchanges {
    if exchange.succeeded_at is some(at) {
      remembered(state, report.name, server, exchange.partner) is some(known) and known.at >= at
    }
  }

  // A registered partner's is only ever replaced by a newer one, which has its own report's route.
  claim every partner: Text {
    if remembered(old state, report.name, server, partner) is some(was)
        and state.servers.row(partner) is not none {
      remembered(state, report.name, server, partner) is some(known)
        and (known == was or (known.at > was.at and is_from(report, partner, known)))
    }
  }

  claim every partner: Text {
    if remembered(state, report.name, server, partner) is some(known) and known.route is not none {
      remembered(old state, report.name, server, partner) == known
        or is_from(report, partner, known)
    }
  }

  claim state.successes.differs_only_at((old state).successes, (report.name, server))

  stored = state.successes.get((report.name, server))
  var known = stored else from_replica(state, server, report)
  counted =
    report.exchanges.map(exchange => success_over_links(exchange, known.get(exchange.partner)))

  // An unknown partner is only kept while it's reported, so that made-up ones can't pile up.
  reported = Set.of(report.exchanges.map(exchange => exchange.partner[..]))
  known.retain((partner, _) => reported.has(partner) or state.servers.has(partner))
  spec kept = known
  for done, Exchange { partner, links, succeeded_at, .. } in report.exchanges {
    invariant every exchange in report.exchanges[..done] {
      if exchange.succeeded_at is some(at) {
        known.get(exchange.partner) is some(last) and last.at >= at
      }
    }

    invariant every name, was in kept {
      known.get(name) is some(last) and (last == was or last.at > was.at)
    }

    invariant every name, last in known { kept.get(name) == last or is_from(report, name, last) }

    at = succeeded_at else continue
    if known.get(partner) is some(last) and at <= last.at { continue }
    known[partner] = Success { at, route: fingerprint(links) }
  }

  if known != (stored else Map()) { state.successes.put((report.name, server), known) }
  counted
}

// `newest` is what had been reported with that partner before.
fn success_over_links(exchange: Exchange, newest: Success?) -> Moment? {
  at = try exchange.succeeded_at
  known = newest else return at
  if at > known.at { return at }

  // It's a repeat, or is older and may be one. The route is then the later attempt's.
  if exchange.failed_at is some(failed_at) and failed_at > at { return none }

  // Counting it again over its own route matters to a link that has been saved since.
  if at == known.at and known.route != fingerprint(exchange.links) { none } else { at }
}

// A route may have hundreds of links, and is only ever compared, so this is stored in its place.
fn fingerprint(links: [Name]) -> u64 { fnv.hash_64(links.join(" ")) }

// What a replica knows of the successes that were reported before they had a table of their own.
fn from_replica(state: State, server: Str, report: FolderReport) -> Successes {
  claim every _, success in result { success.route is none }

  var known = Map<Text, Success>()
  replica = state.replicas.get((report.name, server)) else return known
  for partner, at in replica.exchanges { known[partner] = Success { at, route: none } }
  if replica.is_isolated() and replica.contents.dated_at is some(newest) {
    for Exchange { partner, succeeded_at, .. } in report.exchanges {
      if succeeded_at is some(at) and at <= newest { known[partner] = Success { at, route: none } }
    }
  }

  known
}

// A folder that isn't registered is only remembered while the server lists it.
pub fn forget_unknown_folders(edit state: State, server: Str, kept: [Text]) {
  for key in state.successes.all_with_key(it => it.server, server).keys() {
    if not state.folders.has(key.0) and not kept.has(key.0) { state.successes.remove(key) }
  }
}
