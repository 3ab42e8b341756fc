// Finds the copies that are older than their side of a split, because of a restore.
//
// A chain of exchanges may pass through a replica that has since been restored, and has lost what
// it was given. So before a restore is recorded, each replica is given a `Gap`, which says how far
// it had the rest's changes by then. After that it only gains by exchanges that both ends still
// have. Nothing here applies to the replica that goes on as the rest.
part of absence

// What each replica is known to lack, just before the one at `restored` goes back in time.
pub fn gaps_before_restore(
  take replicas: List<(Text, Replica)>,
  restored: Size,
  memory: Duration,
  now: Moment,
) -> List<Gap> {
  claim result.size == (old replicas).size

  // Either end's word will do for its last exchanges, since one may have had no time to report.
  server = copy replicas[restored].0
  for position in 0..replicas.size {
    partner = copy replicas[position].0
    reported = replicas[restored].1.exchanges.get(partner)
    at = times.later(reported, replicas[position].1.exchanges.get(server)) else continue
    if replicas[position].1.is_isolated() { continue }
    replicas[position].1.exchanges[server] = at
    replicas[restored].1.exchanges[partner] = at
  }

  History { contacts, apart, .. } = History(replicas, memory, now)
  copies = Copies(replicas, contacts, apart)
  held = newest_in_each(copies.circles, copies.own)
  List.filled_by(replicas.size, at => {
    Gap { from: if apart[at] is none { now } else { held[at] }, until: now }
  })
}

// How far each replica has the rest's changes, if that's known. It's no more current than the best
// copy in its circle, or than the newest backup if all of its wider circle have been restored.
fn History.copied_at(self, replicas: [(Text, Replica)]) -> List<Moment?> {
  copies = Copies(replicas, @contacts, @apart)
  by_circle = copies.by_circle(replicas, self)
  by_backups = newest_in_each(copies.wider_circles, copies.backups)
  List.filled_by(replicas.size, at => times.earlier(by_circle[at], by_backups[at]))
}

// Replicas that parted from the rest together are in one circle if exchanges since then join them,
// which neither end has lost. A wider circle counts the lost ones too.
data Copies {
  own: List<Moment?>,      // What each has without its circle. It's none if it's new.
  backups: List<Moment?>,  // Its backup if restored since the split. Else the split, unless new.
  circles: graph.UnionFind,
  wider_circles: graph.UnionFind,
}

fn Copies.new(replicas: [(Text, Replica)], contacts: [Contact], apart: [Moment?]) -> Copies {
  restores = replicas.map(it => it.1.last_restore())
  var own = List.filled_by(replicas.size, at => replicas[at].1.own_changes(try apart[at]))
  var backups = List.filled_by<Moment?>(replicas.size, at => {
    since = try apart[at]
    if restores[at] is some(it) and since < it.seen_at { return min(it.backup, since) }
    own[at].map(_ => since)
  })

  var circles = graph.UnionFind.new(), wider_circles = graph.UnionFind.new()
  for Contact { a, b, at } in contacts {
    is_lost = [a, b].any(end => {
      replicas[end].1.start.is_fresh_after(at) or restores[end] is some(it) and at <= it.lost_until
    })

    for (end, other) in [(a, b), (b, a)] {
      since = apart[end] else continue
      if at < since { continue }
      if apart[other] == since {
        _ = wider_circles.union(a, b)
        if not is_lost { _ = circles.union(a, b) }
      } else if not is_lost {
        // It was last joined to the rest by this very exchange.
        (own[end], backups[end]) = (since, since)
      }
    }
  }

  Copies { own, backups, circles, wider_circles }
}

// What the best copy in each replica's circle has, or else what its new servers can have been
// given.
fn Copies.by_circle(self, replicas: [(Text, Replica)], history: History) -> List<Moment?> {
  History { positions, apart, .. } = history
  var held = newest_in_each(@circles, @own)
  unvouched = List.filled_by(replicas.size, at => held[at] is none and apart[at] is not none)
  if not unvouched.has(true) { return held }

  // New servers share the absence of those that they say they've met, which may never confirm it.
  labels = @circles.labels(replicas.size)
  for position, (_, replica) in replicas {
    if not unvouched[position] { continue }
    for partner, at in replica.exchanges {
      other = positions.get(partner) else continue
      was_isolated = replicas[other].1.isolated_at is some(isolated_at) and isolated_at <= at
      if labels[other] == labels[position] or was_isolated { continue }
      held[position] = times.later(held[position], apart[other] else at)
    }
  }

  newest_in_each(@circles, held)
}

// For each replica, the newest of the moments in its set.
fn newest_in_each(sets: graph.UnionFind, moments: [Moment?]) -> List<Moment?> {
  labels = sets.labels(moments.size)
  var newest = List.filled_by<Moment?>(moments.size, _ => none)
  for position, label in labels {
    newest[label] = times.later(newest[label], moments[position])
  }

  labels.map(label => newest[label])
}
