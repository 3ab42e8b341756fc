// Decides which replicas of a folder have been away for longer than its deletions are remembered.
// Such a replica may have files that the others deleted and have forgotten, and would bring them
// back.
//
// A replica is away while it doesn't check in, and also while no chain of exchanges joins it to the
// rest. Its own last exchange can't tell that: the servers of an office that's cut off go on
// exchanging with each other, and the last holder of a folder has nobody to exchange with. So the
// replicas are merged into groups along their exchanges, newest first. At each merge the lighter
// group has been away since that exchange, and the heavier one goes on as "the rest".
//
// That trusts every chain of exchanges, and only goes back as far as the service has known the
// copies. So src/restores.stet and src/old_splits.stet may each find an earlier time, and
// `deadlines` counts from the earliest.
import graph
import ./chains
import ./replica { Gap, Replica }
import ./times

part old_splits, restores, proofs/absence

// Since that time, both have reported an exchange with the other, or the first was rebuilt from the
// second, or had its name.
pub spec fn have_met(a: Str, first: Replica, b: Str, second: Replica, since: Moment) -> Bool {
  (first.exchanges.get(b) is some(at)
      and second.exchanges.get(a) is some(confirmed_at)
      and since <= min(at, confirmed_at))
    or (first.start.origin is :rebuild(source) and source == b and since <= first.start.at)
    or (first.naming.former_names.get(b) is some(met_at) and since <= met_at)
}

// None of the servers in `side` has met any of the others since that time.
pub spec fn is_split(replicas: [(Text, Replica)], side: Set<Text>, since: Moment) -> Bool {
  since > Moment.epoch() and every (a, first) in replicas {
    every (b, second) in replicas {
      if have_met(a, first, b, second, since) { side.has(a) == side.has(b) }
    }
  }
}

// It began before that time, and hasn't been isolated since.
pub spec fn is_source_from_before(replica: Replica, time: Moment) -> Bool {
  replica.isolated_at is none and replica.start.at < time
}

// The two were both sources before the split, and are on different sides of it.
pub spec fn are_rivals(
  replicas: [(Text, Replica)],
  side: Set<Text>,
  since: Moment,
  a: Int,
  b: Int,
) -> Bool {
  0 <= a < replicas.size
    and 0 <= b < replicas.size
    and side.has(replicas[a].0) != side.has(replicas[b].0)
    and is_source_from_before(replicas[a].1, since)
    and is_source_from_before(replicas[b].1, since)
}

// Returns, for each of a folder's replicas, the last moment at which it may still be a source.
// `remembers_from` is the time of the oldest deletion that's still remembered.
pub fn deadlines(
  replicas: [(Text, Replica)],
  memory: Duration,
  remembers_from: Moment,
  now: Moment,
) -> List<Moment> {
  require memory > 0s
  claim result.size == replicas.size
  claim every position, deadline in result {
    deadline <= replicas[position].1.present_at() + memory
  }

  // If the folder has been split for too long, the sources of one side or the other are overdue.
  claim every side: Set<Text> {
    if is_split(replicas, side, now - memory) {
      every a in 0..replicas.size {
        every b in 0..replicas.size {
          if are_rivals(replicas, side, now - memory, a, b) { result[a] < now or result[b] < now }
        }
      }
    }
  }

  // A split never ends every source. One is only ever overdue for its own silence or backup.
  claim if replicas.any(it => not it.1.is_isolated()) {
    any position, (_, replica) in replicas {
      not replica.is_isolated() and result[position] == replica.present_at() + memory
    }
  }

  history = History(replicas, memory, now)
  copied_at = history.copied_at(replicas)
  left_at = history.left_larger_group_at(replicas, since: remembers_from)
  List.filled_by(replicas.size, position => {
    (_, replica) = replicas[position]

    // The one that goes on as the rest is only ever absent by its own silence or backup.
    parted_at = history.apart[position] else return replica.present_at() + memory

    // Any other can't have had the rest's changes after any of these times.
    var last_present = min(replica.present_at(), parted_at)
    if lone_exchange(replica) is some(at) { last_present = min(last_present, at) }
    if copied_at[position] is some(at) { last_present = min(last_present, at) }
    if left_at[position] is some(at) { last_present = min(last_present, at) }

    // An old split may only show once the memory is longer, but what was forgotten stays so.
    was_too_old = left_at[position] is some(at) and at < remembers_from
    if was_too_old { min(last_present + memory, now - 1ms) } else { last_present + memory }
  })
}

// The exchange that it arrived with, if it has had none since. Its partner may be unknown here.
fn lone_exchange(replica: Replica) -> Moment? {
  if replica.last_exchange() == replica.start.at { replica.start.at } else { none }
}

// How a folder's replicas merge into one group, going back in time.
data History {
  positions: Map<Str, Size>,  // Of the replicas, by name.
  singles: List<Group>,       // Each replica by itself.
  contacts: List<Contact>,    // Newest first.
  merges: List<Merge>,        // One for each contact that joined two groups.
  apart: List<Moment?>,       // When each replica was last joined to the rest.
}

fn History.new(replicas: [(Text, Replica)], memory: Duration, now: Moment) -> History {
  singles = List.filled_by(replicas.size, at => group_of(at, replicas[at].1, memory, now))
  positions = positions_of(replicas)
  contacts = contacts_newest_first(replicas, positions, singles)
  merges = merge_groups(replicas, singles, contacts, memory, now)
  apart = apart_since(replicas.size, merges)
  History { positions, singles, contacts, merges, apart }
}

// Two replicas had the same changes at this time. They're positions in the folder's list.
data Contact { a: Size, b: Size, at: Moment }

// A contact at `met_at` joined two groups. `loser` led the lighter, which has been apart from the
// other since `parted_at`.
data Merge { loser: Size, winner: Size, met_at: Moment, parted_at: Moment }

// Counts of replicas that aren't isolated. Those that are still checking in matter most, so that a
// lone survivor outweighs servers that have died.
data Weight is Ordered { active: Int, online: Int, all: Int, last_exchange: Moment }

const no_weight = Weight { active: 0, online: 0, all: 0, last_exchange: Moment.epoch() }

// Replicas that contacts join.
data Group {
  leader: Size,  // The one member that has won every merge.
  first: Size,   // The member whose name comes first, which settles a tie.
  weight: Weight,
  started_at: Moment?,  // That of the oldest member that isn't isolated.
}

fn Group.is_larger_than(self, other: Group) -> Bool {
  @weight > other.weight or (@weight == other.weight and @first < other.first)
}

// When each replica was last joined to the heaviest group's leader. It's none for that leader.
fn apart_since(count: Size, merges: [Merge]) -> List<Moment?> {
  claim result.size == count
  claim every position, since in result { since == parted_at(merges, position) }

  var since = List.filled_by<Moment?>(count, _ => none)
  for done, Merge { loser, winner, parted_at: at, .. } in reverse merges {
    // A winner can only lose later, so going backward its own time is already known.
    invariant every position in 0..count { since[position] == parted_at(merges[done..], position) }

    since[loser] = min(since[winner] else at, at)
  }

  since
}

// Merges the replicas into one group, and returns the merges in order.
fn merge_groups(
  replicas: [(Text, Replica)],
  take groups: List<Group>,
  contacts: [Contact],
  memory: Duration,
  now: Moment,
) -> List<Merge> {
  proved require groups.size == replicas.size and are_in_merging_order(replicas, contacts)
  proved require every at, group in groups { group == group_of(at, replicas[at].1, memory, now) }
  claim every side: Set<Text> {
    if is_split(replicas, side, now - memory) {
      every a in 0..replicas.size {
        every b in 0..replicas.size {
          if are_rivals(replicas, side, now - memory, a, b) {
            parted_before(result, a, now - memory) or parted_before(result, b, now - memory)
          }
        }
      }
    }
  }

  claim if replicas.any(it => not it.1.is_isolated()) {
    any position, (_, replica) in replicas {
      not replica.is_isolated() and parted_at(result, position) is none
    }
  }

  var sets = graph.UnionFind.new(), merges = List<Merge>()
  spec since = now - memory
  for done, Contact { a, b, at } in contacts {
    invariant has_leaders(sets, groups, merges)
    invariant sums_up(replicas, sets, groups)
    invariant every contact in contacts[..done] {
      sets.smallest_in_set(contact.a) == sets.smallest_in_set(contact.b)
    }

    invariant every side: Set<Text> {
      if is_split(replicas, side, since) {
        has_judged(replicas, side, since, sets, merges)
          and (is_divided(replicas, side, sets) or (done > 0 and contacts[done - 1].at < since))
      }
    }

    prove done == 0 or at <= max(contacts[done - 1].at, Moment.epoch())
    spec (sets_before, groups_before, merges_before) = (sets, groups, merges)
    (first, second) = (chains.root(edit sets, a), chains.root(edit sets, b))
    (low, high) = (min(first, second), max(first, second))
    if not sets.union(a, b) {
      prove is_union(sets_before, sets, a, a)
      continue
    }

    (winner, loser) = if groups[high].is_larger_than(groups[low]) {
      (groups[high], groups[low])
    } else {
      (groups[low], groups[high])
    }

    // Two groups can't have been apart since before one of them began. An older contact was with a
    // copy that has been thrown away since.
    parted = max(at, max(winner.started_at else at, loser.started_at else at))
    merge = Merge { loser: loser.leader, winner: winner.leader, met_at: at, parted_at: parted }
    merges.push(merge)
    groups[low] = winner.joined_by(loser)
    proof merge_keeps_groups(
      replicas,
      sets_before,
      sets,
      groups_before,
      groups,
      merges_before,
      contacts[done],
      winner,
      loser,
      merge,
    )
    prove every side: Set<Text> {
      if is_split(replicas, side, since) {
        has_judged(replicas, side, since, sets, merges)
          and (is_divided(replicas, side, sets) or at < since)
      }
    } by {
      merge_judges(
        replicas,
        side,
        since,
        sets_before,
        sets,
        groups_before,
        merges_before,
        contacts[done],
        merge,
      )
    }
  }

  merges
}

fn group_of(position: Size, replica: Replica, memory: Duration, now: Moment) -> Group {
  if replica.is_isolated() {
    return Group { leader: position, first: position, weight: no_weight, started_at: none }
  }

  weight = Weight {
    active: if replica.presence.is_in_use(memory, now) { 1 } else { 0 },
    online: if replica.presence.is_online(now) { 1 } else { 0 },
    all: 1,
    last_exchange: replica.last_exchange() else Moment.epoch(),
  }

  Group { leader: position, first: position, weight, started_at: replica.start.at }
}

fn Group.joined_by(self, other: Group) -> Group {
  started_at = times.earlier(@started_at, other.started_at)
  Group {
    leader: @leader,
    first: min(@first, other.first),
    weight: @weight.plus(other.weight),
    started_at,
  }
}

fn Weight.plus(self, other: Weight) -> Weight {
  Weight {
    active: @active + other.active,
    online: @online + other.online,
    all: @all + other.all,
    last_exchange: max(@last_exchange, other.last_exchange),
  }
}

// An exchange counts only as far as both sides have reported it, so that a server whose incoming
// changes fail isn't vouched for by a partner whose don't. Rebuilds and renames are contacts too.
fn contacts_newest_first(
  replicas: [(Text, Replica)],
  positions: Map<Str, Size>,
  groups: [Group],
) -> List<Contact> {
  require groups.size == replicas.size
  proved require every name, b in positions { b < replicas.size and replicas[b].0 == name }
  claim are_in_merging_order(replicas, result)

  var contacts = List<Contact>()
  for a, (server, replica) in replicas {
    invariant every contact in contacts { is_real(replicas, contact) }

    for partner, at in replica.exchanges {
      if partner < server
          and positions.get(partner) is some(b)
          and replicas[b].1.exchanges.get(server) is some(confirmed_at) {
        contacts.push(Contact { a, b, at: min(at, confirmed_at) })
      }
    }

    if replica.start.origin is :rebuild(source) and positions.get(source) is some(b) {
      contacts.push(Contact { a, b, at: replica.start.at })
    }

    for name, at in replica.naming.former_names {
      if positions.get(name) is some(b) { contacts.push(Contact { a, b, at }) }
    }
  }

  contacts.sort_by_int(contact => -contact.at.micros())

  // These come last, and merge the groups that have never exchanged. Each is merged into the
  // heaviest, so that lighter ones can't add up against it.
  order = heaviest_group_first(groups, contacts)
  contacts + order.map(b => Contact { a: order[0], b, at: Moment.epoch() })
}

fn positions_of(replicas: [(Text, Replica)]) -> Map<Str, Size> {
  claim every name, b in result { b < replicas.size and replicas[b].0 == name }

  var positions = Map<Str, Size>()
  for position, (server, _) in replicas { positions[server] = position }

  positions
}

// Each replica's position, by the weight of all that the contacts join to it.
fn heaviest_group_first(groups: [Group], contacts: [Contact]) -> List<Size> {
  claim every position in result { position < groups.size }
  claim every position in 0..groups.size { result.has(position) }

  var sets = graph.UnionFind.new()
  for Contact { a, b, .. } in contacts { _ = sets.union(a, b) }

  labels = sets.labels(groups.size)
  var weights = List.filled(groups.size, no_weight)
  for position, label in labels {
    weights[label] = weights[label].plus(groups[position].weight)
  }

  var order: List<Size> = List.filled_by(groups.size, position => position)
  order.sort_with((a, b) => weights[labels[a]] > weights[labels[b]])
  order
}
