// Decides which replicas of a folder have been away for longer than its deletions are remembered.
// Such a replica may have files that the others deleted and have forgotten, and would bring them
// back.
//
// A replica is away while it doesn't check in, and also while no chain of exchanges joins it to the
// rest. Its own last exchange can't tell that: the servers of an office that's cut off go on
// exchanging with each other, and the last holder of a folder has nobody to exchange with. So the
// replicas are merged into groups along their exchanges, newest first. At each merge the lighter
// group has been away since that exchange, and the heavier one goes on as "the rest".
import graph
import ./replica { Replica }

// Returns, for each of a folder's replicas, the last moment at which it may still be a source.
pub fn deadlines(replicas: [(Text, Replica)], memory: Duration, now: Moment) -> List<Moment> {
  claim result.size == replicas.size
  claim every position, deadline in result { deadline <= replicas[position].1.seen_at + memory }

  apart = apart_since(replicas, memory, now)
  List.filled_by(replicas.size, position => {
    (_, replica) = replicas[position]
    var last_present = replica.seen_at
    if apart[position] is some(since) {
      last_present = min(last_present, since)

      // Its own word counts against it even if its partner is unknown, or doesn't confirm it.
      if replica.last_exchange() is some(at) {
        last_present = min(last_present, max(at, replica.started_at))
      }
    }

    last_present + memory
  })
}

// Two replicas had the same changes at this time. They're positions in the folder's list.
data Contact { a: Size, b: Size, at: Moment }

// Counts of holders that aren't isolated. Those that are still checking in matter most, so that a
// lone survivor outweighs servers that have died.
data Weight is Ordered { active: Int, online: Int, all: Int, last_exchange: Moment }

// `leader` is the one member that has been on the heavier side of every merge.
data Group { leader: Size, weight: Weight }

// When each replica was last joined to the heaviest group's leader. It's none for that leader.
fn apart_since(replicas: [(Text, Replica)], memory: Duration, now: Moment) -> List<Moment?> {
  var sets = graph.UnionFind.new(), losses = List<Contact>()
  var groups = List.filled_by(replicas.size, position => {
    Group { leader: position, weight: weight_of(replicas[position].1, memory, now) }
  })

  for Contact { a, b, at } in exchanges_newest_first(replicas) + arrivals(replicas) {
    (first, second) =
      (groups[min(sets.find(a), sets.find(b))], groups[max(sets.find(a), sets.find(b))])
    if not sets.union(a, b) { continue }
    (winner, loser) = if first.weight < second.weight { (second, first) } else { (first, second) }
    losses.push(Contact { a: loser.leader, b: winner.leader, at })
    groups[sets.find(a)] = Group { leader: winner.leader, weight: first.weight.plus(second.weight) }
  }

  var since = List.filled_by<Moment?>(replicas.size, _ => none)
  for _, Contact { a: loser, b: winner, at } in reverse losses {
    since[loser] = min(since[winner] else at, at)
  }

  since
}

fn weight_of(replica: Replica, memory: Duration, now: Moment) -> Weight {
  if replica.is_isolated() or not replica.is_held {
    return Weight { active: 0, online: 0, all: 0, last_exchange: Moment.epoch() }
  }

  Weight {
    active: if now <= replica.seen_at + memory / 2 { 1 } else { 0 },
    online: if replica.is_online(now) { 1 } else { 0 },
    all: 1,
    last_exchange: replica.last_exchange() else Moment.epoch(),
  }
}

fn Weight.plus(self, other: Weight) -> Weight {
  Weight {
    active: @active + other.active,
    online: @online + other.online,
    all: @all + other.all,
    last_exchange: max(@last_exchange, other.last_exchange),
  }
}

// An exchange counts only as far as both sides have reported it, so that a server whose incoming
// changes fail isn't vouched for by a partner whose don't. A rebuild is a contact too.
fn exchanges_newest_first(replicas: [(Text, Replica)]) -> List<Contact> {
  var positions = Map<Str, Size>(), contacts = List<Contact>()
  for position, (server, _) in replicas { positions[server] = position }
  for a, (server, replica) in replicas {
    for partner, at in replica.exchanges {
      if partner < server
          and positions.get(partner) is some(b)
          and replicas[b].1.exchanges.get(server) is some(confirmed_at) {
        contacts.push(Contact { a, b, at: min(at, confirmed_at) })
      }
    }

    if replica.rebuilt_from is some(source) and positions.get(source) is some(b) {
      contacts.push(Contact { a, b, at: replica.started_at })
    }
  }

  contacts.sort_by_int(contact => -contact.at.ms())
  contacts
}

// Groups that have never exchanged have been apart only since the younger one arrived.
fn arrivals(replicas: [(Text, Replica)]) -> List<Contact> {
  oldest = replicas.find_min_by(((_, replica)) => replica.started_at) else return []
  var contacts = List.filled_by(replicas.size, position => {
    Contact { a: oldest, b: position, at: replicas[position].1.started_at }
  })

  contacts.sort_by_int(contact => contact.at.ms())
  contacts
}
