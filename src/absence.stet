// Decides which replicas of a folder have been away for longer than its deletions are remembered.
// Such a replica may have files that the others deleted and have forgotten, and would bring them
// back.
//
// A replica is away while it doesn't check in, and also while no chain of exchanges joins it to the
// rest. Its own last exchange can't tell that: the servers of an office that's cut off go on
// exchanging with each other, and the last holder of a folder has nobody to exchange with. So the
// replicas are merged into groups along their exchanges, newest first. At each merge the lighter
// group has been away since that exchange, and the heavier one goes on as "the rest".
import graph
import ./replica { Replica }

// Returns, for each of a folder's replicas, the last moment at which it may still be a source.
pub fn deadlines(replicas: [(Text, Replica)], memory: Duration, now: Moment) -> List<Moment> {
  claim result.size == replicas.size
  claim every position, deadline in result { deadline <= replicas[position].1.seen_at + memory }

  apart = apart_since(replicas, memory, now)
  List.filled_by(replicas.size, position => {
    (_, replica) = replicas[position]
    var last_present = replica.seen_at
    if apart[position] is some(since) {
      last_present = min(last_present, since)

      // It arrived with this exchange and has had none since, even if its partner is unknown here.
      if replica.last_exchange() == replica.started_at {
        last_present = min(last_present, replica.started_at)
      }
    }

    last_present + memory
  })
}

// Two replicas had the same changes at this time. They're positions in the folder's list.
data Contact { a: Size, b: Size, at: Moment }

// Counts of replicas that aren't isolated. Those that are still checking in matter most, so that a
// lone survivor outweighs servers that have died.
data Weight is Ordered { active: Int, online: Int, all: Int, last_exchange: Moment }

// `leader` is the one member that has been on the heavier side of every merge, and `started_at` is
// that of the oldest member that isn't isolated.
data Group { leader: Size, weight: Weight, started_at: Moment? }

// When each replica was last joined to the heaviest group's leader. It's none for that leader.
fn apart_since(replicas: [(Text, Replica)], memory: Duration, now: Moment) -> List<Moment?> {
  var sets = graph.UnionFind.new(), losses = List<Contact>()
  var groups = List.filled_by(replicas.size, at => group_of(at, replicas[at].1, memory, now))

  // These come last, and merge the groups that have never exchanged.
  strangers = List.filled_by(replicas.size, b => Contact { a: 0, b, at: Moment.epoch() })
  for Contact { a, b, at } in exchanges_newest_first(replicas) + strangers {
    (low, high) = (min(sets.find(a), sets.find(b)), max(sets.find(a), sets.find(b)))
    if not sets.union(a, b) { continue }
    (winner, loser) = if groups[low].weight < groups[high].weight {
      (groups[high], groups[low])
    } else {
      (groups[low], groups[high])
    }

    // Two groups can't have been apart since before one of them began. An older contact was with a
    // copy that has been thrown away since.
    parted_at = max(at, max(winner.started_at else at, loser.started_at else at))
    losses.push(Contact { a: loser.leader, b: winner.leader, at: parted_at })
    groups[sets.find(a)] = winner.joined_by(loser)
  }

  var since = List.filled_by<Moment?>(replicas.size, _ => none)
  for _, Contact { a: loser, b: winner, at } in reverse losses {
    since[loser] = min(since[winner] else at, at)
  }

  since
}

fn group_of(position: Size, replica: Replica, memory: Duration, now: Moment) -> Group {
  if replica.is_isolated() {
    weight = Weight { active: 0, online: 0, all: 0, last_exchange: Moment.epoch() }
    return Group { leader: position, weight, started_at: none }
  }

  weight = Weight {
    active: if replica.is_held and now <= replica.seen_at + memory / 2 { 1 } else { 0 },
    online: if replica.is_online(now) { 1 } else { 0 },
    all: 1,
    last_exchange: replica.last_exchange() else Moment.epoch(),
  }

  Group { leader: position, weight, started_at: replica.started_at }
}

fn Group.joined_by(self, other: Group) -> Group {
  started_at = if @started_at is some(at) {
    min(at, other.started_at else at)
  } else {
    other.started_at
  }

  Group { leader: @leader, weight: @weight.plus(other.weight), started_at }
}

fn Weight.plus(self, other: Weight) -> Weight {
  Weight {
    active: @active + other.active,
    online: @online + other.online,
    all: @all + other.all,
    last_exchange: max(@last_exchange, other.last_exchange),
  }
}

// An exchange counts only as far as both sides have reported it, so that a server whose incoming
// changes fail isn't vouched for by a partner whose don't. A rebuild is a contact too.
fn exchanges_newest_first(replicas: [(Text, Replica)]) -> List<Contact> {
  var positions = Map<Str, Size>(), contacts = List<Contact>()
  for position, (server, _) in replicas { positions[server] = position }
  for a, (server, replica) in replicas {
    for partner, at in replica.exchanges {
      if partner < server
          and positions.get(partner) is some(b)
          and replicas[b].1.exchanges.get(server) is some(confirmed_at) {
        contacts.push(Contact { a, b, at: min(at, confirmed_at) })
      }
    }

    if replica.rebuilt_from is some(source) and positions.get(source) is some(b) {
      contacts.push(Contact { a, b, at: replica.started_at })
    }
  }

  contacts.sort_by_int(contact => -contact.at.ms())
  contacts
}
