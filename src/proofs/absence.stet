// Why merging groups along their exchanges finds every split.
part of absence

// It's a meeting that was reported, or stands for one that never happened.
spec fn is_real(replicas: [(Text, Replica)], contact: Contact) -> Bool {
  Contact { a, b, at } = contact
  a < replicas.size
    and b < replicas.size
    and (at == Moment.epoch()
      or have_met(replicas[a].0, replicas[a].1, replicas[b].0, replicas[b].1, at))
}

// They're real and newest first, and end by joining every replica to one.
spec fn are_in_merging_order(replicas: [(Text, Replica)], contacts: [Contact]) -> Bool {
  (every contact in contacts { is_real(replicas, contact) })
    and (every i in 1..contacts.size { contacts[i].at <= max(contacts[i - 1].at, Moment.epoch()) })
    and every b in 0..replicas.size {
      any contact in contacts { contact.a == contacts.last()?.a and contact.b == b }
    }
}

// Follows a replica from each leader that loses to the one that it loses to.
spec fn leader_of(merges: [Merge], position: Int) -> Int {
  first = merges.first() else return position
  leader_of(merges[1..], if first.loser == position { first.winner } else { position })
}

// The earliest parting on that way.
spec fn parted_at(merges: [Merge], position: Int) -> Moment? {
  first = merges.first() else return none
  if first.loser != position { return parted_at(merges[1..], position) }
  min(parted_at(merges[1..], first.winner) else first.parted_at, first.parted_at)
}

spec fn parted_before(merges: [Merge], position: Int, time: Moment) -> Bool {
  parted_at(merges, position) is some(at) and at < time
}

spec fn follows(merges: [Merge], merge: Merge, position: Int) -> Bool {
  if leader_of(merges, position) == merge.loser {
    leader_of(merges + [merge], position) == merge.winner
      and parted_at(merges + [merge], position)
        == min(parted_at(merges, position) else merge.parted_at, merge.parted_at)
  } else {
    leader_of(merges + [merge], position) == leader_of(merges, position)
      and parted_at(merges + [merge], position) == parted_at(merges, position)
  }
}

proof fn one_more_merge(merges: [Merge], merge: Merge, position: Int) {
  claim follows(merges, merge, position)

  if merges.first() is some(first) {
    one_more_merge(
      merges[1..],
      merge,
      if first.loser == position { first.winner } else { position },
    )
  }
}

// Each replica is led by a member of its group that has never lost.
spec fn has_leaders(sets: graph.UnionFind, groups: [Group], merges: [Merge]) -> Bool {
  opaque
  every x in 0..groups.size {
    root = sets.smallest_in_set(x)
    0 <= root < groups.size
      and groups[root].leader < groups.size
      and leader_of(merges, x) == groups[root].leader
      and sets.smallest_in_set(groups[root].leader) == root
      and parted_at(merges, groups[root].leader) is none
  }
}

// A group with a source began no later than it, and is led by a source. Any other weighs nothing.
spec fn sums_up(replicas: [(Text, Replica)], sets: graph.UnionFind, groups: [Group]) -> Bool {
  opaque
  every x, (_, replica) in replicas {
    groups.get(sets.smallest_in_set(x)) is some(group) and accounts_for(replicas, group, replica)
  }
}

spec fn accounts_for(replicas: [(Text, Replica)], group: Group, member: Replica) -> Bool {
  (_, leader) = replicas.get(group.leader) else return false
  Weight { active, online, all, .. } = group.weight
  0 <= active <= all
    and 0 <= online <= all
    and (all > 0) == (leader.isolated_at is none)
    and (member.isolated_at is not none
      or (all > 0 and group.started_at is some(at) and at <= member.start.at))
}

// No group has members on both sides.
spec fn is_divided(replicas: [(Text, Replica)], side: Set<Text>, sets: graph.UnionFind) -> Bool {
  opaque
  every a in 0..replicas.size {
    every b in 0..replicas.size {
      if sets.smallest_in_set(a) == sets.smallest_in_set(b) {
        side.has(replicas[a].0) == side.has(replicas[b].0)
      }
    }
  }
}

// Of two rivals in one group, one has been apart for too long.
spec fn has_judged(
  replicas: [(Text, Replica)],
  side: Set<Text>,
  since: Moment,
  sets: graph.UnionFind,
  merges: [Merge],
) -> Bool {
  opaque
  every a in 0..replicas.size {
    every b in 0..replicas.size {
      if are_rivals(replicas, side, since, a, b)
          and sets.smallest_in_set(a) == sets.smallest_in_set(b) {
        parted_before(merges, a, since) or parted_before(merges, b, since)
      }
    }
  }
}

// A merge either stays on one side, or is by an old contact and so counts against the loser's
// members.
proof fn merge_judges(
  replicas: [(Text, Replica)],
  side: Set<Text>,
  since: Moment,
  sets: graph.UnionFind,
  merged: graph.UnionFind,
  groups: [Group],
  merges: [Merge],
  contact: Contact,
  merge: Merge,
) {
  require groups.size == replicas.size, is_real(replicas, contact), is_split(replicas, side, since)
  require has_leaders(sets, groups, merges), sums_up(replicas, sets, groups)
  require has_judged(replicas, side, since, sets, merges)
  require is_divided(replicas, side, sets) or contact.at < since
  require is_union(sets, merged, contact.a, contact.b)
  require is_merge_of(
    groups[sets.smallest_in_set(contact.a)],
    groups[sets.smallest_in_set(contact.b)],
    contact.at,
    merge,
  )
  claim has_judged(replicas, side, since, merged, merges + [merge])
  claim is_divided(replicas, side, merged) or contact.at < since

  if contact.at >= since { return }

  prove every a in 0..replicas.size {
    every b in 0..replicas.size {
      if are_rivals(replicas, side, since, a, b)
          and merged.smallest_in_set(a) == merged.smallest_in_set(b) {
        parted_before(merges + [merge], a, since) or parted_before(merges + [merge], b, since)
      }
    }
  } by {
    one_more_merge(merges, merge, a)
    one_more_merge(merges, merge, b)
  }
}

spec fn is_union(sets: graph.UnionFind, merged: graph.UnionFind, a: Int, b: Int) -> Bool {
  (first, second) = (sets.smallest_in_set(a), sets.smallest_in_set(b))
  every x: Size {
    root = sets.smallest_in_set(x)
    merged.smallest_in_set(x)
      == if root == first or root == second { min(first, second) } else { root }
  }
}

spec fn is_merge_of(first: Group, second: Group, at: Moment, merge: Merge) -> Bool {
  (merge.loser == first.leader or merge.loser == second.leader)
    and merge.parted_at == max(at, max(first.started_at else at, second.started_at else at))
}

proof fn merge_keeps_groups(
  replicas: [(Text, Replica)],
  sets: graph.UnionFind,
  merged: graph.UnionFind,
  groups: [Group],
  after: [Group],
  merges: [Merge],
  contact: Contact,
  winner: Group,
  loser: Group,
  merge: Merge,
) {
  require groups.size == replicas.size, contact.a < groups.size, contact.b < groups.size
  require has_leaders(sets, groups, merges), sums_up(replicas, sets, groups)
  require is_union(sets, merged, contact.a, contact.b)

  spec (first, second) = (sets.smallest_in_set(contact.a), sets.smallest_in_set(contact.b))

  require first != second
  require (winner == groups[first] and loser == groups[second])
    or (winner == groups[second] and loser == groups[first])
  require not (winner.weight < loser.weight),
    merge.loser == loser.leader,
    merge.winner == winner.leader
  require after == groups.with_item_at(min(first, second), winner.joined_by(loser))

  claim has_leaders(merged, after, merges + [merge]) and sums_up(replicas, merged, after)

  prove every x in 0..groups.size { follows(merges, merge, x) } by {
    one_more_merge(merges, merge, x)
  }
}
