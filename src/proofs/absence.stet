// Why merging groups along their exchanges finds every split.
part of absence

// It's a meeting that was reported, or stands for one that never happened.
spec fn is_real(replicas: [(Text, Replica)], contact: Contact) -> Bool {
  Contact { a, b, at } = contact
  a < replicas.size
    and b < replicas.size
    and (at == Moment.epoch()
      or have_met(replicas[a].0, replicas[a].1, replicas[b].0, replicas[b].1, at))
}

// They're real and newest first, and end by joining every replica to one.
spec fn are_in_merging_order(replicas: [(Text, Replica)], contacts: [Contact]) -> Bool {
  (every contact in contacts { is_real(replicas, contact) })
    and (every i in 1..contacts.size { contacts[i].at <= max(contacts[i - 1].at, Moment.epoch()) })
    and every b in 0..replicas.size {
      any contact in contacts { contact.a == contacts.last()?.a and contact.b == b }
    }
}

// Follows a replica from each leader that loses to the one that it loses to.
spec fn leader_of(losses: [Contact], position: Int) -> Int {
  first = losses.first() else return position
  leader_of(losses[1..], if first.a == position { first.b } else { position })
}

// The earliest parting on that way.
spec fn parted_at(losses: [Contact], position: Int) -> Moment? {
  first = losses.first() else return none
  if first.a != position { return parted_at(losses[1..], position) }
  min(parted_at(losses[1..], first.b) else first.at, first.at)
}

spec fn parted_before(losses: [Contact], position: Int, time: Moment) -> Bool {
  parted_at(losses, position) is some(at) and at < time
}

spec fn follows(losses: [Contact], loss: Contact, position: Int) -> Bool {
  if leader_of(losses, position) == loss.a {
    leader_of(losses + [loss], position) == loss.b
      and parted_at(losses + [loss], position)
        == min(parted_at(losses, position) else loss.at, loss.at)
  } else {
    leader_of(losses + [loss], position) == leader_of(losses, position)
      and parted_at(losses + [loss], position) == parted_at(losses, position)
  }
}

proof fn one_more_loss(losses: [Contact], loss: Contact, position: Int) {
  claim follows(losses, loss, position)

  if losses.first() is some(first) {
    one_more_loss(losses[1..], loss, if first.a == position { first.b } else { position })
  }
}

// Each replica is led by a member of its group that has never lost.
spec fn has_leaders(sets: graph.UnionFind, groups: [Group], losses: [Contact]) -> Bool {
  opaque
  every x in 0..groups.size {
    root = sets.smallest_in_set(x)
    0 <= root < groups.size
      and groups[root].leader < groups.size
      and leader_of(losses, x) == groups[root].leader
      and sets.smallest_in_set(groups[root].leader) == root
      and parted_at(losses, groups[root].leader) is none
  }
}

// A group with a source began no later than it, and is led by a source. Any other weighs nothing.
spec fn sums_up(replicas: [(Text, Replica)], sets: graph.UnionFind, groups: [Group]) -> Bool {
  opaque
  every x, (_, replica) in replicas {
    groups.get(sets.smallest_in_set(x)) is some(group) and accounts_for(replicas, group, replica)
  }
}

spec fn accounts_for(replicas: [(Text, Replica)], group: Group, member: Replica) -> Bool {
  (_, leader) = replicas.get(group.leader) else return false
  Weight { active, online, all, .. } = group.weight
  0 <= active <= all
    and 0 <= online <= all
    and (all > 0) == (leader.isolated_at is none)
    and (member.isolated_at is not none
      or (all > 0 and group.started_at is some(at) and at <= member.start.at))
}

// No group has members on both sides.
spec fn is_divided(replicas: [(Text, Replica)], side: Set<Text>, sets: graph.UnionFind) -> Bool {
  opaque
  every a in 0..replicas.size {
    every b in 0..replicas.size {
      if sets.smallest_in_set(a) == sets.smallest_in_set(b) {
        side.has(replicas[a].0) == side.has(replicas[b].0)
      }
    }
  }
}

// Of two rivals in one group, one has been apart for too long.
spec fn has_judged(
  replicas: [(Text, Replica)],
  side: Set<Text>,
  since: Moment,
  sets: graph.UnionFind,
  losses: [Contact],
) -> Bool {
  opaque
  every a in 0..replicas.size {
    every b in 0..replicas.size {
      if are_rivals(replicas, side, since, a, b)
          and sets.smallest_in_set(a) == sets.smallest_in_set(b) {
        parted_before(losses, a, since) or parted_before(losses, b, since)
      }
    }
  }
}

// A merge either stays on one side, or is by an old contact and so counts against the loser's
// members.
proof fn merge_judges(
  replicas: [(Text, Replica)],
  side: Set<Text>,
  since: Moment,
  sets: graph.UnionFind,
  merged: graph.UnionFind,
  groups: [Group],
  losses: [Contact],
  contact: Contact,
  loss: Contact,
) {
  require groups.size == replicas.size, is_real(replicas, contact), is_split(replicas, side, since)
  require has_leaders(sets, groups, losses), sums_up(replicas, sets, groups)
  require has_judged(replicas, side, since, sets, losses)
  require is_divided(replicas, side, sets) or contact.at < since
  require is_merge(sets, merged, contact.a, contact.b)
  require is_loss(
    groups[sets.smallest_in_set(contact.a)],
    groups[sets.smallest_in_set(contact.b)],
    contact.at,
    loss,
  )
  claim has_judged(replicas, side, since, merged, losses + [loss])
  claim is_divided(replicas, side, merged) or contact.at < since

  if contact.at >= since { return }

  prove every a in 0..replicas.size {
    every b in 0..replicas.size {
      if are_rivals(replicas, side, since, a, b)
          and merged.smallest_in_set(a) == merged.smallest_in_set(b) {
        parted_before(losses + [loss], a, since) or parted_before(losses + [loss], b, since)
      }
    }
  } by {
    one_more_loss(losses, loss, a)
    one_more_loss(losses, loss, b)
  }
}

spec fn is_merge(sets: graph.UnionFind, merged: graph.UnionFind, a: Int, b: Int) -> Bool {
  (first, second) = (sets.smallest_in_set(a), sets.smallest_in_set(b))
  every x: Size {
    root = sets.smallest_in_set(x)
    merged.smallest_in_set(x)
      == if root == first or root == second { min(first, second) } else { root }
  }
}

spec fn is_loss(first: Group, second: Group, at: Moment, loss: Contact) -> Bool {
  (loss.a == first.leader or loss.a == second.leader)
    and loss.at == max(at, max(first.started_at else at, second.started_at else at))
}

proof fn merge_keeps_groups(
  replicas: [(Text, Replica)],
  sets: graph.UnionFind,
  merged: graph.UnionFind,
  groups: [Group],
  after: [Group],
  losses: [Contact],
  contact: Contact,
  winner: Group,
  loser: Group,
  loss: Contact,
) {
  require groups.size == replicas.size, contact.a < groups.size, contact.b < groups.size
  require has_leaders(sets, groups, losses), sums_up(replicas, sets, groups)
  require is_merge(sets, merged, contact.a, contact.b)

  spec (first, second) = (sets.smallest_in_set(contact.a), sets.smallest_in_set(contact.b))

  require first != second
  require (winner == groups[first] and loser == groups[second])
    or (winner == groups[second] and loser == groups[first])
  require not (winner.weight < loser.weight), loss.a == loser.leader, loss.b == winner.leader
  require after == groups.with_item_at(min(first, second), winner.joined_by(loser))

  claim has_leaders(merged, after, losses + [loss]) and sums_up(replicas, merged, after)

  prove every x in 0..groups.size { follows(losses, loss, x) } by { one_more_loss(losses, loss, x) }
}
