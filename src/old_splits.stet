// Dates a split that began before the service knew the copies on both sides of it.
//
// Merging groups only counts a split from the time that they were known, since a group may seem
// small just because its other servers have yet to check in. Those would show as successes with
// servers outside it. So a group that has no recent ones is whole, and its reports can date the
// split.
part of absence

// When each replica's group left a larger one, by its own reports. The groups are those that the
// contacts from `since` on make now, and the parts that they'll fall into as those grow old.
fn History.left_larger_group_at(self, replicas: [(Text, Replica)], since: Moment) -> List<Moment?> {
  var replay = Replay(@singles), left = List.filled_by<Moment?>(replicas.size, _ => none)
  for merge in @merges {
    if merge.met_at < since { break }

    // Usually it's known to have been apart since this contact, and then there's nothing to find.
    members = replay.members[merge.loser]
    if members.any(member => @apart[member] is some(known) and known > merge.met_at) {
      set_earlier(edit left, members, replay.left_at(merge.loser, replicas, @positions))
    }

    replay.apply(merge)
  }

  for leader, members in replay.members {
    // The group that goes on is left out, or the two ways of judging could isolate everybody.
    if replay.groups[leader].weight.all > 0 and members.all(member => @apart[member] is not none) {
      set_earlier(edit left, members, replay.left_at(leader, replicas, @positions))
    }
  }

  left
}

// The groups after some of a History's merges. `leaders` has each replica's leader, by which the
// other two are looked up. A leader that has lost has no members.
data Replay { leaders: List<Size>, groups: List<Group>, members: List<List<Size>> }

fn Replay.new(singles: [Group]) -> Replay {
  leaders = singles.map(it => it.leader)
  members: List<List<Size>> = leaders.map(leader => [leader])
  Replay { leaders, groups: copy singles, members }
}

fn Replay.apply(edit self, merge: Merge) {
  Merge { loser, winner, .. } = merge
  moved = replace(edit @members[loser], [])
  for member in moved { @leaders[member] = winner }
  @members[winner].append(moved)
  @groups[winner] = @groups[winner].joined_by(@groups[loser])
}

// A group's last success with any other server, if it has had one with a larger group.
fn Replay.left_at(
  self,
  leader: Size,
  replicas: [(Text, Replica)],
  positions: Map<Str, Size>,
) -> Moment? {
  var latest = Moment.epoch(), has_met_larger = false
  for member in @members[leader] {
    (_, replica) = replicas[member]
    for (partner, at) in replica.all_exchanges() {
      other = positions.get(partner)
      if other is some(position) and @leaders[position] == leader { continue }
      latest = max(latest, at)
      if other is some(position)
          and @groups[@leaders[position]].is_larger_than(@groups[leader])
          and not replica.start.is_fresh_after(at)
          and not replicas[position].1.start.is_fresh_after(at) {
        has_met_larger = true
      }
    }
  }

  if has_met_larger { latest } else { none }
}

fn set_earlier(edit left: [Moment?], positions: [Size], at: Moment?) {
  for position in positions { left[position] = times.earlier(left[position], at) }
}
