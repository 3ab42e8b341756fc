// Dates a split that began before the service knew the copies on both sides of it.
//
// Merging groups only counts a split from the time that they were known, since a side may seem
// small just because its other servers have yet to check in. Those would show as successes with
// servers outside it. So a side that has no recent ones is whole, and its reports can date the
// split.
part of absence

// Replicas that contacts join. `first` is the one whose name settles a tie.
data Side { members: List<Size> = [], weight: Weight = no_weight, first: Size = 0 }

fn Side.is_larger_than(self, other: Side) -> Bool {
  @weight > other.weight or (@weight == other.weight and @first < other.first)
}

// `numbers` has each replica's place in `all`, where a side that has been merged is left empty.
data Sides { all: List<Side>, numbers: List<Size> }

fn Sides.new(groups: [Group]) -> Sides {
  Sides {
    all: groups.map(it => Side { members: [it.leader], weight: it.weight, first: it.leader }),
    numbers: groups.map(it => it.leader),
  }
}

fn Sides.merge(edit self, smaller: Size, larger: Size) {
  Side { members, weight, first } = replace(edit @all[smaller], Side {})
  for member in members { @numbers[member] = larger }
  edit side = @all[larger]
  side.members.append(members)
  side.weight = side.weight.plus(weight)
  side.first = min(side.first, first)
}

// A side's last success with any other server, if it has had one with a larger side.
fn Sides.left_at(
  self,
  number: Size,
  replicas: [(Text, Replica)],
  positions: Map<Str, Size>,
) -> Moment? {
  var latest = Moment.epoch(), has_met_larger = false
  for member in @all[number].members {
    (_, replica) = replicas[member]
    for (partner, at) in replica.all_exchanges() {
      other = positions.get(partner)
      if other is some(position) and @numbers[position] == number { continue }
      latest = max(latest, at)
      if other is some(position)
          and @all[@numbers[position]].is_larger_than(@all[number])
          and not replica.start.is_fresh_after(at)
          and not replicas[position].1.start.is_fresh_after(at) {
        has_met_larger = true
      }
    }
  }

  if has_met_larger { latest } else { none }
}

// When each replica's side left a larger one, by its own reports. The sides are those that the
// contacts from `since` on make now, and the parts that they'll fall into as those grow old.
fn left_larger_side_at(
  replicas: [(Text, Replica)],
  groups: [Group],
  contacts: [Contact],
  apart: [Moment?],
  since: Moment,
) -> List<Moment?> {
  positions = positions_of(replicas)
  var sides = Sides(groups), left = List.filled_by<Moment?>(replicas.size, _ => none)
  for Contact { a, b, at } in contacts {
    if at < since { break }
    (first, second) = (sides.numbers[a], sides.numbers[b])
    if first == second { continue }
    is_first_larger = sides.all[first].is_larger_than(sides.all[second])
    (smaller, larger) = if is_first_larger { (second, first) } else { (first, second) }

    // Usually it's known to have been apart since this contact, and then there's nothing to find.
    members = sides.all[smaller].members
    if members.any(member => apart[member] is some(known) and known > at) {
      set_earlier(edit left, members, sides.left_at(smaller, replicas, positions))
    }

    sides.merge(smaller, larger)
  }

  for number, Side { members, weight, .. } in sides.all {
    // The side that goes on is left out, or the two ways of judging could isolate everybody.
    if weight.all > 0 and members.all(member => apart[member] is not none) {
      set_earlier(edit left, members, sides.left_at(number, replicas, positions))
    }
  }

  left
}

fn set_earlier(edit left: [Moment?], positions: [Size], at: Moment?) {
  for position in positions { left[position] = times.earlier(left[position], at) }
}
