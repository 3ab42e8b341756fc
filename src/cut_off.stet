// Finds the offices that aren't joined to the largest group, or whose servers can't exchange.
import graph

pub type Reason = no_route | failing_links | no_healthy_holder | failing_servers

// An office that should be joined. A group's size is the total of its members' weights.
pub data Member { office: Size, weight: Size, is_stuck: Bool = false }

// A route that's planned between two offices. However the links are weighed, it only has a failing
// one if there's no other way, or to pass a stuck office.
pub data Join { a: Size, b: Size, is_failing: Bool }

pub data CutOff { office: Size, reason: Reason }

// Of groups that are equally large, the one with the first member counts as the largest.
pub fn find(members: [Member], joins: [Join]) -> List<CutOff> {
  var planned = graph.UnionFind.new(), working = graph.UnionFind.new()
  for Join { a, b, is_failing } in joins {
    _ = planned.union(a, b)
    if not is_failing { _ = working.union(a, b) }
  }

  var sizes = Map<Size, Int>()
  for member in members {
    sizes.get_or_insert(working.find(member.office), 0) += member.weight
  }

  largest = sizes.entry_list().min_by(group => -group.value)?.key else return []

  var found = List<CutOff>()
  for Member { office, weight, is_stuck } in members {
    if weight == 0 {
      found.push(CutOff { office, reason: :no_healthy_holder })
    } else if planned.find(office) != planned.find(largest) {
      found.push(CutOff { office, reason: :no_route })
    } else if working.find(office) != largest {
      found.push(CutOff { office, reason: :failing_links })
    } else if is_stuck {
      found.push(CutOff { office, reason: :failing_servers })
    }
  }

  found
}

expect find([], []).is_empty()

expect find([Member { office: 3, weight: 1 }, Member { office: 5, weight: 1 }], [])
  == [CutOff { office: 5, reason: :no_route }]
