// How long a change can take to reach every server of a tree.
//
// Partners exchange at some point in each quarter of an hour that their route is open. So a change
// that a server has when a quarter begins is with its partner by the end of the next open one.
import ./hours { Hours }

const quarter = 15m
const quarters_per_week = hours.per_week * 4

// Servers are numbered from 0.
pub data Hop { a: Size, b: Size, hours: Hours } where not hours.is_empty()

// Of a server and those below it in the tree. Each list has a number of quarters, for each quarter
// of the week.
data Branch {
  inward: List<u32>,   // The longest that a change from below has taken, if it gets here just then.
  outward: List<u32>,  // The longest that a change that's here just then takes to get to all below.
} where inward.size == quarters_per_week and outward.size == quarters_per_week

fn leaf() -> Branch {
  Branch { inward: List.filled(quarters_per_week, 0), outward: List.filled(quarters_per_week, 0) }
}

// The longest wait between two servers that the hops join, whenever in the week the change is made.
// `hops` may be several trees, but can't have a cycle.
pub fn worst_case(server_count: Size, hops: [Hop]) -> Duration {
  if hops.is_empty() { return 0s }

  // Every check-in runs this, so a server only has a branch while those below it are being added.
  var branches = Map<Size, Branch>(), worst: u32 = 0
  for _, Hop { a: parent, b: child, hours } in reverse from_the_roots(server_count, hops) {
    across = (branches.swap_remove(child) else leaf()).across(hours)
    worst = max(worst, branches.get_or_insert_by(parent, leaf).add(across))
  }

  // The change may be made just after an exchange, early in the quarter before.
  quarter * (worst + 1)
}

// Turns each hop to lead away from its tree's root, and puts it after the one that leads to it.
fn from_the_roots(server_count: Size, hops: [Hop]) -> List<Hop> {
  var exits = List.filled(server_count, List<Hop>())
  for hop in hops {
    exits[hop.a].push(hop)
    exits[hop.b].push(Hop { a: hop.b, b: hop.a, hours: hop.hours })
  }

  // A server's exits are taken when it's reached, so one that still has any is in a new tree.
  var ordered = List<Hop>()
  for root in 0..server_count {
    var waiting = replace(edit exits[root], [])
    while waiting.pop() is some(hop) {
      ordered.push(hop)
      for next in replace(edit exits[hop.b], []) {
        if next.b != hop.a { waiting.push(next) }
      }
    }
  }

  ordered
}

// Returns the longest that a change takes from either branch to all of the other.
simd fn Branch.add(edit self, other: Branch) -> u32 {
  var worst: u32 = 0
  for at in 0..quarters_per_week {
    worst = max(worst, max(@inward[at] + other.outward[at], other.inward[at] + @outward[at]))
    @inward[at] = max(@inward[at], other.inward[at])
    @outward[at] = max(@outward[at], other.outward[at])
  }

  worst
}

// This branch, as it's seen from the other end of a hop.
simd fn Branch.across(self, hours: Hours) -> Branch {
  // While the hop is open, it takes a quarter.
  var seen = leaf()
  last = quarters_per_week - 1
  (seen.inward[0], seen.outward[last]) = (@inward[last] + 1, @outward[0] + 1)
  for at in 0..last {
    seen.inward[at + 1] = @inward[at] + 1
    seen.outward[at] = @outward[at + 1] + 1
  }

  // While it's closed, changes wait for its next exchange. They're left in `inward` at the earlier
  // time too, which does no harm, since arriving early never makes a change later.
  hours.each_closure((from, to) => {
    arrival = (to * 4 + 1) % quarters_per_week
    var longest = seen.inward[arrival]
    onward = @outward[arrival]
    for at in from * 4..min(to * 4, quarters_per_week) {
      wait = u32(to * 4 + 1 - at)
      longest = max(longest, @inward[at] + wait)
      seen.outward[at] = wait + onward
    }

    seen.inward[arrival] = longest
  })

  seen
}
