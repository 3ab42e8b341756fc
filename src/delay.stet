// How long a change can take to reach every server of a tree.
//
// Partners exchange at some point in each quarter of an hour that their route is open. So a change
// that a server has when a quarter begins is with its partner by the end of the next open one.
import ./hours { Hours }

const quarter = 15m
const quarters_per_week = hours.per_week * 4

// Servers are numbered from 0.
pub data Hop { a: Size, b: Size, hours: Hours } where not hours.is_empty()

// Of a server and those below it in the tree. Each list has a number of quarters, for each quarter
// of the week.
data Branch {
  inward: List<Int>,   // The longest that a change from below has taken, if it gets here just then.
  outward: List<Int>,  // The longest that a change that's here just then takes to get to all below.
}

// The longest wait between two servers that the hops join, whenever in the week the change is made.
// `hops` may be several trees, but can't have a cycle.
pub fn worst_case(server_count: Size, hops: [Hop]) -> Duration {
  if hops.is_empty() { return 0s }
  zeros = List.filled(quarters_per_week, 0)
  var branches = List.filled(server_count, Branch { inward: zeros, outward: zeros }), worst = 0
  for _, Hop { a: parent, b: child, hours } in reverse from_the_roots(server_count, hops) {
    across = branches[child].across(hours)
    edit branch = branches[parent]
    for at in 0..quarters_per_week {
      worst = max(worst, branch.inward[at] + across.outward[at])
      worst = max(worst, across.inward[at] + branch.outward[at])
      branch.inward[at] = max(branch.inward[at], across.inward[at])
      branch.outward[at] = max(branch.outward[at], across.outward[at])
    }
  }

  // The change may be made just after an exchange, early in the quarter before.
  quarter * (worst + 1)
}

// Turns each hop to lead away from its tree's root, and puts it after the one that leads to it.
fn from_the_roots(server_count: Size, hops: [Hop]) -> List<Hop> {
  var exits = List.filled(server_count, List<Hop>())
  for hop in hops {
    exits[hop.a].push(hop)
    exits[hop.b].push(Hop { a: hop.b, b: hop.a, hours: hop.hours })
  }

  // A server's exits are taken when it's reached, so one that still has any is in a new tree.
  var ordered = List<Hop>()
  for root in 0..server_count {
    var waiting = replace(edit exits[root], [])
    while waiting.pop() is some(hop) {
      ordered.push(hop)
      for next in replace(edit exits[hop.b], []) {
        if next.b != hop.a { waiting.push(next) }
      }
    }
  }

  ordered
}

// This branch, as it's seen from the other end of a hop.
fn Branch.across(self, hours: Hours) -> Branch {
  var inward = List.filled(quarters_per_week, 0), outward = List.filled(quarters_per_week, 0)
  for at, wait in waits(hours) {
    arrival = (at + wait) % quarters_per_week
    inward[arrival] = max(inward[arrival], @inward[at] + wait)
    outward[at] = wait + @outward[arrival]
  }

  Branch { inward, outward }
}

// The number of quarters from the start of each one to the end of the next that's open.
fn waits(hours: Hours) -> List<Int> {
  var waits = List.filled(quarters_per_week, 0), wait = 0

  // The second pass corrects the end of the week, which waits for the start of the next.
  for _ in 0..2 {
    for at in reverse 0..quarters_per_week {
      wait = if hours.has(at / 4) { 1 } else { wait + 1 }
      waits[at] = wait
    }
  }

  waits
}
