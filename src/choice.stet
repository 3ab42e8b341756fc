// Chooses which of three plans a folder uses, by its target. They differ only in how much a link's
// wait counts against it.
import ./plan { Holder, Plan }
import ./topology { Topology }

// In the order that they're tried.
pub type Routing = cheapest | balanced | quickest

// A link that's always open still takes this long, and any other takes its wait as well.
const least_delay = 30m

// A link whose wait is no longer than this is weighed by its cost alone.
pub fn Routing.tolerated_wait(self, target: Duration) -> Duration {
  match self {
    :cheapest => forever
    :balanced => target - least_delay
    :quickest => 0s
  }
}

pub data Choice {
  target: Duration,
  routing: Routing,
  plan: Plan,
  delay: Duration,
  cheapest_cost: Int,
}

data Candidate { routing: Routing, plan: Plan, delay: Duration }

// The first plan whose delay is within the target, or else the last with the shortest delay.
pub fn choose(topology: Topology, holders: [Holder], target: Duration) -> Choice {
  var best = candidate(topology, holders, target, :cheapest)
  cheapest_cost = topology.cost_of_tree(best.plan)
  for routing in [Routing.balanced, :quickest] {
    if best.delay <= target { break }
    next = candidate(topology, holders, target, routing)
    if next.delay <= best.delay { best = next }
  }

  Candidate { routing, plan, delay } = take best
  Choice { target, routing, plan, delay, cheapest_cost }
}

fn candidate(
  topology: Topology,
  holders: [Holder],
  target: Duration,
  routing: Routing,
) -> Candidate {
  weights = topology.weights(routing.tolerated_wait(target))
  made = plan.make(topology.network, weights, copy holders, links => topology.has_failing(links))
  delay = made.delay()
  Candidate { routing, plan: made, delay }
}
