// Chooses which of three plans a folder uses, by its target. They differ only in how much a link's
// wait counts against it.
import ./plan { Holder, Plan }
import ./topology { Topology }

// In the order that they're tried.
pub type Routing = cheapest | balanced | quickest

// A link that's always open still takes this long, and any other takes its wait as well.
const least_delay = 30m

// A link whose wait is no longer than this is weighed by its cost alone.
pub fn Routing.tolerated_wait(self, target: Duration) -> Duration {
  match self {
    :cheapest => forever
    :balanced => target - least_delay
    :quickest => 0s
  }
}

pub data Choice {
  target: Duration,
  routing: Routing,
  plan: Plan,
  delay: Duration,
  cheapest_cost: Int,
  is_swayed: Bool,  // One of the plans that were compared has a link that's on trial.
}

data Candidate { routing: Routing, plan: Plan, delay: Duration }

// A link that's on trial can sway the choice without being tried. The folder would then swap plans
// for good as the link's failed route opens and closes, and each plan might be closed whenever it's
// in use. So it keeps to the plan that it has while the link is failing (rule 1).
pub fn choose(topology: Topology, holders: [Holder], target: Duration) -> Choice {
  claim result.target == target and result.delay == result.plan.delay()

  // Whatever the target, healthy holders are connected.
  claim result.plan.holders == holders
  claim every a in holders {
    every b in holders {
      if a.is_healthy() and b.is_healthy() and topology.network.allows(a.office, b.office) {
        result.plan.connects(a.server, b.server)
      }
    }
  }

  claim every it in result.plan.connections { plan.is_usable(topology.network, holders, it) }

  // It's `by_target`'s choice, and only weighs the links differently while one is on trial.
  claim if by_target(topology, holders, target, false) returns plain {
    identical(result, plain)
      or (topology.has_trials() and identical(result, by_target(topology, holders, target, true)))
  }

  chosen = by_target(topology, holders, target, avoids_trials: false)
  if not chosen.is_swayed or topology.holds_a_trial(chosen.plan) { return chosen }

  steady = by_target(topology, holders, target, avoids_trials: true)
  if routes_of(steady.plan) == routes_of(chosen.plan) { chosen } else { steady }
}

fn routes_of(made: Plan) -> Set<List<Size>> {
  Set.of(made.connections.map(it => it.links.sorted()))
}

// The first plan whose delay is within the target, or else the last with the shortest delay.
fn by_target(
  topology: Topology,
  holders: [Holder],
  target: Duration,
  avoids_trials: Bool,
) -> Choice {
  // It's the plan that it's named for. That's within the target if any is, and else the shortest.
  claim every routing: Routing {
    if candidate(topology, holders, target, avoids_trials, routing) returns other {
      result.delay <= max(target, other.delay)
        and (routing != result.routing or identical(result.plan, other.plan))
    }
  }

  // A target never lengthens the delay, and costs nothing if the cheapest plan meets it.
  claim if candidate(topology, holders, target, avoids_trials, :cheapest) returns cheapest {
    result.delay <= cheapest.delay and (cheapest.delay > target or result.routing is :cheapest)
  }

  var best = candidate(topology, holders, target, avoids_trials, :cheapest)
  var is_swayed = topology.has_link_on_trial(best.plan)
  cheapest_cost = topology.cost_of_tree(best.plan)
  for routing in [Routing.balanced, :quickest] {
    if best.delay <= target { break }
    next = candidate(topology, holders, target, avoids_trials, routing)
    is_swayed = is_swayed or topology.has_link_on_trial(next.plan)
    if next.delay <= best.delay { best = next }
  }

  Candidate { routing, plan, delay } = take best
  Choice { target, routing, plan, delay, cheapest_cost, is_swayed }
}

fn candidate(
  topology: Topology,
  holders: [Holder],
  target: Duration,
  avoids_trials: Bool,
  routing: Routing,
) -> Candidate {
  weights = topology.weights(routing.tolerated_wait(target), avoids_trials)
  made = plan.make(topology.network, weights, copy holders, links => topology.has_failing(links))
  delay = made.delay()
  Candidate { routing, plan: made, delay }
}
