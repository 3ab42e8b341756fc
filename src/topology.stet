// The stored offices, links and servers, numbered for planning.
import ./failed_routes { Judge }
import ./failures
import ./isolation
import ./plan { Holder, Plan }
import ./routing { Edge, Network }
import ./state { max_cost, max_offices, Folder, State }

// This is more than any route can cost, so a failing link is only used where there's no other way.
const failing_link_penalty = max_offices * max_cost

data LinkFacts { name: Text, cost: Int, is_failing: Bool }

pub type Topology {
  pub readonly offices: List<Text>,
  pub readonly network: Network,  // It has only the links that are up.
  links: List<LinkFacts>,
  server_offices: Map<Text, Size>,
}

pub fn Topology.new(state: State, now: Moment) -> Topology {
  offices = state.offices.all().keys()
  var numbers = Map<Text, Size>()
  for number, name in offices { numbers[name] = number }

  var links = List<LinkFacts>(), edges = List<Edge>(), judge = Judge.new(state, now)
  for (name, link) in state.links.all().to_list() {
    if not link.is_up { continue }
    ends = (number_of(numbers, link.offices.0), number_of(numbers, link.offices.1))
    is_failing = judge.is_failing(link)
    penalty = if is_failing { failing_link_penalty } else { 0 }
    edges.push(Edge { ends, cost: link.cost + penalty, hours: link.hours })
    links.push(LinkFacts { name, cost: link.cost, is_failing })
  }

  var server_offices = Map<Text, Size>()
  for row in state.servers.all() {
    server_offices[row.key()] = number_of(numbers, row.value().office)
  }

  network = Network.new(offices.size, edges)
  Topology { offices, network, links, server_offices }
}

fn number_of(numbers: Map<Text, Size>, name: Str) -> Size {
  numbers.get(name) else panic("State.rules keeps every office and server that a row refers to")
}

pub fn Topology.names_of(self, links: [Size]) -> List<Text> { links.map(link => @links[link].name) }

pub fn Topology.cost_of(self, links: [Size]) -> Int { links.sum(link => @links[link].cost) }

pub fn Topology.has_failing(self, links: [Size]) -> Bool {
  links.any(link => @links[link].is_failing)
}

// The plan for a folder. Its holders are in the order of their names.
pub fn Topology.plan_for(self, state: State, name: Str, folder: Folder, now: Moment) -> Plan {
  claim every holder in result.holders {
    state.replicas.row((name, holder.server)) is some(replica)
      and replica.is_held
      and holder.deadline <= replica.seen_at + folder.memory()
      and (holder.is_isolated or (replica.isolated_at is none and now <= holder.deadline))
  }

  claim every a in result.holders {
    every b in result.holders {
      if isolation.are_apart(state, name, a.server, b.server, now - folder.memory()) {
        a.is_isolated or b.is_isolated
      }
    }
  }

  (replicas, deadlines) = isolation.deadlines_of(state, name, folder, now)
  var holders = List<Holder>()
  for position, (server, replica) in replicas {
    invariant every holder in holders {
      any i in 0..position {
        replicas[i].0 == holder.server and (holder.is_isolated or now <= deadlines[i])
      }
    }

    if not replica.is_held { continue }
    holders.push(Holder {
      server,
      office: number_of(@server_offices, server),
      is_online: replica.is_online(now),
      is_isolated: replica.is_isolated() or now > deadlines[position],
      is_stuck: replica.is_stuck,
      deadline: deadlines[position],
      gateway_rank: failures.gateway_rank(
        replica.reached_outside_at, replica.failing_partners, now,
      ),
    })
  }

  plan.make(@network, holders, links => @has_failing(links))
}
