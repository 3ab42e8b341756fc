// Makes each folder's plan from the stored data. A Topology numbers the offices, links and servers
// once for a request, and weighs the links. `plan_for` finds a folder's holders and their
// condition, and has src/choice.stet choose among the plans for them.
import ./chains
import ./choice { Choice }
import ./failed_routes { Judge }
import ./gateways { Contender }
import ./hours { HourOfWeek, Hours }
import ./isolation { Judged }
import ./plan { Holder, Plan }
import ./routing { Edge, Network, Weight }
import ./state { max_cost, max_offices, Folder, Link, State }

part proofs/topology

// An hour's wait weighs more than any route can cost. A failing link outweighs any route's waits
// and cost together, so it's only used where there's no other way.
const wait_penalty = max_offices * max_cost
const failing_link_penalty = max_offices * hours.per_week * wait_penalty

data LinkFacts { name: Text, cost: Int, wait_hours: Int, is_failing: Bool, retry_hours: Hours }

// It isn't failing now, but will be again when its failed route closes, unless it's tried first.
fn LinkFacts.is_on_trial(self) -> Bool { not @is_failing and @retry_hours != hours.all_week }

pub type Topology {
  pub readonly offices: List<Text>,
  pub readonly network: Network,  // It has only the links that are up.
  links: List<LinkFacts>,
  server_offices: Map<Text, Size>,
  preferred_servers: Set<Text>,
  numbers: ProofOnly<Map<Text, Size>>,  // Of the offices.
}

// The offices at the ends of each link that's up, and open in that hour.
pub spec fn open_links(state: State, hour: HourOfWeek) -> [(Text, Text)] {
  state.links.entries().filter_map(((_, link)) => if link.is_up and link.hours.has(hour) {
    some(link.offices)
  } else {
    none
  })
}

// The two servers are in one office, or in some hour a chain of open links joins their offices.
pub spec fn links_allow(state: State, a: Str, b: Str) -> Bool {
  state.servers.row(a) is some(first)
    and state.servers.row(b) is some(second)
    and any hour: HourOfWeek {
      chains.joins(open_links(state, hour), first.office, second.office)
    }
}

pub spec fn is_saved_as_preferred(state: State, server: Text) -> Bool {
  state.servers.row(server) is some(row) and row.is_preferred_gateway
}

// It has every link that's up and no other, and each server's office and preference.
pub spec fn Topology.is_of(self, state: State) -> Bool {
  (every (_, link) in state.links.entries() { has_edge(@network.edges, @numbers, link) })
    and (every edge in @network.edges {
      any (_, link) in state.links.entries() { is_edge_of(edge, @numbers, link) }
    })
    and every name, office in @server_offices {
      state.servers.row(name) is some(server)
        and @numbers.get(server.office) == office
        and @preferred_servers.has(name) == server.is_preferred_gateway
    }
}

pub fn Topology.new(state: State, now: Moment) -> Topology {
  claim result.is_of(state)

  offices = state.offices.all().keys()
  var numbers = Map<Text, Size>()
  for number, name in offices { numbers[name] = number }

  var links = List<LinkFacts>(), edges = List<Edge>(), judge = Judge.new(state, now)
  rows = state.links.all().to_list()
  for done, (name, link) in rows {
    invariant every edge in edges {
      any (_, it) in rows { is_edge_of(edge, numbers, it) }
    }

    invariant every (_, earlier) in rows[..done] { has_edge(edges, numbers, earlier) }

    if not link.is_up { continue }
    ends = (number_of(numbers, link.offices.0), number_of(numbers, link.offices.1))
    edges.push(Edge { ends, hours: link.hours })
    links.push(LinkFacts {
      name,
      cost: link.cost,
      wait_hours: link.hours.longest_closure(),
      is_failing: judge.is_failing(link),
      retry_hours: judge.retry_hours(link),
    })
  }

  var server_offices = Map<Text, Size>(), preferred_servers = Set<Text>()
  for row in state.servers.all() {
    invariant every name, office in server_offices {
      state.servers.row(name) is some(server)
        and numbers.get(server.office) == office
        and preferred_servers.has(name) == server.is_preferred_gateway
    }

    invariant every name in preferred_servers { is_saved_as_preferred(state, name) }

    server_offices[row.key()] = number_of(numbers, row.value().office)
    if row.value().is_preferred_gateway { preferred_servers.add(row.key()) }
  }

  network = Network.new(offices.size, edges)
  Topology {
    offices,
    network,
    links,
    server_offices,
    preferred_servers,
    numbers: proof_only(numbers),
  }
}

fn number_of(numbers: Map<Text, Size>, name: Str) -> Size {
  numbers.get(name) else panic("State.rules keeps every office and server that a row refers to")
}

// Only the waits that are longer than `tolerated_wait` count. With `avoids_trials`, a link that's
// on trial weighs as a failing one.
pub fn Topology.weights(
  self,
  tolerated_wait: Duration,
  avoids_trials: Bool = false,
) -> List<Weight> {
  @links.map(link => {
    is_avoided = link.is_failing or (avoids_trials and link.is_on_trial())
    for_failing = if is_avoided { failing_link_penalty } else { 0 }
    for_wait = if 1h * link.wait_hours > tolerated_wait {
      link.wait_hours * wait_penalty
    } else {
      0
    }

    for_failing + for_wait + link.cost
  })
}

pub fn Topology.names_of(self, links: [Size]) -> List<Text> { links.map(link => @links[link].name) }

pub fn Topology.cost_of(self, links: [Size]) -> Int { links.sum(link => @links[link].cost) }

pub fn Topology.cost_of_tree(self, made: Plan) -> Int { made.tree().sum(it => @cost_of(it.links)) }

pub fn Topology.has_failing(self, links: [Size]) -> Bool {
  links.any(link => @links[link].is_failing)
}

pub spec fn Topology.has_trials(self) -> Bool {
  any link in @links { link.is_on_trial() }
}

pub fn Topology.has_link_on_trial(self, made: Plan) -> Bool {
  made.connections.any(it => it.links.any(link => @links[link].is_on_trial()))
}

// Whether the plan tries a link that's on trial, by a route that's open in some of its retry hours.
pub fn Topology.holds_a_trial(self, made: Plan) -> Bool {
  made.connections.any(it => it.links.any(link => {
    @links[link].is_on_trial() and not it.hours.shared_with(@links[link].retry_hours).is_empty()
  }))
}

fn Topology.holder_of(self, judged: Judged, now: Moment) -> Holder {
  Judged { server, replica, deadline } = judged
  Holder {
    server,
    office: number_of(@server_offices, server),
    is_online: replica.presence.is_online(now),
    is_isolated: judged.is_isolated_by(now),
    is_stuck: replica.attempts.is_stuck,
    is_preferred: @preferred_servers.has(server),
    deadline,
    rank: gateways.usual_rank(replica.attempts, now),
  }
}

// The plan for a folder. Its holders are in the order of their names.
pub fn Topology.plan_for(self, state: State, name: Str, folder: Folder, now: Moment) -> Choice {
  // All healthy holders are connected whenever the available links allow it.
  claim every a in result.plan.holders {
    every b in result.plan.holders {
      if @is_of(state)
          and a.is_healthy()
          and b.is_healthy()
          and links_allow(state, a.server, b.server) {
        result.plan.connects(a.server, b.server)
      }
    }
  }

  claim every connection in result.plan.connections {
    plan.is_usable(@network, result.plan.holders, connection)
  }

  claim result.target == folder.target() and result.delay == result.plan.delay()

  // Each server that holds the folder is in it, once.
  claim result.plan.holders.all_distinct(holder => holder.server)
  claim every server: Text {
    if state.replicas.row((name, server)) is some(replica) and replica.presence.is_held {
      any holder in result.plan.holders {
        holder.server == server and holder.is_online == replica.presence.is_online(now)
      }
    }
  }

  claim every holder in result.plan.holders {
    state.replicas.row((name, holder.server)) is some(replica)
      and replica.presence.is_held
      and holder.deadline <= replica.present_at() + folder.memory()
      and (holder.is_isolated or (replica.isolated_at is none and now <= holder.deadline))
  }

  // The claims above would hold if it isolated everybody, so this says that it adds nobody.
  claim if isolation.deadlines_of(state, name, folder, now) returns found {
    every holder in result.plan.holders {
      if holder.is_isolated {
        isolation.is_isolated(state, name, holder.server)
          or isolation.is_overdue(found.all(), holder.server, now)
      }
    }
  }

  claim every a in result.plan.holders {
    every b in result.plan.holders {
      if isolation.are_apart(state, name, a.server, b.server, now - folder.memory()) {
        a.is_isolated or b.is_isolated
      }
    }
  }

  // A holder is only preferred if it was saved so, and then it is unless it has failed to get out.
  claim every holder in result.plan.holders {
    if @is_of(state) and state.replicas.row((name, holder.server)) is some(replica) {
      holder.is_preferred == is_saved_as_preferred(state, holder.server)
        or (not holder.is_preferred and replica.attempts.failing_outside is not none)
    }
  }

  deadlines = isolation.deadlines_of(state, name, folder, now)
  judged = deadlines.all()
  var contenders = List<Contender>()
  contenders.reserve(judged.size)
  for done, it in judged {
    invariant every contender in contenders {
      any i in 0..done {
        @stands_for(contender.holder, judged[i], now)
          and identical(contender.replica, judged[i].replica)
      }
    }

    invariant contenders.all_distinct(contender => contender.holder.server)
    invariant every contender in contenders {
      @server_offices.get(contender.holder.server) == contender.holder.office
    }

    invariant every earlier in judged[..done] {
      Judged { server, replica, .. } = earlier
      if replica.presence.is_held {
        any contender in contenders {
          contender.holder.server == server
            and contender.holder.is_online == replica.presence.is_online(now)
        }
      }
    }

    if it.replica.presence.is_held {
      contenders.push(Contender { holder: @holder_of(it, now), replica: it.replica })
    }
  }

  holders = gateways.with_standings(contenders, @offices.size, now)
  prove every holder in holders {
    any it in judged { @stands_for(holder, it, now) }
  }

  prove every a in holders {
    every b in holders {
      if @is_of(state) and links_allow(state, a.server, b.server) {
        @network.allows(a.office, b.office)
      }
    }
  } by {
    @has_the_same_ways(state, a, b)
  }

  choice.choose(self, holders, folder.target())
}
