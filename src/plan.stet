// Decides who exchanges one folder with whom.
//
// Each office's healthy holders exchange with its gateway, and the gateways are joined by the
// lightest tree for the weights that it's given. src/choice.stet tries up to three sets of those. A
// stuck gateway passes changes between offices only as a last resort. An isolated holder only
// receives, from the nearest gateway, so that it can be rebuilt. A plan depends only on what it's
// made from, so two servers are told the same one.
import graph
import ./chains
import ./delay { Hop }
import ./forest
import ./gateways { choose_gateways, Rank }
import ./hours { Hours }
import ./routing { Network, Route, Weight }

part proofs/plan

// A server that holds the folder. It will be isolated after `deadline`, unless it's heard of again.
pub data Holder {
  server: Text,
  office: Size,
  is_online: Bool,
  is_isolated: Bool,
  is_stuck: Bool,
  is_preferred: Bool,
  deadline: Moment,
  rank: Rank,
}

pub type Status = healthy | offline | isolated

pub fn Holder.status(self) -> Status {
  if @is_isolated { :isolated } else if @is_online { :healthy } else { :offline }
}

pub fn Holder.is_healthy(self) -> Bool { @status() is :healthy }

// `from` and `to` are positions in the plan's holders. `from` is always healthy, and `to` sends
// changes back unless it's isolated. Within an office, `links` is empty.
pub data Connection {
  from: Size,
  to: Size,
  links: List<Size>,
  hours: Hours,
  is_spare: Bool = false,
}

pub type Plan {
  pub readonly holders: List<Holder>,
  pub readonly gateways: List<Size?>,  // By office. It's none if there's no healthy holder.
  pub readonly connections: List<Connection>,
}
  claim every connection in @connections { is_safe(@holders, connection) }

spec fn is_safe(holders: [Holder], connection: Connection) -> Bool {
  is_source(holders, connection.from)
    and connection.to < holders.size
    and holders[connection.to].is_online
}

pub spec fn is_source(holders: [Holder], position: Int) -> Bool {
  0 <= position < holders.size and holders[position].is_online and not holders[position].is_isolated
}

// Its links lead from the one holder's office to the other's, and are open in its hours.
pub spec fn is_usable(network: Network, holders: [Holder], connection: Connection) -> Bool {
  from = holders.get(connection.from) else return false
  to = holders.get(connection.to) else return false
  network.is_usable(from.office, connection.links, to.office, connection.hours)
}

// The pairs of servers that exchange both ways.
spec fn two_way(holders: [Holder], connections: [Connection]) -> [(Text, Text)] {
  connections.filter_map(connection => {
    if holders.get(connection.from) is some(from)
        and holders.get(connection.to) is some(to)
        and not to.is_isolated {
      some((from.server, to.server))
    } else {
      none
    }
  })
}

pub spec fn Plan.partnerships(self) -> [(Text, Text)] { two_way(@holders, @connections) }

pub spec fn Plan.connects(self, a: Text, b: Text) -> Bool { chains.joins(@partnerships(), a, b) }

// `has_failing` says whether any of a route's links is failing.
pub fn make(
  network: Network,
  weights: [Weight],
  take holders: List<Holder>,
  has_failing: fn([Size]) -> Bool,
) -> Plan {
  claim result.holders == old holders
  claim every a in result.holders {
    every b in result.holders {
      if a.is_healthy() and b.is_healthy() and network.allows(a.office, b.office) {
        result.connects(a.server, b.server)
      }
    }
  }

  claim every connection in result.connections { is_usable(network, result.holders, connection) }

  gateways = choose_gateways(network.office_count(), holders)
  chosen = gateways.filter_map(gateway => holders[try gateway])
  guests = holders.filter(holder => holder.is_online and gateways[holder.office] is none)
  members = offices_of(chosen.filter(gateway => not gateway.is_stuck))
  stuck = offices_of(chosen.filter(gateway => gateway.is_stuck))
  tree = network.span(weights, members, offices_of(guests), last_resorts: stuck)
  prove every holder in holders {
    if holder.is_healthy() { (members + stuck).has(holder.office) }
  }

  spec routes = tree.routes
  spares = spare_routes(network, weights, tree.routes, stuck, has_failing)
  connections = between_gateways(gateways, tree.routes, is_spare: false)
    + between_gateways(gateways, spares, is_spare: true)
    + to_gateways(holders, gateways, tree.spurs)
  prove every position, a in holders {
    every other, b in holders {
      if a.is_healthy() and b.is_healthy() and network.allows(a.office, b.office) {
        chains.joins(two_way(holders, connections), a.server, b.server)
      }
    }
  } by {
    joins_through_gateways(holders, gateways, routes, connections, position, other)
  }

  prove every connection in connections { is_usable(network, holders, connection) } by {
    hours.always_and_never()
  }

  Plan { holders, gateways, connections }
}

fn between_gateways(gateways: [Size?], routes: [Route], is_spare: Bool) -> List<Connection> {
  claim result.size == routes.size
  claim every i, connection in result { follows(gateways, routes[i], connection) }

  routes.map(route => {
    (from, to) = (gateway_of(gateways, route.from), gateway_of(gateways, route.to))
    Connection { from, to, links: route.links, hours: route.hours, is_spare }
  })
}

// Connects each other holder that's online to its office's gateway, or else along its office's
// spur.
fn to_gateways(holders: [Holder], gateways: [Size?], spurs: [Route]) -> List<Connection> {
  claim every connection in result {
    gateways.has(connection.from)
      and connection.to < holders.size
      and holders[connection.to].is_online
  }

  claim every position in 0..holders.size { is_attached(holders, gateways, result, position) }
  claim every connection in result { is_local_or_spur(holders, gateways, spurs, connection) }

  var connections = List<Connection>()
  for to, holder in holders {
    if not holder.is_online { continue }
    if gateways[holder.office] is some(from) {
      if from != to {
        connections.push(Connection { from, to, links: [], hours: hours.all_week })
      }
    } else if spurs.first_where(spur => spur.to == holder.office) is some(spur) {
      from = gateway_of(gateways, spur.from)
      connections.push(Connection { from, to, links: spur.links, hours: spur.hours })
    }
  }

  connections
}

// A dead link can make sound servers stuck, and the tree then gives each of them only a failing
// route to the offices that aren't. These routes join them to each other too, so that they recover.
fn spare_routes(
  network: Network,
  weights: [Weight],
  tree: [Route],
  stuck: [Size],
  has_failing: fn([Size]) -> Bool,
) -> List<Route> {
  claim network.has_usable(result)

  if stuck.size < 2 { return [] }
  is_stuck = Set.of(stuck)
  var working = graph.UnionFind.new(), served = Set<Size>()
  for Route { from, to, links, .. } in tree {
    if has_failing(links) { continue }
    _ = working.union(from, to)
    if not is_stuck.has(from) { served.add(to) }
  }

  routes = network.span(weights, stuck.filter(office => not served.has(office)), []).routes
  routes.filter(route => not has_failing(route.links) and working.union(route.from, route.to))
}

fn offices_of(holders: [Holder]) -> List<Size> {
  claim every holder in holders { result.has(holder.office) }

  Set.of(holders.map(it => it.office)).keys()
}

fn gateway_of(gateways: [Size?], office: Size) -> Size {
  gateways[office] else panic("a route only ends at an office that has a gateway")
}

pub fn Plan.is_gateway(self, position: Size) -> Bool {
  @gateways[@holders[position].office] == position
}

// Whether the office has healthy holders, and they're all stuck.
pub fn Plan.is_stuck_office(self, office: Size) -> Bool {
  @gateways[office] is some(gateway) and @holders[gateway].is_stuck
}

// The connections that join the healthy holders, without the spares. They have no cycle.
pub fn Plan.tree(self) -> List<Connection> {
  @connections.filter(it => not it.is_spare and @holders[it.to].is_healthy())
}

// The longest that a change can take between two holders that the tree joins, if every exchange
// works.
pub fn Plan.delay(self) -> Duration {
  delay.worst_case(@holders.size, @tree().map(it => Hop { a: it.from, b: it.to, hours: it.hours }))
}

// Which way changes go, as the server that's being told sees it.
pub type Direction = both | send | receive

// `links` are in order, from the server that's being told to its partner.
pub data Partner { holder: Holder, direction: Direction, links: List<Size>, hours: Hours }

// If the connection goes both ways and has this holder at one end, the other end is in its list.
pub spec fn is_listed(
  holders: [Holder],
  connection: Connection,
  position: Size,
  partners: [Partner],
) -> Bool {
  from = holders.get(connection.from) else return true
  to = holders.get(connection.to) else return true
  other = if connection.from == position { to } else { from }
  to.is_isolated
    or (connection.from != position and connection.to != position)
    or any partner in partners {
      partner.holder.server == other.server and partner.direction is :both
    }
}

pub fn Plan.partners_of(self, position: Size) -> List<Partner> {
  claim every partner in result { @holders.has(partner.holder) and partner.holder.is_online }
  claim every partner in result { partner.direction is :send or not partner.holder.is_isolated }
  claim every partner in result {
    partner.direction is :receive or not @holders[position].is_isolated
  }

  claim every connection in @connections { is_listed(@holders, connection, position, result) }

  var partners = List<Partner>()
  for Connection { from, to, links, hours, .. } in @connections {
    is_one_way = @holders[to].is_isolated
    if from == position {
      direction: Direction = if is_one_way { :send } else { :both }
      partners.push(Partner { holder: @holders[to], direction, links, hours })
    } else if to == position {
      direction: Direction = if is_one_way { :receive } else { :both }
      partners.push(Partner { holder: @holders[from], direction, links: links.reversed(), hours })
    }
  }

  partners
}
