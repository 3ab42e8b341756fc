// Decides who exchanges one folder with whom.
//
// Each office's healthy holders exchange with its gateway, and the gateways are joined by the
// cheapest tree. An isolated holder only receives, from the nearest gateway, so that it can be
// rebuilt. A plan depends only on what it's made from, so two servers are told the same one.
import ./hours { Hours }
import ./routing { Network }

// A server that holds the folder. It will be isolated after `deadline`, unless it's heard of again.
pub data Holder {
  server: Text,
  office: Size,
  is_online: Bool,
  is_isolated: Bool,
  deadline: Moment,
  gateway_rank: Int,
}

pub type Status = healthy | offline | isolated

pub fn Holder.status(self) -> Status {
  if @is_isolated { :isolated } else if @is_online { :healthy } else { :offline }
}

pub fn Holder.is_healthy(self) -> Bool { @status() is :healthy }

// `from` and `to` are positions in the plan's holders. `from` is always healthy, and `to` sends
// changes back unless it's isolated. Within an office, `links` is empty.
pub data Connection { from: Size, to: Size, links: List<Size>, hours: Hours }

pub type Plan {
  pub readonly holders: List<Holder>,
  pub readonly gateways: List<Size?>,  // By office. It's none if there's no healthy holder.
  pub readonly connections: List<Connection>,
}
  claim every connection in @connections { is_safe(@holders, connection) }

spec fn is_safe(holders: [Holder], connection: Connection) -> Bool {
  is_source(holders, connection.from)
    and connection.to < holders.size
    and holders[connection.to].is_online
}

spec fn is_source(holders: [Holder], position: Int) -> Bool {
  0 <= position < holders.size and holders[position].is_online and not holders[position].is_isolated
}

pub fn make(network: Network, take holders: List<Holder>) -> Plan {
  claim result.holders == old holders

  gateways = choose_gateways(network.office_count(), holders)
  members = gateways.filter_map(gateway => holders[try gateway].office)
  guests = holders.filter(holder => holder.is_online and gateways[holder.office] is none)
  tree = network.span(members, Set.of(guests.map(holder => holder.office)).keys())

  var connections = List<Connection>()
  for route in tree.routes {
    (from, to) = (gateway_of(gateways, route.from), gateway_of(gateways, route.to))
    connections.push(Connection { from, to, links: route.links, hours: route.hours })
  }

  for to, holder in holders {
    if not holder.is_online { continue }
    if gateways[holder.office] is some(from) {
      if from != to {
        connections.push(Connection { from, to, links: [], hours: hours.all_week })
      }
    } else if tree.spurs.first_where(spur => spur.to == holder.office) is some(spur) {
      from = gateway_of(gateways, spur.from)
      connections.push(Connection { from, to, links: spur.links, hours: spur.hours })
    }
  }

  Plan { holders, gateways, connections }
}

// An office's gateway is the first of its healthy holders with the lowest rank.
fn choose_gateways(office_count: Size, holders: [Holder]) -> List<Size?> {
  claim result.size == office_count
  claim every office, gateway in result {
    if gateway is some(position) {
      is_source(holders, position) and holders[position].office == office
    }
  }

  claim every holder in holders {
    if holder.is_healthy() {
      holder.office < office_count and result[holder.office] is not none
    }
  }

  var gateways = List.filled_by<Size?>(office_count, _ => none)
  for position, holder in holders {
    if not holder.is_healthy() { continue }
    if gateways[holder.office] is some(best) and holders[best].gateway_rank <= holder.gateway_rank {
      continue
    }

    gateways[holder.office] = position
  }

  gateways
}

fn gateway_of(gateways: [Size?], office: Size) -> Size {
  gateways[office] else panic("a route only ends at an office that has a gateway")
}

pub fn Plan.is_gateway(self, position: Size) -> Bool {
  @gateways[@holders[position].office] == position
}

// Which way changes go, as the server that's being told sees it.
pub type Direction = both | send | receive

// `links` are in order, from the server that's being told to its partner.
pub data Partner { holder: Holder, direction: Direction, links: List<Size>, hours: Hours }

pub fn Plan.partners_of(self, position: Size) -> List<Partner> {
  claim every partner in result { @holders.has(partner.holder) and partner.holder.is_online }
  claim every partner in result { partner.direction is :send or not partner.holder.is_isolated }
  claim every partner in result {
    partner.direction is :receive or not @holders[position].is_isolated
  }

  var partners = List<Partner>()
  for Connection { from, to, links, hours } in @connections {
    is_one_way = @holders[to].is_isolated
    if from == position {
      direction: Direction = if is_one_way { :send } else { :both }
      partners.push(Partner { holder: @holders[to], direction, links, hours })
    } else if to == position {
      direction: Direction = if is_one_way { :receive } else { :both }
      partners.push(Partner { holder: @holders[from], direction, links: links.reversed(), hours })
    }
  }

  partners
}
