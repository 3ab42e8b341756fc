// Decides who exchanges one folder with whom.
//
// Each office's healthy holders exchange with its gateway, and the gateways are joined by the
// cheapest tree. A plan depends only on what it's made from, so two servers are told the same one.
import ./hours { Hours }
import ./routing { Network }

// A server that holds the folder.
pub data Holder { server: Text, office: Size, is_online: Bool }

pub fn Holder.is_healthy(self) -> Bool { @is_online }

// `from` and `to` are positions in the plan's holders. Within an office, `links` is empty.
pub data Connection { from: Size, to: Size, links: List<Size>, hours: Hours }

pub type Plan {
  pub readonly holders: List<Holder>,
  pub readonly gateways: List<Size?>,  // By office. It's none if there's no healthy holder.
  pub readonly connections: List<Connection>,
}

pub fn make(network: Network, take holders: List<Holder>) -> Plan {
  gateways = choose_gateways(network.office_count(), holders)
  var connections = List<Connection>()
  for position, holder in holders {
    if holder.is_healthy() and gateways[holder.office] is some(gateway) and gateway != position {
      connections.push(Connection { from: gateway, to: position, links: [], hours: hours.all_week })
    }
  }

  members = gateways.filter_map(gateway => holders[try gateway].office)
  tree = network.span(members, [])
  for route in tree.routes {
    (from, to) = (gateway_of(gateways, route.from), gateway_of(gateways, route.to))
    connections.push(Connection { from, to, links: route.links, hours: route.hours })
  }

  Plan { holders, gateways, connections }
}

// An office's gateway is its first healthy holder.
fn choose_gateways(office_count: Size, holders: [Holder]) -> List<Size?> {
  var gateways = List.filled_by<Size?>(office_count, _ => none)
  for position, holder in holders {
    if holder.is_healthy() and gateways[holder.office] is none {
      gateways[holder.office] = position
    }
  }

  gateways
}

fn gateway_of(gateways: [Size?], office: Size) -> Size {
  gateways[office] else panic("a route only ends at an office that has a gateway")
}

pub fn Plan.is_gateway(self, position: Size) -> Bool {
  @gateways[@holders[position].office] == position
}

// `links` are in order, from the server that's being told to its partner.
pub data Partner { holder: Holder, links: List<Size>, hours: Hours }

pub fn Plan.partners_of(self, position: Size) -> List<Partner> {
  var partners = List<Partner>()
  for Connection { from, to, links, hours } in @connections {
    if from == position {
      partners.push(Partner { holder: @holders[to], links, hours })
    } else if to == position {
      partners.push(Partner { holder: @holders[from], links: links.reversed(), hours })
    }
  }

  partners
}
