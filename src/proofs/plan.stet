// Why a tree of offices connects all their healthy holders.
part of plan

spec fn follows(gateways: [Size?], route: Route, connection: Connection) -> Bool {
  route.from < gateways.size
    and route.to < gateways.size
    and gateways[route.from] == connection.from
    and gateways[route.to] == connection.to
    and connection.links == route.links
    and connection.hours == route.hours
}

spec fn is_local_or_spur(
  holders: [Holder],
  gateways: [Size?],
  spurs: [Route],
  connection: Connection,
) -> Bool {
  Connection { from, to, links, hours: open, .. } = connection
  holder = holders.get(to) else return false
  (holder.office < gateways.size
      and gateways[holder.office] == from
      and links == []
      and open == hours.all_week)
    or any spur in spurs {
      spur.from < gateways.size
        and gateways[spur.from] == from
        and spur.to == holder.office
        and spur.links == links
        and spur.hours == open
    }
}

// If the holder is online and its office has a gateway, it's that gateway or is connected to it.
spec fn is_attached(
  holders: [Holder],
  gateways: [Size?],
  connections: [Connection],
  position: Int,
) -> Bool {
  holder = holders.get(position) else return true
  gateway = (gateways.get(holder.office) else none) else return true
  not holder.is_online
    or gateway == position
    or any connection in connections { connection.from == gateway and connection.to == position }
}

// The server that stands for the group which the office's gateway is in.
spec fn group_of_office(
  holders: [Holder],
  gateways: [Size?],
  connections: [Connection],
  office: Int,
) -> Text? {
  gateway = try try gateways.get(office)
  chains.group_of(two_way(holders, connections), (try holders.get(gateway)).server)
}

proof fn joins_through_gateways(
  holders: [Holder],
  gateways: [Size?],
  routes: [Route],
  connections: [Connection],
  a: Int,
  b: Int,
) {
  require every gateway in gateways {
    if gateway is some(position) { is_source(holders, position) }
  }

  require every route in routes {
    any connection in connections { follows(gateways, route, connection) }
  }

  require is_source(holders, a), is_source(holders, b)
  require is_attached(holders, gateways, connections, a),
    is_attached(holders, gateways, connections, b)
  require gateways.get(holders[a].office) is some(some(_))
  require chains.joins(forest.ends_of(routes), Int(holders[a].office), Int(holders[b].office))
  claim chains.joins(two_way(holders, connections), holders[a].server, holders[b].server)

  pairs = two_way(holders, connections)
  chains.joins_each_pair(pairs)

  chains.carries(
    forest.ends_of(routes),
    office => group_of_office(holders, gateways, connections, office),
    Int(holders[a].office),
    Int(holders[b].office),
  )
}
