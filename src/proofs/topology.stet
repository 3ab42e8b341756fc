// Why numbering the offices loses no way between them, and each holder is true to its replica.
part of topology

spec fn is_edge_of(edge: Edge, numbers: Map<Text, Size>, link: Link) -> Bool {
  link.is_up
    and edge.hours == link.hours
    and numbers.get(link.offices.0) == edge.ends.0
    and numbers.get(link.offices.1) == edge.ends.1
}

spec fn has_edge(edges: [Edge], numbers: Map<Text, Size>, link: Link) -> Bool {
  not link.is_up or any edge in edges { is_edge_of(edge, numbers, link) }
}

spec fn Topology.group_of(self, office: Text, hour: HourOfWeek) -> Int? {
  chains.group_of(@network.open_links(hour), Int(try @numbers.get(office)))
}

proof fn Topology.has_the_same_ways(self, state: State, a: Holder, b: Holder) {
  require @is_of(state)
  require @server_offices.get(a.server) == a.office, @server_offices.get(b.server) == b.office
  claim if links_allow(state, a.server, b.server) { @network.allows(a.office, b.office) }

  first = state.servers.row(a.server) else return
  second = state.servers.row(b.server) else return
  prove every hour: HourOfWeek {
    if chains.joins(open_links(state, hour), first.office, second.office) {
      chains.joins(@network.open_links(hour), Int(a.office), Int(b.office))
    }
  } by {
    chains.joins_each_pair(@network.open_links(hour))
    prove every edge in @network.edges {
      if edge.hours.has(hour) {
        chains.joins(@network.open_links(hour), Int(edge.ends.0), Int(edge.ends.1))
      }
    }

    chains.carries(
      open_links(state, hour),
      office => @group_of(office, hour),
      first.office,
      second.office,
    )
  }
}

// The holder is that replica's, whether or not its preference has been suspended.
spec fn Topology.stands_for(self, holder: Holder, judged: Judged, now: Moment) -> Bool {
  holder.server == judged.server
    and judged.replica.presence.is_held
    and holder.deadline == judged.deadline
    and holder.is_isolated == (judged.replica.isolated_at is not none or now > judged.deadline)
    and (holder.is_preferred == @preferred_servers.has(holder.server)
      or (not holder.is_preferred and judged.replica.attempts.failing_outside is not none))
}
