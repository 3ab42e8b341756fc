// Why the search joins every two members that the links allow.
//
// For each hour, every open link at a reached office has been followed. Its far end is then reached
// too, or has a pending path. If both ends are reached, their members are joined, or have a
// meeting. So once nothing is pending, all that open links join has been reached from one group of
// members.
part of routing

spec fn is_exit(edges: [Edge], office: Size, exit: Exit) -> Bool {
  edges.get(exit.link) is some(edge)
    and (edge.ends == (office, exit.to) or edge.ends == (exit.to, office))
}

// Each link is an exit of both its offices, and there are no others.
spec fn has_exits(exits: [List<Exit>], edges: [Edge]) -> Bool {
  (every link, edge in edges {
    (a, b) = edge.ends
    a < exits.size
      and b < exits.size
      and (any exit in exits[a] { exit.link == link and exit.to == b })
      and (any exit in exits[b] { exit.link == link and exit.to == a })
  })
    and every office, ways in exits {
      every exit in ways { is_exit(edges, office, exit) }
    }
}

spec fn is_islands_of(network: Network, offices: [Size], islands: Set<Size>) -> Bool {
  (every office in offices {
    office < network.islands.size and islands.has(network.islands[office])
  })
    and every island in islands {
      any office in offices { network.islands.get(office) == island }
    }
}

spec fn Network.shares_island(self, a: Int, b: Int) -> Bool { @islands.get(a) == @islands.get(b) }

proof fn Network.stays_on_island(self, a: Int, b: Int) {
  claim if @allows(a, b) { @shares_island(a, b) }

  prove every hour: HourOfWeek {
    if chains.joins(@open_links(hour), a, b) { @shares_island(a, b) }
  } by {
    chains.carries(@open_links(hour), office => @islands.get(office), a, b)
  }
}

// Every route joins two of these offices, on one island.
spec fn Network.is_among(self, routes: [Route], offices: [Size]) -> Bool {
  every route in routes {
    offices.has(route.from) and offices.has(route.to) and @shares_island(route.from, route.to)
  }
}

spec fn Search.is_sound(self, network: Network, members: [Size]) -> Bool {
  count = network.exits.size
  @settled.size == count
    and @reached.size == count
    and @origins.size == count
    and network.is_among(@forest.routes, members)
    and (every path in @paths {
      members.has(path.origin) and network.shares_island(path.origin, path.office)
    })
    and (every meeting in @meetings.items() {
      meeting.near < @paths.size
        and meeting.far < @paths.size
        and network.shares_island(@paths[meeting.near].origin, @paths[meeting.far].origin)
    })
    and is_tallied(@paths, @settled, @reached, @origins)
}

// An office's hours and origins are those of its settled paths.
spec fn is_tallied(
  paths: [Path],
  settled: [List<Size>],
  reached: [Hours],
  origins: [List<Size>],
) -> Bool {
  reached.size == settled.size
    and origins.size == settled.size
    and (every office, numbers in settled {
      every number in numbers {
        number < paths.size
          and paths[number].office == office
          and origins[office].has(paths[number].origin)
          and every hour: HourOfWeek {
            if paths[number].hours.has(hour) { reached[office].has(hour) }
          }
      }
    })
    and every office, open in reached {
      every hour: HourOfWeek {
        if open.has(hour) {
          any number in settled[office] { paths[number].hours.has(hour) }
        }
      }
    }
}

spec fn Search.is_reached(self, office: Size, hour: HourOfWeek) -> Bool {
  office < @reached.size and @reached[office].has(hour)
}

spec fn Search.has_settled(self, office: Size) -> Bool {
  office < @settled.size and @settled[office].size > 0
}

// In that hour, the office's settled path is from this member.
spec fn Search.is_from(self, member: Size, office: Size, hour: HourOfWeek) -> Bool {
  office < @settled.size and any number in @settled[office] {
    number < @paths.size and @paths[number].hours.has(hour) and @paths[number].origin == member
  }
}

// The office has a settled path from this member, or from one that it's joined to.
spec fn Search.has_way_from(self, member: Size, office: Size) -> Bool {
  office < @settled.size and any number in @settled[office] {
    number < @paths.size and @forest.joins(member, @paths[number].origin)
  }
}

// Each member is reached from itself alone.
spec fn Search.owns(self, members: [Size]) -> Bool {
  every member in members {
    every hour: HourOfWeek {
      @is_reached(member, hour) and every origin: Size {
        if @is_from(origin, member, hour) { origin == member }
      }
    }
  }
}

spec fn Search.leads_to(self, number: Size, office: Size, hour: HourOfWeek) -> Bool {
  number < @paths.size and @paths[number].office == office and @paths[number].hours.has(hour)
}

// The office is reached or will be. `next` is a path that's about to be settled.
spec fn Search.is_due(self, next: Size?, office: Size, hour: HourOfWeek) -> Bool {
  @is_reached(office, hour)
    or (next is some(number) and @leads_to(number, office, hour))
    or any entry in @pending.items() { @leads_to(entry.1, office, hour) }
}

spec fn Search.is_between(self, meeting: Meeting, a: Size, b: Size) -> Bool {
  meeting.near < @paths.size
    and meeting.far < @paths.size
    and ((@paths[meeting.near].origin == a and @paths[meeting.far].origin == b)
      or (@paths[meeting.near].origin == b and @paths[meeting.far].origin == a))
}

spec fn Search.will_join(self, a: Size, b: Size) -> Bool {
  @forest.joins(a, b) or any meeting in @meetings.items() { @is_between(meeting, a, b) }
}

// A link between these offices, open in that hour, has been followed from whichever is reached.
spec fn Search.spans(self, next: Size?, a: Size, b: Size, hour: HourOfWeek) -> Bool {
  (not @is_reached(a, hour) or @is_due(next, b, hour))
    and (not @is_reached(b, hour) or @is_due(next, a, hour))
    and every x: Size {
      every y: Size {
        if @is_from(x, a, hour) and @is_from(y, b, hour) { @will_join(x, y) }
      }
    }
}

spec fn Search.covers(self, network: Network, next: Size?) -> Bool {
  every edge in network.edges {
    every hour: HourOfWeek {
      if edge.hours.has(hour) { @spans(next, edge.ends.0, edge.ends.1, hour) }
    }
  }
}

// It has more paths and meetings than `before`, and is otherwise the same.
spec fn Search.extends(self, before: Search) -> Bool {
  @settled == before.settled
    and @reached == before.reached
    and @origins == before.origins
    and @forest.routes == before.forest.routes
    and before.paths.size <= @paths.size
    and (every number, path in before.paths { @paths[number] == path })
    and (every entry in before.pending.items() { @pending.items().has(entry) })
    and every meeting in before.meetings.items() { @meetings.items().has(meeting) }
}

spec fn Search.has_followed(self, network: Network, number: Size, exit: Exit) -> Bool {
  number < @paths.size and exit.link < network.edges.size and every hour: HourOfWeek {
    if @paths[number].hours.has(hour) and network.edges[exit.link].hours.has(hour) {
      @is_due(none, exit.to, hour) and every other: Size {
        if @is_from(other, exit.to, hour) { @will_join(@paths[number].origin, other) }
      }
    }
  }
}

// The path's office is now reached from its origin, in those of its hours in which it wasn't
// before.
spec fn Search.has_gained(self, before: Search, number: Size) -> Bool {
  number < before.paths.size
    and before.paths.size <= @paths.size
    and (every other, path in before.paths { other == number or @paths[other] == path })
    and (every office: Size {
      if before.has_settled(office) { @has_settled(office) }
    })
    and every office: Size {
      every hour: HourOfWeek {
        is_new = before.leads_to(number, office, hour) and not before.is_reached(office, hour)
        @is_reached(office, hour) == (before.is_reached(office, hour) or is_new)
          and every member: Size {
            @is_from(member, office, hour)
              == (before.is_from(member, office, hour)
                or (is_new and member == before.paths[number].origin))
          }
      }
    }
}

// The first `done` members have been settled, and nothing else has.
spec fn Search.has_started(self, members: [Size], done: Int) -> Bool {
  0 <= done <= members.size <= @paths.size
    and (every number in done..members.size {
      @paths[number].origin == members[number]
        and @paths[number].office == members[number]
        and @paths[number].hours == hours.all_week
    })
    and (every number in 0..done {
      every hour: HourOfWeek { @is_reached(members[number], hour) }
    })
    and every office: Size {
      every hour: HourOfWeek {
        every member: Size {
          if @is_from(member, office, hour) { member == office }
        }
      }
    }
}

proof fn Search.goes_on_starting(
  self,
  before: Search,
  network: Network,
  members: [Size],
  number: Size,
) {
  require number < members.size, before.has_started(members, number), @has_gained(before, number)
  claim @has_started(members, number + 1)
}

proof fn Search.has_met(self, before: Search, network: Network, members: [Size], meeting: Meeting) {
  require before.is_sound(network, members), before.owns(members), before.covers(network, none)
  require identical(self, Search { ..before, meetings: @meetings, forest: @forest })
  require every it in before.meetings.items() { it == meeting or @meetings.items().has(it) }
  require every it in @meetings.items() { before.meetings.items().has(it) }
  require meeting.near < @paths.size, meeting.far < @paths.size
  require @forest.joins(@paths[meeting.near].origin, @paths[meeting.far].origin)
  require every a: Int {
    every b: Int {
      if before.forest.joins(a, b) { @forest.joins(a, b) }
    }
  }

  require network.is_among(@forest.routes, members)
  claim @is_sound(network, members) and @owns(members) and @covers(network, none)

  prove every a: Size {
    every b: Size {
      if before.will_join(a, b) { @will_join(a, b) }
    }
  }
}

// It's `before`, with this path settled for its office's new hours, and not yet extended.
spec fn Search.is_marked(self, before: Search, number: Size) -> Bool {
  number < before.paths.size
    and @paths.size == before.paths.size
    and @paths[number].office == before.paths[number].office
    and @paths[number].origin == before.paths[number].origin
    and (every hour: HourOfWeek {
      @paths[number].hours.has(hour)
        == (before.paths[number].hours.has(hour)
          and not before.is_reached(@paths[number].office, hour))
    })
    and identical(@pending, before.pending)
    and identical(@meetings, before.meetings)
    and @forest.routes == before.forest.routes
    and @has_gained(before, number)
}

proof fn Search.has_marked(self, before: Search, network: Network, members: [Size], number: Size) {
  require before.is_sound(network, members), number < before.paths.size

  spec path = before.paths[number]

  require path.office < before.settled.size

  spec new_hours = path.hours.without(before.reached[path.office])

  require not new_hours.is_empty()
  require @paths == before.paths.with_item_at(number, Path { ..path, hours: new_hours })
  require @reached
    == before.reached.with_item_at(path.office, before.reached[path.office].joined_with(new_hours))
  require @settled.size == before.settled.size, @origins.size == before.origins.size
  require every office, numbers in before.settled {
    @settled[office] == if office == path.office { numbers + [number] } else { numbers }
  }

  require every office, origins in before.origins {
    every origin in origins { @origins[office].has(origin) }
  }

  require @origins[path.office].has(path.origin)
  require identical(@pending, before.pending),
    identical(@meetings, before.meetings),
    @forest.routes == before.forest.routes

  claim @is_sound(network, members) and @is_marked(before, number)

  prove is_tallied(@paths, @settled, @reached, @origins)
}

proof fn Search.keeps_all(self, before: Search) {
  require @extends(before), is_tallied(before.paths, before.settled, before.reached, before.origins)
  claim every a: Size {
    every b: Size {
      if before.will_join(a, b) { @will_join(a, b) }
    }
  }

  claim every office: Size {
    every hour: HourOfWeek {
      (not before.is_due(none, office, hour) or @is_due(none, office, hour))
        and every member: Size {
          @is_from(member, office, hour) == before.is_from(member, office, hour)
        }
    }
  }
}

proof fn Search.keeps_following(
  self,
  before: Search,
  marked: Search,
  network: Network,
  number: Size,
) {
  require @extends(before),
    before.extends(marked),
    is_tallied(before.paths, before.settled, before.reached, before.origins)
  claim @extends(marked)
  claim every exit: Exit {
    if before.has_followed(network, number, exit) { @has_followed(network, number, exit) }
  }
}

proof fn Search.covers_again(
  self,
  before: Search,
  marked: Search,
  network: Network,
  members: [Size],
  number: Size,
) {
  require before.is_sound(network, members), before.covers(network, number)
  require marked.is_sound(network, members), marked.is_marked(before, number), @extends(marked)
  require before.paths[number].office < network.exits.size
  require every exit in network.exits[before.paths[number].office] {
    @has_followed(network, number, exit)
  }

  claim @covers(network, none) and @has_gained(before, number)

  @keeps_all(marked)
  prove @has_gained(before, number)
  prove every a: Size {
    every b: Size {
      if before.will_join(a, b) { marked.will_join(a, b) }
    }
  }

  prove every office: Size {
    every hour: HourOfWeek {
      if before.is_due(number, office, hour) { marked.is_due(none, office, hour) }
    }
  }

  prove every link, edge in network.edges {
    every hour: HourOfWeek {
      if edge.hours.has(hour) { @spans(none, edge.ends.0, edge.ends.1, hour) }
    }
  } by {
    (a, b) = edge.ends
    prove before.spans(number, a, b, hour)
    office = before.paths[number].office
    if @paths[number].hours.has(hour) and (a == office or b == office) {
      other = if a == office { b } else { a }
      prove @has_followed(network, number, Exit { link, to: other })
      prove every member: Size {
        if @is_from(member, office, hour) { member == @paths[number].origin }
      }
    }
  }
}

// The group of members from which the office is reached in that hour.
spec fn Search.group_at(self, office: Int, hour: HourOfWeek) -> Int? {
  numbers = try @settled.get(office)
  number = try numbers.first_where(it => it < @paths.size and @paths[it].hours.has(hour))
  chains.group_of(forest.ends_of(@forest.routes), Int(@paths[number].origin))
}

proof fn Search.has_group(self, office: Size, hour: HourOfWeek) {
  require is_tallied(@paths, @settled, @reached, @origins)
  claim (@group_at(office, hour) is not none) == @is_reached(office, hour)
  claim if @group_at(office, hour) is some(group) {
    any member: Size {
      @is_from(member, office, hour)
        and group == chains.group_of(forest.ends_of(@forest.routes), Int(member))
    }
  }
}

// When nothing is pending, the search has joined all that the links allow.
proof fn Search.has_joined_all(self, network: Network, members: [Size], others: [Size]) {
  require @is_sound(network, members), @owns(members), @covers(network, none)
  require @pending.size == 0, @meetings.size == 0
  claim every a in members {
    every b in members {
      if network.allows(a, b) { @forest.joins(a, b) }
    }
  }

  claim every member in members {
    every other in others {
      if network.allows(member, other) { @has_way_from(member, other) }
    }
  }

  prove every member in members {
    every office: Size {
      every hour: HourOfWeek {
        if chains.joins(network.open_links(hour), Int(member), Int(office)) {
          any origin: Size {
            @is_from(origin, office, hour) and @forest.joins(member, origin)
          }
        }
      }
    }
  } by {
    prove every edge in network.edges {
      if edge.hours.has(hour) { @group_at(edge.ends.0, hour) == @group_at(edge.ends.1, hour) }
    } by {
      prove @spans(none, edge.ends.0, edge.ends.1, hour)
    }

    chains.carries(network.open_links(hour), it => @group_at(it, hour), Int(member), Int(office))
    @has_group(member, hour)
  }
}

// So it has if it stops early, with enough routes and a path to each nearby office.
proof fn Search.has_filled_islands(
  self,
  network: Network,
  members: [Size],
  others: [Size],
  islands: Set<Size>,
) {
  require @is_sound(network, members), is_islands_of(network, members, islands)
  require @forest.routes.size >= members.size - islands.size
  require every other in others {
    other < network.islands.size
      and (@has_settled(other) or not islands.has(network.islands[other]))
  }

  claim every a in members {
    every b in members {
      if network.allows(a, b) { @forest.joins(a, b) }
    }
  }

  claim every member in members {
    every other in others {
      if network.allows(member, other) { @has_way_from(member, other) }
    }
  }

  prove every a in members {
    every b in members {
      if network.shares_island(a, b) { @forest.joins(a, b) }
    }
  } by {
    @forest.fills_islands(members, network.islands, islands, a, b)
  }

  prove every member in members {
    every other in others {
      if network.allows(member, other) { @has_way_from(member, other) }
    }
  } by {
    network.stays_on_island(member, other)
    prove @forest.joins(member, @paths[@settled[other][0]].origin)
  }
}
