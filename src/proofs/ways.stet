// Why each route that the search finds can be used.
part of routing

proof fn Network.leads_on(self, from: Size, first: [Size], middle: Size, second: [Size], to: Size) {
  claim if @leads(from, first, middle) and @leads(middle, second, to) {
    @leads(from, first + second, to)
  }

  decreases second.size

  if second.last() is some(last) and @edges.get(last) is some(edge) {
    earlier = second[..second.size - 1]
    @leads_on(from, first, middle, earlier, edge.ends.0)
    @leads_on(from, first, middle, earlier, edge.ends.1)
  }
}

proof fn Network.leads_back(self, from: Size, links: [Size], to: Size) {
  claim if @leads(from, links, to) { @leads(to, links.reversed(), from) }
  decreases links.size

  if links.last() is some(last) and @edges.get(last) is some(edge) {
    earlier = links[..links.size - 1]
    @leads_back(from, earlier, edge.ends.0)
    @leads_back(from, earlier, edge.ends.1)
    @leads_on(to, [last], edge.ends.0, earlier.reversed(), from)
    @leads_on(to, [last], edge.ends.1, earlier.reversed(), from)
  }
}

// Each path's links are those of its steps.
spec fn are_linked(paths: [Path]) -> Bool {
  every path in paths {
    if path.last_step is some(step) {
      step.after < paths.size and path.links == paths[step.after].links + [step.link]
    } else {
      path.links.size == 0
    }
  }
}

spec fn Network.can_meet(self, near: Path, link: Size, far: Path) -> Bool {
  links = near.links + [link] + far.links.reversed()
  @leads(near.origin, links, far.origin) and any hour: HourOfWeek { @are_open(links, hour) }
}

spec fn Search.is_traced(self, network: Network) -> Bool {
  network.has_usable(@forest.routes)
    and are_linked(@paths)
    and (every path in @paths {
      network.is_usable(path.origin, path.links, path.office, path.hours)
    })
    and every meeting in @meetings.items() {
      meeting.near < @paths.size
        and meeting.far < @paths.size
        and network.can_meet(@paths[meeting.near], meeting.link, @paths[meeting.far])
    }
}

proof fn Search.traces_fewer_hours(self, before: Search, network: Network, number: Size) {
  require number < before.paths.size, @paths.size == before.paths.size
  require @paths == before.paths.with_item_at(number, Path {
    ..before.paths[number],
    hours: @paths[number].hours,
  })

  require any hour: HourOfWeek { @paths[number].hours.has(hour) }
  require every hour: HourOfWeek {
    if @paths[number].hours.has(hour) { before.paths[number].hours.has(hour) }
  }

  require identical(@meetings, before.meetings), @forest.routes == before.forest.routes
  claim if before.is_traced(network) { @is_traced(network) }
}

proof fn Search.traces_new_path(self, before: Search, network: Network, number: Size, exit: Exit) {
  require number < before.paths.size,
    @paths.size == before.paths.size + 1,
    @paths[..before.paths.size] == before.paths

  spec (last, path) = (before.paths[number], @paths[before.paths.size])

  require is_exit(network.edges, last.office, exit)
  require path.origin == last.origin, path.office == exit.to, path.links == last.links + [exit.link]
  require path.last_step == Step { after: number, link: exit.link }
  require any hour: HourOfWeek { path.hours.has(hour) }
  require every hour: HourOfWeek {
    if path.hours.has(hour) {
      last.hours.has(hour) and network.edges[exit.link].hours.has(hour)
    }
  }

  require identical(@meetings, before.meetings), @forest.routes == before.forest.routes

  claim if before.is_traced(network) { @is_traced(network) }
}

proof fn Search.traces_meeting(self, network: Network, meeting: Meeting) {
  require meeting.near < @paths.size, meeting.far < @paths.size

  spec (near, link, far) = (@paths[meeting.near], meeting.link, @paths[meeting.far])

  require is_exit(network.edges, near.office, Exit { link, to: far.office })
  require any hour: HourOfWeek {
    near.hours.has(hour) and network.edges[link].hours.has(hour) and far.hours.has(hour)
  }

  claim if @is_traced(network) { network.can_meet(near, link, far) }

  if @is_traced(network) {
    network.leads_back(far.origin, far.links, far.office)
    network.leads_on(near.origin, near.links + [link], far.office, far.links.reversed(), far.origin)
  }
}
