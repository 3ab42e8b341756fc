// Finds the cheapest tree that joins some offices. Offices and links are numbered from 0.
//
// A route may cross offices that aren't in the tree. Nothing is stored in those, so the route is
// only open in the hours that all of its links share, and the cheapest path may be of no use.
//
// The search spreads from all of the tree's offices at once, as in Dijkstra's algorithm, and for
// all hours at once: an office is reached again only for hours in which it hadn't been. Where two
// offices' searches meet there's a route, and Kruskal's algorithm takes the cheapest of those. For
// one hour that's Mehlhorn's construction, and the week's cheapest tree is among the hours' trees.
import graph
import ./forest { Forest }
import ./hours { Hours }

pub data Edge { ends: (Size, Size), cost: Int, hours: Hours } where cost > 0

// `links` are in order, from the office `from` to the office `to`.
pub data Route { from: Size, to: Size, links: List<Size>, hours: Hours }

pub data Tree {
  routes: List<Route>,

  // To each guest that can be reached, from its nearest member, or else its nearest last resort.
  spurs: List<Route>,
}

data Exit { link: Size, to: Size }

// `islands` gives two offices the same number if links join them, whatever their hours.
pub type Network { edges: List<Edge>, exits: List<List<Exit>>, islands: List<Size> }

pub fn Network.new(office_count: Size, take edges: List<Edge>) -> Network {
  var exits = List.filled(office_count, List<Exit>()), joined = graph.UnionFind.new()
  for link, edge in edges {
    exits[edge.ends.0].push(Exit { link, to: edge.ends.1 })
    exits[edge.ends.1].push(Exit { link, to: edge.ends.0 })
    if not edge.hours.is_empty() { _ = joined.union(edge.ends.0, edge.ends.1) }
  }

  Network { edges, exits, islands: List.filled_by(office_count, office => joined.find(office)) }
}

pub fn Network.office_count(self) -> Size { @exits.size }

// Joins the `members` and the `last_resorts` as far as the links allow. Whatever they cost, routes
// between members come first, then those from a member to a last resort, and then those between
// last resorts. `guests` are no part of the tree, but get a spur. No office may be listed twice.
pub fn Network.span(self, members: [Size], guests: [Size], last_resorts: [Size] = []) -> Tree {
  var search = @search(members, last_resorts + guests)

  // The members that reach an office in the same hour are joined already, so the nearest will do.
  approaches = last_resorts.flat_map(office => search.settled[office])
  for path in approaches.sorted_by(path => search.paths[path].cost) {
    search.forest.add(@route_along(search, path))
  }

  var spurs = @spurs_to(search, guests)
  if last_resorts.is_empty() { return Tree { routes: search.forest.routes, spurs } }

  unreached = guests.filter(guest => search.settled[guest].is_empty())
  offices = members + last_resorts
  if search.forest.routes.size < offices.size - @islands_of(offices).size
      or not unreached.is_empty() {
    second_search = @search(last_resorts, unreached)
    for route in second_search.forest.routes { search.forest.add(route) }
    spurs.extend(@spurs_to(second_search, unreached))
  }

  Tree { routes: search.forest.routes, spurs }
}

// Searches until the members are joined and the `others` are reached, or as far as the links allow.
// Its forest has the routes between the members, cheapest first.
fn Network.search(self, members: [Size], others: [Size]) -> Search {
  var search = Search.new(@exits.size), others_reached = 0
  for office in members {
    search.add(Path { origin: office, office, cost: 0, hours: hours.all_week, last_step: none })
  }

  // Looking for an office that's on another island would search the whole network in vain.
  islands = @islands_of(members)
  nearby_others = others.filter(office => islands.has(@islands[office]))
  while search.forest.routes.size < members.size - islands.size
      or others_reached < nearby_others.size {
    if search.next_meeting() is some(meeting) {
      (near, far) = (search.paths[meeting.near].origin, search.paths[meeting.far].origin)
      if not search.forest.has_joined(near, far) {
        links =
          search.links_of(meeting.near) + [meeting.link] + search.links_of(meeting.far).reversed()
        search.forest.add(@route(near, far, links))
      }
    } else {
      (_, path) = search.pending.pop((a, b) => a < b) else break
      search.settle(self, path)
      while nearby_others.get(others_reached) is some(other)
          and not search.settled[other].is_empty() {
        others_reached += 1
      }
    }
  }

  search
}

fn Network.islands_of(self, offices: [Size]) -> Set<Size> {
  Set.of(offices.map(office => @islands[office]))
}

fn Network.spurs_to(self, search: Search, guests: [Size]) -> List<Route> {
  guests.filter_map(guest => @route_along(search, try search.settled[guest].first()))
}

fn Network.route_along(self, search: Search, path: Size) -> Route {
  @route(search.paths[path].origin, search.paths[path].office, search.links_of(path))
}

fn Network.route(self, from: Size, to: Size, take links: List<Size>) -> Route {
  var open = hours.all_week
  for link in links { open = open.shared_with(@edges[link].hours) }
  Route { from, to, links, hours: open }
}

// A way from the member `origin` to `office`. It's another path and one more link, or else empty.
data Path { origin: Size, office: Size, cost: Int, hours: Hours, last_step: Step? }
data Step { after: Size, link: Size }

// Two paths from different members, and a link between their ends that's open when they both are.
data Meeting is Ordered { cost: Int, near: Size, far: Size, link: Size }

type Search {
  paths: List<Path> = [],
  pending: Heap<(Int, Size)> = Heap(),  // The cost and number of each path that isn't settled.
  settled: List<List<Size>>,            // By office: the paths that are its cheapest in some hour.
  reached: List<Hours>,                 // By office: the hours of those paths.
  origins: List<List<Size>>,            // By office: the members that those paths come from.
  meetings: Heap<Meeting> = Heap(),
  forest: Forest = Forest(),
}

fn Search.new(office_count: Size) -> Search {
  Search {
    settled: List.filled(office_count, List<Size>()),
    reached: List.filled(office_count, hours.closed),
    origins: List.filled(office_count, List<Size>()),
  }
}

fn Search.add(edit self, path: Path) {
  @pending.push((path.cost, @paths.size), (a, b) => a < b)
  @paths.push(path)
}

// Returns the cheapest meeting, once no cheaper one can turn up. Each costs at least twice as much
// as its dearer path, so one that's still to be found costs at least twice the next pending path.
fn Search.next_meeting(edit self) -> Meeting? {
  cost = try @meetings.peek()?.cost
  if @pending.peek() is some((next_cost, _)) and cost > 2 * next_cost { return none }
  @meetings.pop((a, b) => a < b)
}

// Makes this path its office's cheapest, for the hours in which there's none yet, and extends it.
fn Search.settle(edit self, network: Network, number: Size) {
  Path { origin, office, cost, .. } = @paths[number]
  new_hours = @paths[number].hours.without(@reached[office])
  if new_hours.is_empty() { return }
  @paths[number].hours = new_hours
  @reached[office] = @reached[office].joined_with(new_hours)
  @settled[office].push(number)
  _ = @origins[office].push_unique(origin)

  for Exit { link, to } in network.exits[office] {
    open = new_hours.shared_with(network.edges[link].hours)
    cost_there = cost + network.edges[link].cost
    unreached = open.without(@reached[to])
    if not unreached.is_empty() {
      last_step = Step { after: number, link }
      @add(Path { origin, office: to, cost: cost_there, hours: unreached, last_step })
    }

    if unreached == open or not @has_strangers(to, origin) { continue }
    for far in @settled[to] {
      other = @paths[far]
      if other.origin != origin and not other.hours.shared_with(open).is_empty() {
        meeting = Meeting { cost: cost_there + other.cost, near: number, far, link }
        @meetings.push(meeting, (a, b) => a < b)
      }
    }
  }
}

// Whether the office has been reached from a member that isn't yet joined to this one.
fn Search.has_strangers(edit self, office: Size, member: Size) -> Bool {
  for origin in @origins[office] {
    if not @forest.has_joined(origin, member) { return true }
  }

  false
}

// The links of a path, from its origin onward.
fn Search.links_of(self, number: Size) -> List<Size> {
  var links = List<Size>(), path = number
  while @paths[path].last_step is some(step) {
    links.push(step.link)
    path = step.after
  }

  links.reversed()
}
