// Finds the cheapest tree that joins some offices. Offices and links are numbered from 0, and here
// a link costs the weight that the caller gives it.
//
// A route may cross offices that aren't in the tree. Nothing is stored in those, so the route is
// only open in the hours that all of its links share, and the cheapest path may be of no use.
//
// The search spreads from all of the tree's offices at once, as in Dijkstra's algorithm, and for
// all hours at once: an office is reached again only for hours in which it hadn't been. Where two
// offices' searches meet there's a route, and Kruskal's algorithm takes the cheapest of those. For
// one hour that's Mehlhorn's construction, and the week's cheapest tree is among the hours' trees.
import graph
import ./chains
import ./forest { Forest }
import ./hours { HourOfWeek, Hours }

part proofs/routing, proofs/ways

pub data Edge { ends: (Size, Size), hours: Hours }
pub type Weight = Int where it > 0

// `links` are in order, from the office `from` to the office `to`.
pub data Route { from: Size, to: Size, links: List<Size>, hours: Hours }

pub data Tree {
  routes: List<Route>,

  // To each guest that can be reached, from its nearest member, or else its nearest last resort.
  spurs: List<Route>,
}

data Exit { link: Size, to: Size }

// `islands` gives two offices the same number if links join them, whatever their hours.
pub type Network { pub readonly edges: List<Edge>, exits: List<List<Exit>>, islands: List<Size> }
  claim @islands.size == @exits.size
  claim has_exits(@exits, @edges)
  claim every edge in @edges {
    edge.hours.is_empty() or @islands.get(edge.ends.0) == @islands.get(edge.ends.1)
  }

pub fn Network.new(office_count: Size, take edges: List<Edge>) -> Network {
  claim result.edges == old edges and result.office_count() == office_count

  var exits = List.filled(office_count, List<Exit>()), joined = graph.UnionFind.new()
  for link, edge in edges {
    // Each link so far has its two exits, and has joined its ends unless it's never open.
    invariant exits.size == office_count and has_exits(exits, edges[..link])
    invariant every earlier in edges[..link] {
      earlier.hours.is_empty()
        or joined.smallest_in_set(earlier.ends.0) == joined.smallest_in_set(earlier.ends.1)
    }

    exits[edge.ends.0].push(Exit { link, to: edge.ends.1 })
    exits[edge.ends.1].push(Exit { link, to: edge.ends.0 })
    if not edge.hours.is_empty() { _ = joined.union(edge.ends.0, edge.ends.1) }
  }

  Network { edges, exits, islands: joined.labels(office_count) }
}

// The offices at the ends of each link that's open in that hour.
pub spec fn Network.open_links(self, hour: HourOfWeek) -> [(Int, Int)] {
  @edges.filter(edge => edge.hours.has(hour)).map(edge => (Int(edge.ends.0), Int(edge.ends.1)))
}

// In some hour, a chain of open links joins the two offices.
pub spec fn Network.allows(self, a: Int, b: Int) -> Bool {
  any hour: HourOfWeek { chains.joins(@open_links(hour), a, b) }
}

// The links lead from the one office to the other, each beginning where the last ended.
pub spec fn Network.leads(self, from: Size, links: [Size], to: Size) -> Bool {
  last = links.last() else return from == to
  edge = @edges.get(last) else return false
  (a, b) = edge.ends
  earlier = links[..links.size - 1]
  (b == to and @leads(from, earlier, a)) or (a == to and @leads(from, earlier, b))
}

pub spec fn Network.are_open(self, links: [Size], hour: HourOfWeek) -> Bool {
  every link in links { link < @edges.size and @edges[link].hours.has(hour) }
}

// The links lead from the one office to the other. There are some hours in `open`, and in each of
// them all the links are open.
pub spec fn Network.is_usable(self, from: Size, links: [Size], to: Size, open: Hours) -> Bool {
  @leads(from, links, to) and (any hour: HourOfWeek { open.has(hour) }) and every hour: HourOfWeek {
    if open.has(hour) { @are_open(links, hour) }
  }
}

pub spec fn Network.has_usable(self, routes: [Route]) -> Bool {
  every route in routes { @is_usable(route.from, route.links, route.to, route.hours) }
}

pub fn Network.office_count(self) -> Size { @exits.size }

// Joins the `members` and the `last_resorts` as far as the links allow. Whatever they cost, routes
// between members come first, then those from a member to a last resort, and then those between
// last resorts. `guests` are no part of the tree, but get a spur. No office may be listed twice.
// `weights` has one for each link.
pub fn Network.span(
  self,
  weights: [Weight],
  members: [Size],
  guests: [Size],
  last_resorts: [Size] = [],
) -> Tree {
  claim @has_usable(result.routes) and @has_usable(result.spurs)
  claim every a in members + last_resorts {
    every b in members + last_resorts {
      if @allows(a, b) { chains.joins(forest.ends_of(result.routes), Int(a), Int(b)) }
    }
  }

  search = @search(weights, members, last_resorts + guests)
  offices = members + last_resorts
  var tree = @joined_to_members(search, proof_only(members), last_resorts)
  var spurs = @spurs_to(search, guests)
  if last_resorts.is_empty() { return Tree { routes: tree.routes, spurs } }

  unreached = guests.filter(guest => search.settled[guest].is_empty())
  islands = @islands_of(offices)
  if tree.routes.size < offices.size - islands.size or not unreached.is_empty() {
    second_search = @search(weights, last_resorts, unreached)
    tree.add_all(second_search.forest.routes)
    spurs.extend(@spurs_to(second_search, unreached))
  } else {
    prove every a in offices {
      every b in offices {
        if @allows(a, b) { tree.joins(a, b) }
      }
    } by {
      @stays_on_island(a, b)
      tree.fills_islands(offices, @islands, islands, a, b)
    }
  }

  prove every a in last_resorts {
    every b in members {
      if @allows(a, b) { @allows(b, a) }
    }
  }

  Tree { routes: tree.routes, spurs }
}

// The search's routes, and the cheapest that then join each last resort to the members that reach
// it.
fn Network.joined_to_members(
  self,
  search: Search,
  members: ProofOnly<[Size]>,
  last_resorts: [Size],
) -> Forest {
  proved require search.is_sound(self, members)
  proved require search.is_traced(self)
  claim @is_among(result.routes, members + last_resorts) and @has_usable(result.routes)
  claim every a: Int {
    every b: Int {
      if search.forest.joins(a, b) { result.joins(a, b) }
    }
  }

  claim every member in members {
    every office in last_resorts {
      if search.has_way_from(member, office) { result.joins(member, office) }
    }
  }

  // The members that reach an office in the same hour are joined already, so the nearest will do.
  var approaches = List<Size>()
  for done, office in last_resorts {
    invariant every path in approaches {
      path < search.paths.size and last_resorts.has(search.paths[path].office)
    }

    invariant every earlier in last_resorts[..done] {
      earlier < search.settled.size
        and every path in search.settled[earlier] { approaches.has(path) }
    }

    approaches.extend(search.settled[office])
  }

  approaches.sort_by(path => search.paths[path].cost)
  routes = approaches.map(path => @route_along(search, path))
  var tree = copy search.forest
  tree.add_all(routes)
  proof chains.joins_each_pair(forest.ends_of(routes))

  prove every path in approaches {
    tree.joins(search.paths[path].origin, search.paths[path].office)
  }

  tree
}

// Searches until the members are joined and the `others` are reached, or as far as the links allow.
// Its forest has the routes between the members, cheapest first.
fn Network.search(self, weights: [Weight], members: [Size], others: [Size]) -> Search {
  claim result.is_sound(self, members) and result.is_traced(self)
  claim every a in members {
    every b in members {
      if @allows(a, b) { result.forest.joins(a, b) }
    }
  }

  claim every member in members {
    every other in others {
      if @allows(member, other) { result.has_way_from(member, other) }
    }
  }

  var search = Search.new(self, weights, members), others_reached = 0

  // Looking for an office that's on another island would search the whole network in vain.
  islands = @islands_of(members)
  nearby_others = others.filter(office => islands.has(@islands[office]))
  while search.forest.routes.size < members.size - islands.size
      or others_reached < nearby_others.size {
    // `covers` is the heart of the proof: every open link at a reached office has been followed.
    invariant search.is_sound(self, members) and search.owns(members) and search.covers(self, none)
    invariant search.is_traced(self)
    invariant 0 <= others_reached <= nearby_others.size
    invariant every other in nearby_others[..others_reached] { search.has_settled(other) }

    if search.join_next(self, proof_only(members)) { continue }
    if not search.settle_next(self, proof_only(members)) {
      proof search.has_joined_all(self, members, others)
      return search
    }

    while nearby_others.get(others_reached) is some(other)
        and not search.settled[other].is_empty() {
      others_reached += 1
    }
  }

  proof search.has_filled_islands(self, members, others, islands)
  search
}

fn Network.islands_of(self, offices: [Size]) -> Set<Size> {
  claim is_islands_of(self, offices, result)

  Set.of(offices.map(office => @islands[office]))
}

fn Network.spurs_to(self, search: Search, guests: [Size]) -> List<Route> {
  claim if search.is_traced(self) { @has_usable(result) }

  guests.filter_map(guest => @route_along(search, try search.settled[guest].first()))
}

fn Network.route_along(self, search: Search, path: Size) -> Route {
  claim result.from == search.paths[path].origin and result.to == search.paths[path].office
  claim if search.is_traced(self) {
    @is_usable(result.from, result.links, result.to, result.hours)
  }

  @route(search.paths[path].origin, search.paths[path].office, search.links_of(path))
}

fn Network.route(self, from: Size, to: Size, take links: List<Size>) -> Route {
  claim result.from == from and result.to == to and result.links == old links
  claim every hour: HourOfWeek { result.hours.has(hour) == @are_open(old links, hour) }

  var open = hours.all_week
  for link in links { open = open.shared_with(@edges[link].hours) }

  Route { from, to, links, hours: open }
}

// A way from the member `origin` to `office`. It's another path and one more link, or else empty.
data Path {
  origin: Size,
  office: Size,
  cost: Int,
  hours: Hours,
  last_step: Step?,
  links: ProofOnly<List<Size>> = proof_only([]),
}

data Step { after: Size, link: Size }

// Two paths from different members, and a link between their ends that's open when they both are.
data Meeting is Ordered { cost: Int, near: Size, far: Size, link: Size }

type Search {
  weights: List<Weight>,
  paths: List<Path> = [],
  pending: Heap<(Int, Size)> = Heap(),  // The cost and number of each path that isn't settled.
  settled: List<List<Size>>,            // By office: the paths that are its cheapest in some hour.
  reached: List<Hours>,                 // By office: the hours of those paths.
  origins: List<List<Size>>,            // By office: the members that those paths come from.
  meetings: Heap<Meeting> = Heap(),
  forest: Forest = Forest(),
}

// Each member starts with an empty path, which is its cheapest in every hour.
fn Search.new(network: Network, weights: [Weight], members: [Size]) -> Search {
  claim result.is_sound(network, members) and result.owns(members) and result.covers(network, none)

  claim result.is_traced(network)

  office_count = network.office_count()
  var search = Search {
    weights: copy weights,
    paths: members.map(office => Path {
      origin: office,
      office,
      cost: 0,
      hours: hours.all_week,
      last_step: none,
    }),
    settled: List.filled(office_count, List<Size>()),
    reached: List.filled(office_count, hours.closed),
    origins: List.filled(office_count, List<Size>()),
  }

  proof hours.always_and_never()
  for number in 0..members.size {
    invariant search.is_sound(network, members) and search.covers(network, none)
    invariant search.is_traced(network)
    invariant search.has_started(members, number)

    spec before = search
    search.settle(network, number, proof_only(members))
    proof search.goes_on_starting(before, network, members, number)
  }

  search
}

// Takes the cheapest meeting, once no cheaper one can turn up, and returns whether there was one.
fn Search.join_next(edit self, network: Network, members: ProofOnly<[Size]>) -> Bool {
  proved require @is_sound(network, members) and @owns(members) and @covers(network, none)
  claim @is_sound(network, members) and @owns(members) and @covers(network, none)
  claim if (old self).is_traced(network) { @is_traced(network) }
  claim @settled == old @settled
  claim result or @pending.size > 0 or @meetings.size == 0

  spec before = self
  meeting = @next_meeting() else return false
  (near, far) = (@paths[meeting.near].origin, @paths[meeting.far].origin)
  if not @forest.has_joined(near, far) {
    links = @links_of(meeting.near) + [meeting.link] + @links_of(meeting.far).reversed()
    @forest.add(network.route(near, far, links))
  }

  proof @has_met(before, network, members, meeting)
  true
}

// Each meeting costs at least twice as much as its dearer path, so one that's still to be found
// costs at least twice the next pending path.
fn Search.next_meeting(edit self) -> Meeting? {
  cost = try @meetings.peek()?.cost
  if @pending.peek() is some((next_cost, _)) and cost > 2 * next_cost { return none }
  @meetings.pop((a, b) => a < b)
}

// Settles the cheapest pending path, and returns whether there was one.
fn Search.settle_next(edit self, network: Network, members: ProofOnly<[Size]>) -> Bool {
  proved require @is_sound(network, members) and @owns(members) and @covers(network, none)
  claim @is_sound(network, members) and @owns(members) and @covers(network, none)
  claim every office: Size {
    if (old self).has_settled(office) { @has_settled(office) }
  }

  claim if (old self).is_traced(network) { @is_traced(network) }
  claim result or (identical(self, old self) and @pending.size == 0)

  (_, number) = @pending.pop((a, b) => a < b) else return false
  @settle(network, number, members)
  true
}

// Makes this path its office's cheapest, for the hours in which there's none yet, and extends it.
fn Search.settle(edit self, network: Network, number: Size, members: ProofOnly<[Size]>) {
  proved require @is_sound(network, members) and @covers(network, number)
  claim @is_sound(network, members) and @covers(network, none)
  claim if (old self).is_traced(network) { @is_traced(network) }
  claim @has_gained(old self, number)

  Path { origin, office, .. } = @paths[number]
  new_hours = @paths[number].hours.without(@reached[office])
  if new_hours.is_empty() { return }

  @paths[number].hours = new_hours
  @reached[office] = @reached[office].joined_with(new_hours)
  @settled[office].push(number)
  _ = @origins[office].push_unique(origin)
  proof @has_marked(old self, network, members, number)
  proof @traces_fewer_hours(old self, network, number)

  spec marked = self
  for done, exit in network.exits[office] {
    // Following every exit is what makes `covers` true again.
    invariant every earlier in network.exits[office][..done] {
      @has_followed(network, number, earlier)
    }

    spec before = self
    @follow(network, number, exit, members)
    proof @keeps_following(before, marked, network, number)
  }

  proof @covers_again(old self, marked, network, members, number)
}

// Extends a settled path along a link, and meets the paths that are settled at its far end.
fn Search.follow(
  edit self,
  network: Network,
  number: Size,
  exit: Exit,
  members: ProofOnly<[Size]>,
) {
  proved require @is_sound(network, members) and number < @paths.size
  proved require is_exit(network.edges, @paths[number].office, exit)
  claim if (old self).is_traced(network) { @is_traced(network) }
  claim @is_sound(network, members) and @extends(old self) and @has_followed(network, number, exit)

  Exit { link, to } = exit
  origin = @paths[number].origin
  open = @paths[number].hours.shared_with(network.edges[link].hours)
  cost = @paths[number].cost + @weights[link]
  unreached = open.without(@reached[to])
  if not unreached.is_empty() {
    @pending.push((cost, @paths.size), (a, b) => a < b)
    @paths.push(Path {
      origin,
      office: to,
      cost,
      hours: unreached,
      last_step: Step { after: number, link },
      links: proof_only(@paths[number].links + [link]),
    })

    proof @traces_new_path(old self, network, number, exit)
  }

  if unreached == open or not @has_strangers(to, origin) { return }
  spec before = self
  for done, far in @settled[to] {
    invariant @is_sound(network, members) and @extends(before)
    invariant every earlier in @settled[to][..done] {
      @paths[earlier].hours.shared_with(open).is_empty()
        or @will_join(origin, @paths[earlier].origin)
    }

    other = @paths[far]
    if other.origin != origin and not other.hours.shared_with(open).is_empty() {
      proof @traces_meeting(network, Meeting { cost: 0, near: number, far, link })
      @meetings.push(Meeting { cost: cost + other.cost, near: number, far, link }, (a, b) => a < b)
    }
  }
}

// Whether the office has been reached from a member that isn't yet joined to this one.
fn Search.has_strangers(edit self, office: Size, member: Size) -> Bool {
  claim result or every origin in @origins[office] { @forest.joins(origin, member) }
  claim identical(self, Search { ..old self, forest: @forest })
    and @forest.routes == old @forest.routes

  for origin in @origins[office] {
    if not @forest.has_joined(origin, member) { return true }
  }

  false
}

// The links of a path, from its origin onward.
fn Search.links_of(self, number: Size) -> List<Size> {
  claim if are_linked(@paths) and number < @paths.size { result == @paths[number].links }

  var links = List<Size>(), path = number
  while @paths[path].last_step is some(step) {
    invariant if are_linked(@paths) and number < @paths.size {
      path < @paths.size and @paths[number].links == @paths[path].links + links.reversed()
    }

    links.push(step.link)
    path = step.after
  }

  links.reversed()
}
