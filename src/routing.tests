// The search is compared with a slow model, which finds every pair's cheapest path in each hour.
import random
import ./test_helpers/labels { merge }

// The tests' links are only open in the week's first four hours.
const hours_used = 4

fn open_at(bits: u32) -> Hours { Hours { days: [bits, 0, 0, 0, 0, 0, 0] } }

data Link { ends: (Size, Size), cost: Weight, hours: Hours }

fn link(a: Size, b: Size, cost: Weight, bits: u32 = 0b1111) -> Link {
  Link { ends: (a, b), cost, hours: open_at(bits) }
}

fn span(
  size: Size,
  edges: [Link],
  members: [Size],
  guests: [Size],
  last_resorts: [Size] = [],
) -> Tree {
  network = Network.new(size, edges.map(it => Edge { ends: it.ends, hours: it.hours }))
  network.span(edges.map(it => it.cost), members, guests, last_resorts)
}

const no_way = 1 << 50

// The least that it costs to get from each office to each other, in whichever hour is cheapest.
fn model_costs(size: Size, edges: [Link]) -> List<List<Int>> {
  var best = List.filled(size, List.filled(size, no_way))
  for hour in 0..hours_used {
    var costs = List.filled(size, List.filled(size, no_way))
    for Link { ends: (a, b), cost, hours } in edges {
      if not hours.has(hour) { continue }
      costs[a][b] = min(costs[a][b], cost)
      costs[b][a] = costs[a][b]
    }

    for via in 0..size {
      for a in 0..size {
        for b in 0..size {
          costs[a][b] = min(costs[a][b], costs[a][via] + costs[via][b])
          best[a][b] = min(best[a][b], costs[a][b])
        }
      }
    }
  }

  best
}

// Walks a route, and returns its cost.
fn walk(route: Route, edges: [Link]) -> Int {
  var at = route.from
  for link in route.links {
    (a, b) = edges[link].ends
    expect at == a or at == b
    at = if at == a { b } else { a }
  }

  expect at == route.to and not route.hours.is_empty()
  for hour in 0..hours_used {
    expect route.hours.has(hour) == route.links.all(link => edges[link].hours.has(hour))
  }

  route.links.sum(link => edges[link].cost)
}

// This is more than any tree of the tests costs.
const last_resort_charge = 1_000_000

fn compare_with_model(
  size: Size,
  edges: [Link],
  preferred: [Size],
  last_resorts: [Size],
  guests: [Size],
) {
  tree = span(size, edges, preferred, guests, last_resorts)
  members = preferred + last_resorts
  charges = List.filled_by(size, it => if last_resorts.has(it) { last_resort_charge } else { 0 })
  var costs = model_costs(size, edges)
  for a in 0..size {
    for b in 0..size {
      costs[a][b] = min(costs[a][b] + charges[a] + charges[b], no_way)
    }
  }

  var joinable = List.filled_by(size, office => Int(office)), least_total = 0, route_count = 0
  pairs = members.flat_map(a => members.map(b => (a, b)))
  for (a, b) in pairs.sorted_by(((a, b)) => costs[a][b]) {
    if costs[a][b] == no_way or joinable[a] == joinable[b] { continue }
    merge(edit joinable, a, b)
    least_total += costs[a][b]
    route_count += 1
  }

  var joined = List.filled_by(size, office => Int(office))
  for route in tree.routes {
    expect members.has(route.from) and members.has(route.to)
    merge(edit joined, route.from, route.to)
  }

  expect tree.routes.size == route_count
  expect tree.routes.sum(it => walk(it, edges) + charges[it.from] + charges[it.to]) == least_total
  for (a, b) in pairs {
    expect (joined[a] == joined[b]) == (joinable[a] == joinable[b])
  }

  for guest in guests {
    nearest = members.map(member => costs[member][guest]).min() else no_way
    spur = tree.spurs.first_where(spur => spur.to == guest)
    expect (spur.map(route => walk(route, edges) + charges[route.from]) else no_way) == nearest
    expect spur is none or members.any(member => spur?.from == member)
  }
}

test "the tree joins all that can be joined, at the least cost" (seed: u32) {
  var rng = random.new(seed)
  for _ in 0..20 {
    size = 2 + rng.below(11)
    var edges = List<Link>(), members = List<Size>(), guests = List<Size>()
    for _ in 0..rng.below(3 * size) {
      a = rng.below(size)
      b = (a + 1 + rng.below(size - 1)) % size
      edges.push(link(a, b, 1 + rng.below(9), u32(rng.below(1 << hours_used))))
    }

    for office in 0..size {
      match rng.below(7) {
        0..=2 => members.push(office)
        3 => guests.push(office)
        else => {}
      }
    }

    compare_with_model(size, edges, members, [], guests)
    count = rng.below(members.size + 1)
    compare_with_model(size, edges, members[count..], members[..count], guests)
  }
}

test "links that are never open together make no route, unless a member is between them" {
  edges = [link(0, 1, 1, 0b01), link(1, 2, 1, 0b10)]
  expect span(3, edges, [0, 2], []).routes.is_empty()
  expect span(3, edges, [0, 1, 2], []).routes.size == 2
}

test "a dearer path is taken if the cheapest is never open from end to end" {
  edges = [link(0, 1, 1, 0b01), link(1, 2, 1, 0b10), link(0, 1, 50, 0b11)]
  [route] = span(3, edges, [0, 2], []).routes else panic("expected one route")
  expect route.links.sorted() == [1, 2] and route.hours == open_at(0b10)
}

test "only one of two last resorts is put between members, if that's enough" {
  edges = [link(0, 1, 1, 0b01), link(1, 2, 1, 0b10), link(2, 3, 1, 0b10)]
  routes = span(4, edges, [0, 3], [], last_resorts: [1, 2]).routes
  expect routes.map(route => (route.from, route.to)) == [(0, 1), (3, 2), (3, 1)]
}
