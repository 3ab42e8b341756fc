// The routes that have been chosen so far, and the groups of offices that they join.
import graph
import ./chains { group_of, joins }
import ./routing { Route }

part proofs/forest

pub spec fn ends_of(routes: [Route]) -> [(Int, Int)] {
  routes.map(route => (Int(route.from), Int(route.to)))
}

pub type Forest {
  pub readonly routes: List<Route> = [],
  sets: graph.UnionFind = graph.UnionFind.new(),
}
  claim has_no_cycle(ends_of(@routes))
  claim agrees(@sets, ends_of(@routes))

pub fn Forest.new() -> Forest {
  claim result.routes == []

  Forest {}
}

pub spec fn Forest.joins(self, a: Int, b: Int) -> Bool { joins(ends_of(@routes), a, b) }

// It takes `edit` only to shorten later lookups.
pub fn Forest.has_joined(edit self, a: Size, b: Size) -> Bool {
  claim result == @joins(a, b)
  claim @routes == old @routes

  chains.root(edit @sets, a) == chains.root(edit @sets, b)
}

// Keeps the route, unless its ends are joined already.
pub fn Forest.add(edit self, take route: Route) {
  claim @routes == old @routes or @routes == old @routes + [old route]
  claim @joins((old route).from, (old route).to)
  claim every a: Int {
    every b: Int {
      if (old self).joins(a, b) { @joins(a, b) }
    }
  }

  spec (before, ends) = (ends_of(@routes), (Int(route.from), Int(route.to)))
  if @sets.union(route.from, route.to) {
    @routes.push(route)
    prove ends_of(@routes) == before + [ends]
    prove (before + [ends])[..before.size] == before
  }
}

// Adds each of these routes in turn.
pub fn Forest.add_all(edit self, routes: [Route]) {
  claim every route in @routes { (old @routes).has(route) or routes.has(route) }
  claim every a: Int {
    every b: Int {
      if (old self).joins(a, b) or joins(ends_of(routes), a, b) { @joins(a, b) }
    }
  }

  for done, route in routes {
    invariant every a: Int {
      every b: Int {
        if (old self).joins(a, b) { @joins(a, b) }
      }
    }

    invariant every added in routes[..done] { @joins(added.from, added.to) }

    @add(route)
  }

  prove every a: Int {
    every b: Int {
      if joins(ends_of(routes), a, b) { @joins(a, b) }
    }
  } by {
    chains.carries(ends_of(routes), office => group_of(ends_of(@routes), office), a, b)
  }
}
