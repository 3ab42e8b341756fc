// How a forest's groups are kept and counted.
part of forest

spec fn has_no_cycle(pairs: [(Int, Int)]) -> Bool {
  (a, b) = pairs.last() else return true
  has_no_cycle(pairs[..pairs.size - 1]) and not joins(pairs[..pairs.size - 1], a, b)
}

spec fn agrees(sets: graph.UnionFind, pairs: [(Int, Int)]) -> Bool {
  every a: Size {
    every b: Size {
      (sets.smallest_in_set(a) == sets.smallest_in_set(b)) == joins(pairs, Int(a), Int(b))
    }
  }
}

// The office stands for its group.
spec fn is_head(pairs: [(Int, Int)], office: Int) -> Bool { group_of(pairs, office) == office }

spec fn is_in(offices: [Size], office: Int) -> Bool {
  any it in offices { it == office }
}

spec fn is_among(pairs: [(Int, Int)], offices: [Size]) -> Bool {
  every (a, b) in pairs { is_in(offices, a) and is_in(offices, b) }
}

proof fn has_head(pairs: [(Int, Int)], offices: [Size], office: Int) {
  require is_among(pairs, offices), is_in(offices, office)
  claim is_in(offices, group_of(pairs, office)) and is_head(pairs, group_of(pairs, office))

  if pairs.last() is some((a, b)) {
    has_head(pairs[..pairs.size - 1], offices, office)
    has_head(pairs[..pairs.size - 1], offices, a)
  }
}

proof fn counts_heads(pairs: [(Int, Int)], offices: [Size]) {
  require is_among(pairs, offices), has_no_cycle(pairs)
  claim offices.count(it => is_head(pairs, it)) + pairs.size <= offices.size

  if pairs.last() is some((a, b)) {
    earlier = pairs[..pairs.size - 1]
    counts_heads(earlier, offices)
    has_head(earlier, offices, a)
    count_is_less(
      offices,
      it => is_head(pairs, it),
      it => is_head(earlier, it),
      group_of(earlier, b),
    )
  }
}

proof fn count_is_less(
  offices: [Size],
  fewer: fn(Int) -> Bool,
  more: fn(Int) -> Bool,
  missing: Int,
) {
  require every office in offices { more(office) or not fewer(office) }
  claim offices.count(it => fewer(it)) <= offices.count(it => more(it))
  claim if is_in(offices, missing) and more(missing) and not fewer(missing) {
    offices.count(it => fewer(it)) < offices.count(it => more(it))
  }

  if offices.size > 0 {
    count_is_less(offices[..offices.size - 1], fewer, more, missing)
  }
}

// Each route makes one group fewer. So once there are no more groups than islands, all the offices
// of each island are joined. `islands` has each office's island, and `counted` those of the
// `offices`.
pub proof fn Forest.fills_islands(
  self,
  offices: [Size],
  islands: [Size],
  counted: Set<Size>,
  a: Size,
  b: Size,
) {
  require every office in offices { office < islands.size }
  require every route in @routes {
    offices.has(route.from) and offices.has(route.to) and islands[route.from] == islands[route.to]
  }

  require every island in counted {
    any office in offices { islands[office] == island }
  }

  require @routes.size >= offices.size - counted.size
  require offices.has(a), offices.has(b), islands[a] == islands[b]
  claim @joins(a, b)

  pairs = ends_of(@routes)
  prove every office in offices {
    is_in(offices, group_of(pairs, Int(office))) and is_head(pairs, group_of(pairs, Int(office)))
  } by {
    has_head(pairs, offices, office)
  }

  prove every office in offices {
    islands.get(group_of(pairs, Int(office))) == islands[office]
  } by {
    chains.carries(pairs, it => islands.get(it), group_of(pairs, Int(office)), office)
  }

  (first, second) = (group_of(pairs, Int(a)), group_of(pairs, Int(b)))
  if first != second {
    others = offices.filter(it => is_head(pairs, it) and it != second)
    counts_heads(pairs, offices)
    count_is_less(
      offices,
      it => is_head(pairs, it) and it != second,
      it => is_head(pairs, it),
      second,
    )
    prove every office in offices {
      any other in others { islands[other] == islands[office] }
    }

    pigeonhole(counted.items(), it => it.key, others.map(it => islands[it]))
  }
}
