// What it means for a chain of pairs to join two things, such as offices by links. Claims use this.
import graph

// Each pair merges the groups of its two ends. Returns the thing that stands for x's group.
pub spec fn group_of<K: Exact>(pairs: [(K, K)], x: K) -> K {
  (a, b) = pairs.last() else return x
  earlier = pairs[..pairs.size - 1]
  if identical(group_of(earlier, x), group_of(earlier, b)) {
    group_of(earlier, a)
  } else {
    group_of(earlier, x)
  }
}

pub spec fn joins<K: Exact>(pairs: [(K, K)], a: K, b: K) -> Bool {
  identical(group_of(pairs, a), group_of(pairs, b))
}

// This and the next show that `joins` means what it says: it joins each pair, and nothing
// needlessly.
pub proof fn joins_each_pair<K: Exact>(pairs: [(K, K)]) {
  claim every (a, b) in pairs { joins(pairs, a, b) }

  if pairs.size > 0 { joins_each_pair(pairs[..pairs.size - 1]) }
}

// What's the same at both ends of each pair is the same all along a chain.
pub proof fn carries<K: Exact, V: Exact>(pairs: [(K, K)], value: fn(K) -> V, a: K, b: K) {
  require every (x, y) in pairs { identical(value(x), value(y)) }
  claim if joins(pairs, a, b) { identical(value(a), value(b)) }
}

// This is `find`, with a claim that's easier to use.
pub inline fn root(edit sets: graph.UnionFind, n: Size) -> Size {
  claim result == sets.smallest_in_set(n)
  claim every k: Int { sets.smallest_in_set(k) == (old sets).smallest_in_set(k) }

  sets.find(n)
}
