import graph

// This is `find`, with a claim that's easier to use.
pub inline fn root(edit sets: graph.UnionFind, n: Size) -> Size {
  claim result == sets.smallest_in_set(n)
  claim every k: Int { sets.smallest_in_set(k) == (old sets).smallest_in_set(k) }

  sets.find(n)
}
