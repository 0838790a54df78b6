// Traces the cheap side of the hull of any homes, in about the time that it takes to sort them.

import ./scoring { Home }

// A straight stretch of the outline, as positions in the list that was traced. It goes from `below`
// to `above`, and `at` has the lowest unit number of all the homes on it.
pub data Edge { below: Size, at: Size, above: Size }

// The cheapest home of each size, from the smallest up. Of twins, it has the lowest unit number.
pub fn cheapest_of_each_size(take homes: List<Home>) -> List<Home> {
  homes.sort_by(home => (home.area, home.price, home.unit))
  homes.dedup_by(home => home.area)
  homes
}

// This is Andrew's monotone chain. Each home has to be larger than the one before.
pub fn edges_of(homes: [Home]) -> List<Edge> {
  var edges = List<Edge>()
  for next in 1..homes.size { extend(homes, next, edit edges) }
  edges
}

// Extends the outline of the homes before `next` to that one.
inline fn extend(homes: [Home], next: Size, edit edges: List<Edge>) {
  while edges.last() is some(last) and height(homes, last, next) < 0 { _ = edges.pop() }

  corner = edges.last()?.above else 0
  var edge = Edge { below: corner, at: corner, above: corner }
  if edges.last() is some(last) and height(homes, last, next) == 0 {
    edge = last
    _ = edges.pop()
  }

  edge.above = next
  if homes[next].unit < homes[edge.at].unit { edge.at = next }
  edges.push(edge)
}

// It's positive if a home is above the edge's line, 0 if it's on it, and negative if it's under.
inline fn height(homes: [Home], edge: Edge, at: Size) -> i128 {
  (a, b, c) = (homes[edge.below], homes[edge.above], homes[at])
  i128(b.area - a.area) * (c.price - a.price) - i128(c.area - a.area) * (b.price - a.price)
}
