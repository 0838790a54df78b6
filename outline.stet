// Traces the cheap side of the hull of any homes, in about the time that it takes to sort them.

part proofs/outline

import ./convexity { stands_for, turn }
import ./scoring { Home }

// A straight part of the outline, as positions in the list that was traced. It goes from `below`
// to `above`, and `at` has the lowest unit number of all the homes on it.
pub data Edge { below: Size, at: Size, above: Size }

pub spec fn grows(homes: [Home]) -> Bool {
  every j in 0..homes.size {
    every i in 0..j { homes[i].area < homes[j].area }
  }
}

// Whether the edge is as its type describes, as far as the homes before `end` go.
pub spec fn is_edge(homes: [Home], edge: Edge, end: Int) -> Bool {
  edge.below < edge.above < end <= homes.size
    and edge.at < end
    and turn(homes[edge.below], homes[edge.above], homes[edge.at]) == 0
    and every at in 0..end { is_over(homes, edge, at) }
}

// Whether a home is above the edge's line, or else on the edge itself.
pub spec fn is_over(homes: [Home], edge: Edge, at: Int) -> Bool {
  0 <= at < homes.size and max(edge.below, max(edge.at, edge.above)) < homes.size and {
    over = turn(homes[edge.below], homes[edge.above], homes[at])
    over > 0
      or (over == 0 and edge.below <= at <= edge.above and homes[edge.at].unit <= homes[at].unit)
  }
}

// Where the last of these edges stops.
pub spec fn corner_of(edges: [Edge]) -> Int { edges.last()?.above else 0 }

// Whether the edges are right, and join up from the first home to the last.
pub spec fn is_outline(homes: [Home], edges: [Edge]) -> Bool {
  is_chain(homes, edges, homes.size) and corner_of(edges) == max(homes.size - 1, 0)
}

// The cheapest home of each size, from the smallest up. Of twins, it has the lowest unit number.
pub fn cheapest_of_each_size(take homes: List<Home>) -> List<Home> {
  claim grows(result) and every home in result { (old homes).has(home) }
  claim every home in old homes {
    any first in result { stands_for(first, home) }
  }

  homes.sort_by(home => (home.area, home.price, home.unit))
  homes.dedup_by(home => home.area)
  homes
}

// This is Andrew's monotone chain. Each home has to be larger than the one before.
pub fn edges_of(homes: [Home]) -> List<Edge> {
  proved require grows(homes)
  claim is_outline(homes, result)

  var edges = List<Edge>()
  for next in 1..homes.size { extend(homes, next, edit edges) }

  edges
}

// Extends the outline of the homes before `next` to that one.
inline fn extend(homes: [Home], next: Size, edit edges: List<Edge>) {
  proved require grows(homes) and next < homes.size
  proved require is_chain(homes, edges, next) and corner_of(edges) == next - 1
  claim is_chain(homes, edges, next + 1) and corner_of(edges) == next

  while edges.last() is some(last) and height(homes, last, next) < 0 {
    // Every home past the last corner is above the line from that corner to the new home.
    invariant is_chain(homes, edges, next) and clears(homes, corner_of(edges), next)

    proof drops_edge(homes, last, next)
    _ = edges.pop()
  }

  spec before = edges
  corner = edges.last()?.above else 0
  var edge = Edge { below: corner, at: corner, above: corner }
  if edges.last() is some(last) and height(homes, last, next) == 0 {
    edge = last
    _ = edges.pop()
  }

  edge.above = next
  if homes[next].unit < homes[edge.at].unit { edge.at = next }
  proof joins(homes, before, next, edge)
  edges.push(edge)
}

// It's positive if a home is above the edge's line, 0 if it's on it, and negative if it's under.
inline fn height(homes: [Home], edge: Edge, at: Size) -> i128 {
  claim result == turn(homes[edge.below], homes[edge.above], homes[at])

  (a, b, c) = (homes[edge.below], homes[edge.above], homes[at])
  i128(b.area - a.area) * (c.price - a.price) - i128(c.area - a.area) * (b.price - a.price)
}
