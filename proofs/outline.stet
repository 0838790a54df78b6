// Why no home is under an edge of the outline.

part of outline

// Whether the edges join up from the first home, and each is right about the homes before `end`.
spec fn is_chain(homes: [Home], edges: [Edge], end: Int) -> Bool {
  end <= homes.size and every i in 0..edges.size {
    edges[i].below == corner_of(edges[..i]) and is_edge(homes, edges[i], end)
  }
}

// Whether the homes between `corner` and `next` are all above the line that joins those two.
spec fn clears(homes: [Home], corner: Int, next: Int) -> Bool {
  0 <= corner < next < homes.size
    and every at in corner + 1..next { turn(homes[corner], homes[next], homes[at]) > 0 }
}

// How high `p` is over the line from `a` to `c`, by the heights over the line from `a` to `b`.
proof fn swing(a: Home, b: Home, c: Home, p: Home) {
  require a.area < b.area, a.area < c.area
  claim if turn(a, b, c) < 0 and turn(a, b, p) >= 0 and p.area > a.area { turn(a, c, p) > 0 }
  claim if turn(a, b, c) == 0 {
    (turn(a, c, p) > 0) == (turn(a, b, p) > 0) and (turn(a, c, p) == 0) == (turn(a, b, p) == 0)
  }

  prove turn(a, c, p) * (b.area - a.area)
    == turn(a, b, p) * (c.area - a.area) - turn(a, b, c) * (p.area - a.area)
}

// If the outline bends upward at `b`, then the homes before that are above the new edge's line.
proof fn bend(a: Home, b: Home, c: Home, p: Home) {
  require a.area < b.area < c.area, turn(a, b, c) > 0, turn(a, b, p) >= 0, p.area < b.area
  claim turn(b, c, p) > 0

  prove turn(b, c, p) * (b.area - a.area)
    == turn(a, b, p) * (c.area - b.area) + turn(a, b, c) * (b.area - p.area)
}

// A larger home that isn't under the edge from `c` to `d` is above any earlier edge's line.
proof fn stays_above(a: Home, b: Home, c: Home, d: Home, next: Home) {
  require a.area < b.area < d.area < next.area, c.area < d.area
  require turn(a, b, d) > 0, turn(c, d, b) >= 0, turn(c, d, next) >= 0
  claim turn(a, b, next) > 0

  prove turn(b, d, next) * (d.area - c.area)
    == turn(c, d, next) * (d.area - b.area) + turn(c, d, b) * (next.area - d.area)
  prove turn(a, b, next) * (d.area - b.area)
    == turn(b, d, next) * (b.area - a.area) + turn(a, b, d) * (next.area - b.area)
}

proof fn drops_edge(homes: [Home], edge: Edge, next: Int) {
  require grows(homes), is_edge(homes, edge, next), next < homes.size
  require turn(homes[edge.below], homes[edge.above], homes[next]) < 0
  claim clears(homes, edge.below, next)

  prove every at in edge.below + 1..next {
    turn(homes[edge.below], homes[next], homes[at]) > 0
  } by {
    swing(homes[edge.below], homes[edge.above], homes[next], homes[at])
  }
}

proof fn keeps_edge(homes: [Home], edge: Edge, last: Edge, next: Int) {
  require grows(homes), is_edge(homes, edge, next), is_edge(homes, last, next), next < homes.size
  require edge.above < last.above, turn(homes[last.below], homes[last.above], homes[next]) >= 0
  claim is_edge(homes, edge, next + 1)

  stays_above(
    homes[edge.below],
    homes[edge.above],
    homes[last.below],
    homes[last.above],
    homes[next],
  )
}

// `edge` is the last of `edges` drawn out to `next` if that's in line with it, or else a new one.
proof fn joins(homes: [Home], edges: [Edge], next: Int, edge: Edge) {
  spec corner = corner_of(edges)

  require grows(homes), is_chain(homes, edges, next), clears(homes, corner, next)
  require if edges.last() is some(last) {
    turn(homes[last.below], homes[last.above], homes[next]) >= 0
  }

  spec is_in_line =
    edges.last() is some(last) and turn(homes[last.below], homes[last.above], homes[next]) == 0
  spec kept = if is_in_line { edges[..edges.size - 1] } else { edges }
  spec lowest = if is_in_line { edges[edges.size - 1].at } else { corner }

  require edge.below == corner_of(kept), edge.above == next
  require edge.at == if homes[next].unit < homes[lowest].unit { next } else { lowest }

  claim is_chain(homes, kept + [edge], next + 1)

  if edges.last() is some(last) {
    (a, b) = (homes[last.below], homes[last.above])
    prove every i in 0..kept.size { is_edge(homes, edges[i], next + 1) } by {
      if i < edges.size - 1 {
        corners_rise(homes, edges, next, i, edges.size - 1)
        keeps_edge(homes, edges[i], last, next)
      }
    }

    prove every at in 0..=next { is_over(homes, edge, at) } by {
      if is_in_line {
        swing(a, b, homes[next], homes[at])
      } else if at < corner {
        bend(a, b, homes[next], homes[at])
      }
    }

    if is_in_line { swing(a, b, homes[next], homes[last.at]) }
  }
}

proof fn corners_rise(homes: [Home], edges: [Edge], end: Int, i: Int, j: Int) {
  decreases j
  require is_chain(homes, edges, end), 0 <= i < j < edges.size
  claim edges[i].above < edges[j].above

  if i < j - 1 { corners_rise(homes, edges, end, i, j - 1) }
}
