// The homes as points on a plot, with area across and price upward.

import ./scoring { Amount, Home }

// Homes with identical figures share a point. Points are numbered in order of area and then of
// price, and those of one area make a column.
pub type Plot {
  homes: [Home],
  // Point i stands for the homes at the positions `sorted[starts[i]..starts[i + 1]]`.
  sorted: List<u32>,
  starts: List<u32>,
  // The point at which each column stops.
  pub readonly column_ends: List<u32>,
  pub readonly max_area: Amount,
  pub readonly max_price: Amount,
}

// The homes have to be in order of unit number.
pub fn Plot.new(homes: [Home]) -> Plot {
  var sorted = List.filled_by(homes.size, at => u32(at))
  sorted.sort_by_int(at => homes[at].price)
  sorted.sort_by_int(at => homes[at].area)

  var starts = List<u32>(), column_ends = List<u32>(), max_area = 0, max_price = 0
  for rank, at in sorted {
    home = homes[at]
    if rank > 0 and home.has_figures_of(homes[sorted[rank - 1]]) { continue }
    if rank > 0 and home.area != max_area { column_ends.push(u32(starts.size)) }
    starts.push(u32(rank))
    max_area = home.area
    max_price = max(max_price, home.price)
  }

  if not homes.is_empty() { column_ends.push(u32(starts.size)) }
  starts.push(u32(homes.size))
  Plot { homes, sorted, starts, column_ends, max_area, max_price }
}

pub fn Plot.point_count(self) -> Size { @starts.size - 1 }

// The first of the homes at a point.
pub inline fn Plot.home_at(self, point: Size) -> Home { @homes[@sorted[@starts[point]]] }

// The positions of all the homes at a point, in order of unit number.
pub inline fn Plot.positions_at(self, point: Size) -> [u32] {
  @sorted[@starts[point]..@starts[point + 1]]
}

// `points` has every point, a layer at a time from the outside in, and `layer_ends` says where in
// it each layer stops.
//
// A layer starts at its smallest point (the cheapest, if several are as small) and runs
// counterclockwise, so along its cheap side first. It has every point on its outline, even in the
// middle of an edge, which leaves the next layer strictly inside it.
pub data Peeled { points: List<u32> = [], layer_ends: List<u32> = [] }
