// Peels homes into convex layers, on a plot with area across and price upward.

import ./hull { HalfHull, Point }
import ./scoring { Home }

// `order` has the position of every home, a layer at a time from the outside in, and `layer_ends`
// says where in it each layer stops.
//
// A layer starts at its smallest home (the cheapest, if several are as small) and runs
// counterclockwise, so along its cheap side first. It has every home on its outline, even in the
// middle of an edge, which leaves the next layer strictly inside it. Homes with identical figures
// are next to each other, in the order that they were given.
//
// `runs` says where in `order` each set of those starts, by area and then by price, and
// `column_ends` says where in `runs` each area stops.
pub data Peeled { order: List<u32>, layer_ends: List<u32>, runs: List<u32>, column_ends: List<u32> }

pub fn peel(homes: [Home]) -> Peeled {
  require homes.size <= u32.max_value()

  plot = Plot(homes)
  var lower = HalfHull(plot.points, :lower), upper = HalfHull(plot.points, :upper)
  var peeled = Peeled {
    order: [],
    layer_ends: [],
    runs: List.filled(plot.points.size, u32(0)),
    column_ends: [],
  }

  for at, point in plot.points {
    if plot.points.get(at + 1)?.area != point.area { peeled.column_ends.push(u32(at + 1)) }
  }

  peeled.order.reserve(homes.size)
  while peeled.order.size < homes.size {
    var outline = join_halves(lower.outline(), upper.outline())
    for point in outline {
      peeled.runs[point] = u32(peeled.order.size)
      peeled.order.extend(plot.homes_at(point))
    }

    peeled.layer_ends.push(u32(peeled.order.size))

    outline.sort()
    lower.remove(outline)
    upper.remove(outline)
  }

  peeled
}

fn join_halves(take lower: List<u32>, upper: [u32]) -> List<u32> {
  // The halves share their two ends, and share everything if the points are all on one line.
  if lower != upper {
    for point in reverse upper[1..upper.size - 1] { lower.push(point) }
  }

  lower
}

// The distinct points in sorted order. Point i stands for the homes
// `sorted[starts[i]..starts[i + 1]]`.
type Plot { points: List<Point>, sorted: List<u32>, starts: List<u32> }

fn Plot.new(homes: [Home]) -> Plot {
  var sorted = List.filled_by(homes.size, at => u32(at))
  sorted.sort_by_int(at => homes[at].price)
  sorted.sort_by_int(at => homes[at].area)

  var points = List<Point>(), starts = List<u32>()
  for rank, at in sorted {
    point = Point { area: homes[at].area, price: homes[at].price }
    if points.last() == point { continue }
    points.push(point)
    starts.push(u32(rank))
  }

  starts.push(u32(homes.size))
  Plot { points, sorted, starts }
}

fn Plot.homes_at(self, point: u32) -> [u32] { @sorted[@starts[point]..@starts[point + 1]] }
