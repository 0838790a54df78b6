// Peels a plot into convex layers.

import ./hull { HalfHull, Point }
import ./plot { Arranged, Peeled, Plot }
import ./scoring { Home }
import ./sorting { Ranges }
import ./sweeping

// Plots the homes, peels the plot, and puts the homes in the order of its layers.
pub fn arrange(homes: [Home], ranges: Ranges) -> Arranged {
  plot = Plot(homes, ranges)
  peeled = peel(plot)
  plot.arrange(peeled)
}

fn peel(plot: Plot) -> Peeled {
  if sweeping.suits(plot) { sweeping.peel(plot) } else { peel_by_bridges(plot) }
}

// This takes O(n log n) time for any points.
fn peel_by_bridges(plot: Plot) -> Peeled {
  points = List.filled_by(plot.point_count(), at => {
    home = plot.home_at(at)
    Point { area: home.area, price: home.price }
  })

  var lower = HalfHull(points, :lower), upper = HalfHull(points, :upper), peeled = Peeled {}
  peeled.points.reserve_exact(points.size)
  while peeled.points.size < points.size {
    var outline = join_halves(lower.outline(), upper.outline())
    peeled.points.extend(outline)
    peeled.layer_ends.push(u32(peeled.points.size))

    outline.sort()
    lower.remove(outline)
    upper.remove(outline)
  }

  peeled
}

fn join_halves(take lower: List<u32>, upper: [u32]) -> List<u32> {
  // The halves share their two ends, and share everything if the points are all on one line.
  if lower != upper {
    for point in reverse upper[1..upper.size - 1] { lower.push(point) }
  }

  lower
}
