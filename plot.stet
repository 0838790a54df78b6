// The homes as points on a plot, with area across and price upward.

import masks
import parallel
import ./scoring { Amount, Home }
import ./sorting { Ranges }

// Homes with identical figures share a point. Points are numbered in order of area and then of
// price, and those of one area make a column.
pub type Plot {
  pub readonly homes: [Home],
  // Point i stands for the homes at the positions `sorted[starts[i]..starts[i + 1]]`.
  sorted: List<u32>,
  starts: List<u32>,
  // The point at which each column stops.
  pub readonly column_ends: List<u32>,
  pub readonly max_area: Amount,
  pub readonly max_price: Amount,
}

// How many homes or points a core is given at a time.
const share = 1 << 15

pub fn Plot.new(homes: [Home], ranges: Ranges) -> Plot {
  claim result.homes == homes

  sorted = sorting.by_figures(homes, ranges)
  var blocks = List.filled(homes.size.ceil_div(64), Breaks { points: 0, columns: 0 })
  blocks.parallel_chunks(share / 64, (first, edit own) => {
    for at, edit block in own { block = breaks(homes, sorted, 64 * (first + at)) }
  })

  var starts = List<u32>(), column_ends = List<u32>()
  starts.reserve_exact(blocks.sum(block => block.points.count_ones()) + 1)
  for at, block in blocks {
    var rest = block.points
    while rest != 0 {
      bit = masks.first_set_bit(rest)
      if ((block.columns >> bit) & 1) != 0 { column_ends.push(u32(starts.size)) }
      starts.push(u32(64 * at + bit))
      rest = masks.clear_first_set_bit(rest)
    }
  }

  if not homes.is_empty() { column_ends.push(u32(starts.size)) }
  starts.push(u32(homes.size))
  Plot {
    homes,
    sorted,
    starts,
    column_ends,
    max_area: max(ranges.area.high, 0),
    max_price: max(ranges.price.high, 0),
  }
}

// A bit for each of 64 homes in a row, to say if it starts a point, or follows the end of a column.
type Breaks { points: u64, columns: u64 }

fn breaks(homes: [Home], sorted: [u32], start: Size) -> Breaks {
  var points = u64(start == 0), columns: u64 = 0, last = homes[sorted[max(start - 1, 0)]]
  for bit, position in sorted[start..].first_items(64) {
    if sorted.get(start + bit + 32) is some(ahead) { homes.prefetch(ahead) }
    home = homes[position]
    columns |= u64(home.area != last.area) << bit
    points |= u64(home.price != last.price) << bit
    last = home
  }

  Breaks { points: points | columns, columns }
}

pub fn Plot.point_count(self) -> Size { @starts.size - 1 }

// The first of the homes at a point.
pub inline fn Plot.home_at(self, point: Size) -> Home { @homes[@sorted[@starts[point]]] }

// `points` has every point, a layer at a time from the outside in, and `layer_ends` says where in
// it each layer stops.
//
// A layer starts at its smallest point (the cheapest, if several are as small) and runs
// counterclockwise, so along its cheap side first. It has every point on its outline, even in the
// middle of an edge, which leaves the next layer strictly inside it.
pub data Peeled { points: List<u32> = [], layer_ends: List<u32> = [] }

// The homes in the order of their layers, and where in that each layer stops. `runs` says where
// each point's homes start, and `column_ends` where in `runs` each column stops.
pub data Arranged {
  homes: List<Home>,
  layer_ends: List<u32>,
  runs: List<u32>,
  column_ends: List<u32>,
}

pub fn Plot.arrange(take self, peeled: Peeled) -> Arranged {
  claim result.homes.size == (old self).homes.size
  claim every home in result.homes { (old self).homes.has(home) }

  var runs = List.filled(@point_count(), u32(0)), size: u32 = 0
  for point in peeled.points {
    runs[point] = size
    size += @starts[point + 1] - @starts[point]
  }

  layer_ends = peeled.layer_ends.map(end => start_of(peeled.points, runs, end, size))
  parts = peeled.points.size.ceil_div(share)
  bounds = List.filled_by(parts + 1, part => Int(start_of(peeled.points, runs, part * share, size)))
  if bounds[0] != 0 or bounds[parts] != @homes.size { panic("the layers don't have every point") }

  var homes = List.filled(@homes.size, Home { unit: 0, price: 0, area: 0 })
  parallel.parts(edit homes, bounds, (part, edit own) => {
    @gather(peeled.points.chunk_up_to(part, share), edit own)
  })

  Arranged { homes, layer_ends, runs, column_ends: take @column_ends }
}

// Where the homes of `points[at]` start, or `size` if that's past the last point.
fn start_of(points: [u32], runs: [u32], at: Size, size: u32) -> u32 {
  if points.get(at) is some(point) { runs[point] } else { size }
}

// Copies out the homes at these points. Their positions are listed first, so that the reads, which
// miss the cache, don't wait for each other.
fn Plot.gather(self, points: [u32], edit homes: [Home]) {
  claim every home in homes { @homes.has(home) }

  var positions = List.filled(homes.size + 3, u32(0)), size = 0
  for point in points {
    (start, end) = (Int(@starts[point]), Int(@starts[point + 1]))
    if end - start <= 4 and start + 4 <= @sorted.size {
      // Most points have few homes, and a copy of a fixed size takes no branch.
      positions[size..size + 4].copy_from(@sorted[start..start + 4])
    } else {
      positions[size..size + end - start].copy_from(@sorted[start..end])
    }

    size += end - start
  }

  for at, edit home in homes { home = @homes[positions[at]] }
}
