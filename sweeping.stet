// Peels a plot that has few columns, by sweeping across their two ends once for each layer.

import ./columns { Dot, Heads, can_be_dots }
import ./plot { Peeled, Plot }

// A layer takes the whole of its first and last columns, so c columns need at most c² / 4 steps. A
// step costs far less than a 128th of what peeling a point by bridges does.
pub fn suits(plot: Plot) -> Bool {
  columns = plot.column_ends.size
  i128(columns) * columns / 4 <= 128 * plot.point_count()
    and can_be_dots(plot.max_area, plot.max_price)
}

// The points that are left in a column.
type Rest { start: u32, end: u32 }

// The dear side is traced as the cheap side of a plot that's upside down.
type Sweep { plot: read Plot, rests: List<Rest>, cheap: Heads, dear: Heads }

pub simd fn peel(plot: Plot) -> Peeled {
  ends = plot.column_ends
  rests = List.filled_by(ends.size, at => Rest {
    start: if at == 0 { 0 } else { ends[at - 1] },
    end: ends[at],
  })

  cheap = Heads(rests.size, column => dot_at(plot, rests[column].start, 1.0))
  dear = Heads(rests.size, column => dot_at(plot, rests[column].end - 1, -1.0))

  var sweep = Sweep { plot, rests, cheap, dear }
  var peeled = Peeled {}
  var first = 0
  var last = ends.size - 1
  peeled.points.reserve_exact(plot.point_count())
  while first <= last {
    sweep.take_layer(first, last, edit peeled.points)
    peeled.layer_ends.push(u32(peeled.points.size))
    while first <= last and sweep.is_empty(first) { first += 1 }
    while first <= last and sweep.is_empty(last) { last -= 1 }
  }

  peeled
}

inline fn dot_at(plot: Plot, point: Size, sign: F64) -> Dot {
  home = plot.home_at(point)
  Dot { area: F64(home.area), price: sign * F64(home.price) }
}

inline fn Sweep.is_empty(self, column: Size) -> Bool { @rests[column].start == @rests[column].end }

// Takes out the layer that spans these columns: along the cheap side, up the last column, back
// along the dear side and down the first column.
inline fn Sweep.take_layer(edit self, first: Size, last: Size, edit points: List<u32>) {
  @cheap.retrace(first, last)
  @dear.retrace(first, last)
  for link in @cheap.chain {
    points.push(@rests[link.column].start)
    @rests[link.column].start += 1
  }

  for point in @rests[last].start..@rests[last].end { points.push(u32(point)) }
  @rests[last].end = @rests[last].start

  // A point is on both sides only at the ends, or if all of them are in a line.
  for link in reverse @dear.chain {
    if @is_empty(link.column) { continue }
    @rests[link.column].end -= 1
    points.push(@rests[link.column].end)
  }

  for point in reverse @rests[first].start..@rests[first].end { points.push(u32(point)) }
  @rests[first].end = @rests[first].start

  for at in 0..@cheap.chain.size { @find_head(@cheap.chain[at].column, is_cheap: true) }
  for at in 0..@dear.chain.size { @find_head(@dear.chain[at].column, is_cheap: false) }
}

inline fn Sweep.find_head(edit self, column: Size, is_cheap: Bool) {
  if @is_empty(column) {
    @cheap.set_price(column, F64.infinity())
    @dear.set_price(column, F64.infinity())
  } else if is_cheap {
    @cheap.set_price(column, dot_at(@plot, @rests[column].start, 1.0).price)
  } else {
    @dear.set_price(column, dot_at(@plot, @rests[column].end - 1, -1.0).price)
  }
}
