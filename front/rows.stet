// How the front's layers are stored and searched.
//
// Each layer has a row of *places*, with its points from the smallest area up, and *stops* in the
// spare places on either side. Each figure has a list of its own, for vector instructions to read.

import masks
import ../columns { Dot, exact_limit, whole }
import ../layers { Layers }
import ../scoring { Rate }

// Each layer has a home that beats all those behind it, so the front has at least this many of the
// best homes at any rate.
pub const depth_count = 10

// Rows start with room for this many points, and double when a layer fills one. Past `max_width`, a
// sale would move too much, and the index does without a front.
const min_width = 32
const max_width = 8192

// There are at least this many stops before and after each layer, so that a block of places can be
// read or moved with no test for where the layer ends.
pub const margin = 16

pub type Depth = Int where 0 <= it < depth_count
pub type Place = Int where 0 <= it <= margin + depth_count * (max_width + margin)
type Length = Int where 0 <= it < max_width
type Width = Int where min_width <= it <= max_width

// The unsold homes of a run.
pub data Spot {
  // The positions of the first two. If there's only one, they're the same.
  first: u32,
  second: u32,
  // A stop has none.
  count: u32,
  column: u32,
}

// The spot for the run that starts at this position.
pub inline fn Spot.new(layers: Layers, start: Size, column: Size) -> Spot {
  var spot = Spot { ..stop, column: u32(column) }
  for at in reverse start..layers.run_from(start).end {
    if layers.is_sold(at) { continue }
    spot.second = if spot.count == 0 { u32(at) } else { spot.first }
    spot.first = u32(at)
    spot.count += 1
  }

  spot
}

// What's left once the home at this position has been sold, which can't have been the last.
pub inline fn Spot.without(self, layers: Layers, sold: u32) -> Spot {
  var rest = Spot {
    ..self,
    first: if sold == @first { @second } else { @first },
    count: @count - 1,
  }

  if rest.count == 1 {
    rest.second = rest.first
  } else if sold <= @second {
    rest.second =
      u32(layers.unsold_twin(@second + Int(sold == @first)) else panic("two homes are left"))
  }

  rest
}

// A stop is larger than any home, infinitely dear, and at the top of an infinite slope.
const stop = Spot { first: 0, second: 0, count: 0, column: 0 }
const stop_area = F64(exact_limit)

pub type Rows {
  pub readonly areas: List<F64>,
  pub readonly prices: List<F64>,
  // The slope from each place to the next.
  slopes: List<F32>,
  pub spots: List<Spot>,
  width: Width,
  sizes: [Length; depth_count],
}

// A place has two F64s, an F32 and a Spot.
const place_bytes = 36

// Empty rows, unless they'd take more than `room` bytes.
pub fn Rows.within(room: Size, width: Width = min_width) -> Rows? {
  places = margin + depth_count * (width + margin)
  if places * place_bytes > room { return none }

  Rows {
    areas: List.filled(places, stop_area),
    prices: List.filled(places, F64.infinity()),
    slopes: List.filled(places, F32.infinity()),
    spots: List.filled(places, stop),
    width,
    sizes: [0; depth_count],
  }
}

// A layer's points are at the places start..end.
pub inline fn Rows.start(self, depth: Depth) -> Place { margin + depth * (@width + margin) }

pub inline fn Rows.end(self, depth: Depth) -> Place { @start(depth) + @sizes[depth] }

pub inline fn Rows.is_stop(self, at: Place) -> Bool { @prices[at] == F64.infinity() }

pub inline fn Rows.dot(self, at: Place) -> Dot { Dot { area: @areas[at], price: @prices[at] } }

// The first of a layer's points that has its highest score, or a stop if it has none.
pub fn Rows.exact_peak(self, depth: Depth, rise: Int, run: Int) -> Place {
  start = @start(depth)
  start + max(@sizes[depth] - 1, 0).partition_point(offset => {
    (left, right) = (@dot(start + offset), @dot(start + offset + 1))
    i128(whole(right.price - left.price)) * run < i128(whole(right.area - left.area)) * rise
  })
}

// The steepness of an edge or a rate, rounded. Rounding never reverses an order, so two slopes that
// differ compare just as the exact fractions do.
pub inline fn slope_of(rise: F64, run: F64) -> F32 { F32(rise / run) }

// The first point that's followed by this slope or a steeper one. That's the `exact_peak`, unless
// `is_level` says that rounding may have hidden a difference.
pub inline fn Rows.climb(self, depth: Depth, slope: F32) -> Place {
  @pass_low(depth, @slopes, each => each < slope)
}

// The first of a layer's places whose figure isn't low, given that all the low ones come first. A
// binary search narrows it to one block of places, which are then tested all at once.
inline fn Rows.pass_low<T: Plain>(
  self,
  depth: Depth,
  figures: [T],
  is_low: fn(T) -> Bool,
) -> Place {
  var start = @start(depth), width: Int = @width
  while width > min_width {
    width /= 2
    start = if is_low(figures[start + width - 1]) { start + width } else { start }
  }

  block = figures[start..start + min_width]
  start + masks.bitmask_x32(at => is_low(block[at])).count_ones()
}

pub inline fn Rows.is_level(self, at: Place, slope: F32) -> Bool { @slopes[at] == slope }

// The same as `exact_peak`, for a rise and a run that are whole numbers.
pub inline fn Rows.peak(self, depth: Depth, rise: F64, run: F64) -> Place {
  slope = slope_of(rise, run)
  at = @climb(depth, slope)
  if @is_level(at, slope) { @exact_peak(depth, whole(rise), whole(run)) } else { at }
}

// The same, for a rate of any size.
pub inline fn Rows.peak_at(self, depth: Depth, rate: Rate) -> Place {
  if -exact_limit < rate.price < exact_limit and rate.area < exact_limit {
    return @peak(depth, F64(rate.price), F64(rate.area))
  }

  @exact_peak(depth, rate.price, rate.area)
}

// The place in a layer that has this dot, if any does.
pub inline fn Rows.find(self, depth: Depth, dot: Dot) -> Place? {
  at = @pass_low(depth, @areas, area => area < dot.area)
  if (@areas[at] == dot.area) & (@prices[at] == dot.price) { at } else { none }
}

// Whether a layer's row can take this many more points.
pub inline fn Rows.has_room(self, depth: Depth, more: Int) -> Bool { @sizes[depth] + more < @width }

// The same layers in rows of twice the width, if that's allowed. All places change.
pub fn Rows.widened(self, room: Size) -> Rows? {
  if @width == max_width { return none }

  var wide = try Rows.within(room, 2 * @width)
  wide.sizes = @sizes
  for depth in 0..depth_count {
    (from, to) = (@start(depth), wide.start(depth))
    wide.areas[to..to + @width].copy_from(@areas[from..from + @width])
    wide.prices[to..to + @width].copy_from(@prices[from..from + @width])
    wide.slopes[to..to + @width].copy_from(@slopes[from..from + @width])
    wide.spots[to..to + @width].copy_from(@spots[from..from + @width])
  }

  wide
}

// Moves the points of a layer from one place onward, so that they start at another. The places that
// this opens up have to be filled, and then joined.
pub inline fn Rows.shift(edit self, depth: Depth, from: Place, to: Place) {
  end = @end(depth)
  move(edit @areas, from, to, end, stop_area)
  move(edit @prices, from, to, end, F64.infinity())
  move(edit @slopes, from, to, end, F32.infinity())
  move(edit @spots, from, to, end, stop)
  @sizes[depth] += to - from
}

inline fn move<T: Plain>(edit items: [T], from: Place, to: Place, end: Place, at_stop: T) {
  if end - min(from, to) <= margin {
    // A whole block is quicker to move, and brings the stops to cover what's left behind.
    var block = [at_stop; margin]
    block.copy_from(items[from..from + margin])
    items[to..to + margin].copy_from(block)
  } else if from != to {
    items.copy_items(from, to, end - from)
    for at in end + to - from..end { items[at] = at_stop }
  }
}

pub inline fn Rows.put(edit self, at: Place, dot: Dot, spot: Spot) {
  @areas[at] = dot.area
  @prices[at] = dot.price
  @spots[at] = spot
}

// Works out the slopes into, between and out of the new points at start..end.
pub inline fn Rows.join(edit self, start: Place, end: Place) {
  for at in start - 1..end {
    (left, right) = (@dot(at), @dot(at + 1))
    slope = slope_of(right.price - left.price, right.area - left.area)
    @slopes[at] = if @is_stop(at) { F32.infinity() } else { slope }
  }
}
