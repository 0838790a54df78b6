// The outer convex layers of the homes that are still for sale.
//
// Buyers take the best homes first, so sales eat through hundreds of the index's own layers, and a
// search would have to look into each. The front is what peeling the unsold homes again would give,
// but only to a small depth, and only along the cheap side, where the best homes are. When a point
// sells out, its gap is filled from the next layer, that one's from the next, and the last one's
// from the stock.

import masks
import ./columns { Head, Link }
import ./layers { Layers }
import ./scoring { Home, Rate, break_even }
import ./stock { Stock }

// Each layer has a home that beats all those behind it, so the front has at least this many of the
// best homes at any rate.
pub const depth_count = 10

// A layer's row starts this wide, and doubles when a layer outgrows it. Past `max_stride`, a sale
// would move too much, and the index does without a front.
const min_stride = 32
pub const max_stride = 1024

// A run that has an unsold home, or else a *stop*, which marks the end of a layer.
pub data Spot {
  head: Head,
  // The positions of its first two unsold homes. If it has only one, they're the same.
  first: u32,
  second: u32,
  column: u32,
  // How many unsold homes it has, counting no further than 3. A stop has none.
  count: u32,
}

const stop = Spot { head: Head { area: 0, price: 0 }, first: 0, second: 0, column: 0, count: 0 }

pub fn Spot.is_stop(self) -> Bool { @count == 0 }

fn Spot.link(self) -> Link? {
  if @is_stop() { none } else { Link { head: @head, column: @column } }
}

// The spot for the unsold homes of a run from this position on, if there are any.
fn Spot.of(layers: Layers, link: Link, at: Size) -> Spot? {
  run = layers.run_from(at)
  first = try layers.first_unsold(run)
  second = layers.first_unsold(run.after(first))
  has_third = second is some(twin) and layers.first_unsold(run.after(twin)) is not none
  Spot {
    head: link.head,
    first: u32(first),
    second: u32(second else first),
    column: u32(link.column),
    count: u32(1 + Int(second is not none) + Int(has_third)),
  }
}

// The steepness of an edge or a rate, rounded. Rounding never reverses an order, so two slopes that
// differ compare just as the exact fractions do. It's none if a number is too large to start exact.
pub inline fn slope_of(rate: Rate) -> F32? {
  if -(1 << 53) < rate.price < 1 << 53 and rate.area < 1 << 53 {
    slope(rate.price, rate.area)
  } else {
    none
  }
}

inline fn slope(rise: Int, run: Int) -> F32 { F32(F64(rise) / F64(run)) }

inline fn slope_between(left: Head, right: Head) -> F32 {
  slope(right.price - left.price, right.area - left.area)
}

// Each layer has a row of `stride` places: a stop, its spots from the smallest area up, and a stop.
pub type Front {
  pub readonly spots: List<Spot>,
  // The slope from each spot to the next. It's minus infinity from a first stop to a spot, and
  // infinity from a layer's last spot to the end of its row.
  slopes: List<F32>,
  stride: Size,
  sizes: [Size; depth_count],
  // The rate at which each spot of the outer layer breaks even with the next.
  pub readonly rates: List<Rate>,
  pub readonly stock: Stock,
  // This is scratch space, for the spots on their way out of the stock.
  fresh: List<Spot> = [],
}

// It's none if a layer is too long.
pub fn Front.of(layers: Layers, take stock: Stock) -> Front? {
  var front = Front {
    spots: List.filled(depth_count * min_stride, stop),
    slopes: List.filled(depth_count * min_stride, F32.infinity()),
    stride: min_stride,
    sizes: [0; depth_count],
    rates: [Rate(0), Rate(0)],
    stock,
  }

  for depth in 0..depth_count {
    if not front.refill(layers, depth, 1, 1) { return none }
  }

  front
}

// The number of spots in a layer.
pub fn Front.size(self, depth: Size) -> Size { @sizes[depth] }

// The place of a layer's first spot that has its highest score, or of a stop if it's empty.
pub fn Front.exact_peak(self, depth: Size, rise: Int, run: Int) -> Size {
  row = @spots[depth * @stride..]
  climb = @sizes[depth].partition_point(at => {
    (left, right) = (row[at].head, row[at + 1].head)
    at == 0 or i128(right.price - left.price) * run < i128(right.area - left.area) * rise
  })

  depth * @stride + climb
}

// The same as `exact_peak`, given the slope of rise / run, and usually without a branch.
pub inline fn Front.peak(self, depth: Size, rise: Int, run: Int, slope: F32) -> Size {
  var start = depth * @stride, width = @stride
  while width > min_stride {
    width /= 2
    start += width * Int(@slopes[start + width - 1] < slope)
  }

  window = @slopes[start..start + min_stride]
  climb = masks.bitmask_x32(at => window[at] < slope).count_ones()
  if window[climb] == slope { @exact_peak(depth, rise, run) } else { start + climb }
}

// Call this once the home at a position has been marked as sold. It returns false if a layer has
// grown too long, and then the front mustn't be used again.
pub simd fn Front.note_sale(edit self, layers: Layers, position: Size) -> Bool {
  home = layers.homes[position]
  (depth, at) = @find(home) else {
    @stock.note_sale(layers, home)
    return true
  }

  edit spot = @spots[depth * @stride + at]
  if spot.count == 1 { return @remove(layers, depth, at) }

  if spot.count == 2 {
    other = if spot.first == position { spot.second } else { spot.first }
    spot = Spot { ..spot, first: other, second: other, count: 1 }
  } else {
    link = Link { head: spot.head, column: spot.column }
    spot = Spot.of(layers, link, spot.first) else panic("the run has two homes left")
  }

  true
}

// The depth of the spot that has this home's figures, and its place in that row.
inline fn Front.find(self, home: Home) -> (Size, Size)? {
  for depth in 0..depth_count {
    row = @spots[depth * @stride..]
    var at = 1, left = @sizes[depth]
    if left == 0 { break }
    while left > 1 {
      half = left / 2
      at += half * Int(row[at + half].head.area <= home.area)
      left -= half
    }

    if (row[at].head.area == home.area) & (row[at].head.price == home.price) { return (depth, at) }
  }

  none
}

// Takes out a spot, and fills each layer's gap from the one behind it.
inline fn Front.remove(edit self, layers: Layers, from_depth: Size, at: Size) -> Bool {
  var start = at, end = at + 1
  for depth in from_depth..depth_count - 1 {
    row = depth * @stride
    (from, to) = @uncovered(depth + 1, @spots[row + start - 1], @spots[row + end])
    if not @resize_gap(depth, start, end, to - from) { return false }

    for offset in 0..to - from {
      @spots[depth * @stride + start + offset] = @spots[(depth + 1) * @stride + from + offset]
    }

    @join(depth, start, start + to - from)
    if from == to { return true }
    (start, end) = (from, to)
  }

  @refill(layers, depth_count - 1, start, end)
}

// The places in a layer's row that a gap between two spots of the layer before it uncovers.
inline fn Front.uncovered(self, depth: Size, left: Spot, right: Spot) -> (Size, Size) {
  size = @sizes[depth]
  if size == 0 or (left.is_stop() and right.is_stop()) { return (1, size + 1) }

  // If any spot is uncovered then this one is, and the others are on either side of it.
  row = @spots[depth * @stride..]
  var from = 1
  if left.is_stop() {
    if row[from].head.area >= right.head.area { return (1, 1) }
  } else if right.is_stop() {
    from = size
    if row[from].head.area <= left.head.area { return (1, 1) }
  } else {
    (rise, run) = (right.head.price - left.head.price, right.head.area - left.head.area)
    from = @peak(depth, rise, run, slope(rise, run)) - depth * @stride
    if row[from].head.is_above(left.head, right.head) { return (1, 1) }
  }

  var to = from + 1
  while from > 1 and not row[from - 1].head.is_above(left.head, row[from].head) { from -= 1 }
  while to <= size and not row[to].head.is_above(row[to - 1].head, right.head) { to += 1 }
  (from, to)
}

// Replaces the places start..end of a layer's row with what the stock has there.
fn Front.refill(edit self, layers: Layers, depth: Size, start: Size, end: Size) -> Bool {
  (left, right) = (@spots[depth * @stride + start - 1], @spots[depth * @stride + end])
  @fresh.clear()
  @stock.take_between(layers, left.link(), right.link(), (link, at) => {
    @fresh.push(Spot.of(layers, link, at) else panic("a column's head is unsold"))
  })

  if not @resize_gap(depth, start, end, @fresh.size) { return false }
  for offset, spot in @fresh { @spots[depth * @stride + start + offset] = spot }
  @join(depth, start, start + @fresh.size)
  true
}

// Moves the rest of a row so that `count` places stand where start..end did, if it can hold them.
inline fn Front.resize_gap(edit self, depth: Size, start: Size, end: Size, count: Size) -> Bool {
  if count == end - start { return true }

  old_size = @sizes[depth]
  size = old_size - (end - start) + count
  while size + 2 > @stride {
    if @stride == max_stride { return false }
    @widen()
  }

  row = depth * @stride
  tail = old_size + 2 - end
  @spots.copy_items(row + end, row + start + count, tail)
  @slopes.copy_items(row + end, row + start + count, tail)
  for at in size + 2..old_size + 1 { @slopes[row + at] = F32.infinity() }
  if depth == 0 {
    @rates.replace_range(start, end, List.filled(count, Rate(0)))
  }

  @sizes[depth] = size
  true
}

fn Front.widen(edit self) {
  var spots = List.filled(2 * @spots.size, stop)
  var slopes = List.filled(2 * @slopes.size, F32.infinity())
  for row in 0..@spots.size by @stride {
    spots[2 * row..2 * row + @stride].copy_from(@spots[row..row + @stride])
    slopes[2 * row..2 * row + @stride].copy_from(@slopes[row..row + @stride])
  }

  @spots = spots
  @slopes = slopes
  @stride *= 2
}

// Works out the edges into, between and out of the new spots at start..end of a layer's row.
inline fn Front.join(edit self, depth: Size, start: Size, end: Size) {
  row = depth * @stride
  for at in row + start - 1..row + end {
    (left, right) = (@spots[at], @spots[at + 1])
    if right.is_stop() {
      @slopes[at] = F32.infinity()
    } else if left.is_stop() {
      @slopes[at] = -F32.infinity()
    } else {
      @slopes[at] = slope_between(left.head, right.head)
      if depth == 0 {
        @rates[at] = Rate(right.head.price - left.head.price, right.head.area - left.head.area)
      }
    }
  }
}
