// Finds the cheap side of a hull from one point for each size of home.
//
// Real homes come in far fewer sizes than there are homes. All those of one size stand in a
// *column* on the plot, and only the column's *head*, its cheapest home, can be on the cheap side.

import masks
import ./scoring { Amount }

// An F64 holds every whole number up to twice this. So figures that stay below it, and their sums
// and differences, are exact, and can be worked out in vectors.
pub const exact_limit = 1 << 52

// Whether homes whose figures go no higher than these can be `Dot`s.
pub fn can_be_dots(max_area: Amount, max_price: Amount) -> Bool {
  // Real homes can, in any currency and any unit of area.
  claim if max_area < 1_000_000 and max_price < 1_000_000_000_000_000 { result }

  // No figure is too large for an F64.
  claim if result { max(max_area, max_price) < 1 << 52 }

  max_area < exact_limit and max_price < exact_limit
}

// A point on the plot, whose figures are whole numbers. An infinite price stands for no point.
pub data Dot { area: F64, price: F64 }

pub inline fn whole(figure: F64) -> Int { figure.to_int() else panic("a dot's figures are whole") }

// Whether this is on or under the line through two others, of which `left` is the smaller. It's
// false if there's no such point.
pub inline fn Dot.reaches(self, left: Dot, right: Dot) -> Bool {
  height = @rough_height(left, right)
  if height != 0.0 { return height < 0.0 }

  i128(whole(@price - left.price)) * whole(right.area - left.area)
    <= i128(whole(right.price - left.price)) * whole(@area - left.area)
}

// It's positive if this is above that line, and negative if it's under. Rounding never reverses the
// order of the two products, but it may make them level, so 0 only means on the line or near it.
inline fn Dot.rough_height(self, left: Dot, right: Dot) -> F64 {
  (@price - left.price) * (right.area - left.area)
    - (right.price - left.price) * (@area - left.area)
}

const block_size = 16

// The head of each column, from the smallest area up. Both lists have a spare block at the end.
pub type Heads {
  pub readonly size: Size,
  pub readonly areas: List<F64>,
  prices: List<F64>,
  // What `trace_from` and `trace_to` have found.
  pub readonly chain: List<Link> = [],
}

// `runner_up` is the column of the last head that this one pushed off the chain, or else 0.
pub data Link { dot: Dot, column: Size, runner_up: Size = 0 }

pub fn Heads.new(size: Size, head_of: fn(Size) -> Dot) -> Heads {
  var areas = List.filled(size + block_size, 0.0), prices = List.filled(size + block_size, 0.0)
  for column in 0..size {
    head = head_of(column)
    areas[column] = head.area
    prices[column] = head.price
  }

  Heads { size, areas, prices }
}

pub inline fn Heads.link(self, column: Size) -> Link {
  Link { dot: Dot { area: @areas[column], price: @prices[column] }, column }
}

pub inline fn Heads.is_empty(self, column: Size) -> Bool { @prices[column] == F64.infinity() }

// An infinite price empties the column.
pub inline fn Heads.set_price(edit self, column: Size, price: F64) { @prices[column] = price }

// Starts a new chain.
pub inline fn Heads.trace_from(edit self, start: Link) {
  @chain.clear()
  @chain.push(start)
}

// Frees the room that was taken by links that have since been dropped.
pub fn Heads.trim_chain(edit self) { @chain.shrink_to_fit() }

// Extends the chain to `end` by way of the heads in between, keeping only its cheap side. This is
// Andrew's monotone chain, and it keeps the points in the middle of an edge. Heads above the
// straight line to `end` are passed over a block at a time, so it's quickest near the hull.
pub inline fn Heads.trace_to(edit self, end: Link) {
  start = @chain[@chain.size - 1]
  for first in start.column + 1..end.column by block_size {
    areas = @areas[first..first + block_size]
    prices = @prices[first..first + block_size]
    near = masks.bitmask_x16(
      at => Dot { area: areas[at], price: prices[at] }.rough_height(start.dot, end.dot) <= 0.0
    )
    var rest = u64(near) & ((u64(1) << min(end.column - first, block_size)) - 1)
    while rest != 0 {
      @add(@link(first + masks.first_set_bit(rest)))
      rest = masks.clear_first_set_bit(rest)
    }
  }

  @add(end)
}

// Traces the cheap side of all the heads from column `first` to `last`, neither of which is empty.
// It goes by way of the last chain's runners-up, which are likely to be near the new hull.
pub inline fn Heads.retrace(edit self, first: Size, last: Size) {
  guides = @chain.map(link => link.runner_up)
  @trace_from(@link(first))
  for column in guides {
    if first < column < last and not @is_empty(column) { @trace_to(@link(column)) }
  }

  if first < last { @trace_to(@link(last)) }
}

inline fn Heads.add(edit self, link: Link) {
  var size = @chain.size, runner_up = 0
  while size >= 2 and not @chain[size - 1].dot.reaches(@chain[size - 2].dot, link.dot) {
    size -= 1
    runner_up = @chain[size].column
  }

  @chain.truncate(size)
  @chain.push(Link { ..link, runner_up })
}
