// Lists the best homes for any tradeoff between price and space.
//
// The homes are plotted by area and price, and peeled into nested convex layers. The index is
// little more than the records themselves, in the order of those layers.

pub module

import ./peeling
import ./scoring

pub type Amount = scoring.Amount
pub type PositiveAmount = scoring.PositiveAmount
pub type Home = scoring.Home
pub type Rate = scoring.Rate

// Positions are kept in 32 bits, so an index holds fewer than 2^32 homes.
pub type BuildError = repeated_unit(Int) | too_many_homes

BuildError is Shown {
  fn text(self) -> Text {
    match self {
      :repeated_unit(unit) => "more than one home has the unit number {unit}"
      :too_many_homes => "an index can't hold more than {u32.max_value()} homes"
    }
  }
}

pub type Index {
  // In the order that `peeling.Peeled` describes. Identical homes are in order of unit number.
  homes: List<Home>,
  layer_ends: List<u32>,
}

// Takes O(n log n) time, however many layers there are.
pub fn Index.new(homes: [Home]) -> Index fails BuildError {
  if homes.size > u32.max_value() { fail :too_many_homes }

  var sorted = copy homes
  sorted.sort_by_int(home => home.unit)
  for at in 1..sorted.size {
    if sorted[at].unit == sorted[at - 1].unit { fail :repeated_unit(sorted[at].unit) }
  }

  peeled = peeling.peel(sorted)
  Index { homes: peeled.order.map(at => sorted[at]), layer_ends: peeled.layer_ends }
}

pub fn Index.layer_count(self) -> Size { @layer_ends.size }

// The homes of a layer, counterclockwise on a plot with area across and price upward. The outermost
// layer has a depth of 0.
pub fn Index.layer(self, depth: Size) -> [Home] {
  require depth < @layer_count()

  @homes[if depth == 0 { 0 } else { @layer_ends[depth - 1] }..@layer_ends[depth]]
}
