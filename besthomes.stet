// Lists the best homes for any tradeoff between price and space.
//
// The homes are plotted by area and price, and peeled into nested convex layers. The index is
// little more than the records themselves, in the order of those layers.

pub module

import ./layers { Layers }
import ./peeling
import ./ranking
import ./scoring

pub type Amount = scoring.Amount
pub type PositiveAmount = scoring.PositiveAmount
pub type Home = scoring.Home
pub type Rate = scoring.Rate

// Positions are kept in 32 bits, so an index holds fewer than 2^32 homes.
pub type BuildError = repeated_unit(Int) | too_many_homes

BuildError is Shown {
  fn text(self) -> Text {
    match self {
      :repeated_unit(unit) => "more than one home has the unit number {unit}"
      :too_many_homes => "an index can't hold more than {u32.max_value()} homes"
    }
  }
}

pub type Index { layers: Layers }

// Takes O(n log n) time, however many layers there are.
pub fn Index.new(homes: [Home]) -> Index fails BuildError {
  if homes.size > u32.max_value() { fail :too_many_homes }

  var sorted = copy homes
  sorted.sort_by_int(home => home.unit)
  for at in 1..sorted.size {
    if sorted[at].unit == sorted[at - 1].unit { fail :repeated_unit(sorted[at].unit) }
  }

  peeled = peeling.peel(sorted)
  Index { layers: Layers(peeled.order.map(at => sorted[at]), peeled.layer_ends) }
}

// The `count` homes that score highest at this rate, best first, or all of them if there are fewer.
// Of homes with the same score, the one with the lower unit number comes first.
pub fn Index.best(self, rate: Rate, count: Size) -> List<Home> {
  ranking.best(@layers, rate, count)
}

pub fn Index.layer_count(self) -> Size { @layers.count() }

// The homes of a layer, counterclockwise on a plot with area across and price upward. The outermost
// layer has a depth of 0.
pub fn Index.layer(self, depth: Size) -> [Home] {
  require depth < @layer_count()

  span = @layers.span(depth)
  @layers.homes[span.start..span.end]
}
