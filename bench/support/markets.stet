// Made-up homes of several shapes, in any number.

import besthomes { Amount, Home }
import random { Rng }

// The last four are worst cases: the most layers, one huge layer, and huge ties.
pub type Market = realistic | uniform | nested | parabola | one_line | identical

// The unit numbers go from 0 up.
pub fn homes_of(edit rng: Rng, market: Market, count: Size) -> List<Home> {
  List.filled_by(count, unit => {
    (area, price) = figures(edit rng, market, count)
    Home { unit, area, price }
  })
}

// Areas are in hundredths of a square meter.
fn figures(edit rng: Rng, market: Market, count: Size) -> (Amount, Amount) {
  step = rng.below(count)
  match market {
    :realistic => {
      area = 2500 + rng.below(8000) + rng.below(8000)
      (area, area * (3500 + rng.below(1500) + rng.below(1500)) / 100)
    }
    :uniform => (rng.below(1_000_000), rng.below(50_000_000))
    :nested => {
      corners = [(count - step, count + step), (count, count - step), (count + step, count + step)]
      corners[rng.below(3)]
    }
    :parabola => (step, step * step)
    :one_line => (step, 50 * step)
    :identical => (7000, 350_000)
  }
}

// Triangles, one inside another, whose tips are the cheapest homes. Each corner has `twins` homes.
pub fn triangles(count: Size, twins: Size = 1) -> List<Home> {
  List.filled_by(count, unit => {
    step = unit / (3 * twins)
    corners = [(count - step, count + step), (count, count - step), (count + step, count + step)]
    Home { unit, area: corners[unit % 3].0, price: corners[unit % 3].1 }
  })
}
