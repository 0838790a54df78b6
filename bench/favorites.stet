// Times the favorite beside finding it by a scan of every home, and panics if the two disagree.

import besthomes { Home, Index, Limits, Rate }
import ./budgets { micros }

// Triangles, one inside another, whose tips are the cheapest homes.
pub fn triangles(count: Size) -> List<Home> {
  List.filled_by(count, unit => {
    step = unit / 3
    corners = [(count - step, count + step), (count, count - step), (count + step, count + step)]
    Home { unit, area: corners[unit % 3].0, price: corners[unit % 3].1 }
  })
}

// How many times as long the favorite takes as it does within limits that rule nothing out. In an
// index that has no front, that's a scan.
pub fn times_a_scan(index: Index, rate: Rate, repeats: Size = 1) -> F64 {
  (rates, anything) = (List.filled(repeats, rate), Limits())
  if index.favorite(rate) != index.favorite_within(anything, rate) {
    panic("the favorite disagrees with scanning every home")
  }

  micros(rates, each => index.favorite(each))
    / micros(rates, each => index.favorite_within(anything, each))
}
