// Times the favorite beside finding it by a scan of every home, and panics if the two disagree.

import besthomes { Favorite, Home, Index, Limits, Rate }
import ./budgets { micros }

// The most scans that the favorite takes as the best homes sell, with a front and without one.
pub fn worst_of_season(homes: [Home]) -> F64 {
  var worst = 0.0
  for premium in [0, 1 << 52] {
    built = Index(homes.map(home => Home { ..home, price: home.price + premium }))
    for rate in [Rate(0), Rate(1), Rate(50)] {
      var index = copy built, sold = 0
      for percent in [0, 1, 10, 50, 90, 99] {
        for home in index.best(rate, homes.size * percent / 100 - sold) {
          index.sell(home.unit)
          sold += 1
        }

        worst = max(worst, times_a_scan(index, rate))
      }
    }
  }

  worst
}

// How many times as long the favorite takes as it does within limits that rule nothing out. In an
// index that has no front, that's a scan.
pub fn times_a_scan(index: Index, rate: Rate) -> F64 {
  anything = Limits()
  if index.favorite(rate) != index.favorite_within(anything, rate) {
    panic("the favorite disagrees with scanning every home")
  }

  // Other work on the machine may slow just one of the two, so a high figure is tried again.
  var search = F64.infinity(), scan = F64.infinity()
  for _ in 0..5 {
    search = min(search, time(rate, each => index.favorite(each)))
    scan = min(scan, time(rate, each => index.favorite_within(anything, each)))
    if search < 2.5 * scan { break }
  }

  search / scan
}

// Repeats a search until it takes long enough for the clock.
fn time(rate: Rate, search: fn(Rate) -> Favorite?) -> F64 {
  var repeats = 1
  loop {
    mean = micros(List.filled(repeats, rate), each => search(each))
    if mean * F64(repeats) >= 100.0 { return mean }
    repeats *= 4
  }
}
