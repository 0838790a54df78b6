// Checks that the favorite never takes much longer than finding it by a scan of every home.

import besthomes { Home, Index, Limits, Rate }
import random
import ../bench/support/markets { Market, homes_of, triangles }
import ../bench/support/timing { micros }

fn main() {
  var index = Index(triangles(1_000_000))
  for home in index.best(Rate(0), 500_000) { index.sell(home.unit) }
  if index.favorite(Rate(0))?.home.unit != 250_001
      or index.best(Rate(0), 3).map(home => home.unit) != [250_001, 250_002, 250_004] {
    panic("the triangles are ranked wrongly")
  }

  check("triangles", times_a_scan(index, Rate(0)))
  for count in [30, 300, 3000, 100_000] {
    for market in Market.all {
      var rng = random.new(1)
      check("{count} homes, {market.name}", worst_of_season(homes_of(edit rng, market, count)))
    }

    for twins in [4, 30, 100] {
      check("{count} homes, {twins} at each corner", worst_of_season(triangles(count, twins)))
    }
  }
}

fn check(name: Str, scans: F64) {
  Console.print("{name}: the favorite takes {scans.to_fixed(1)} scans")
  if scans > 3.0 { panic("the favorite is much slower than a scan") }
}

// The most scans that the favorite takes as the best homes sell, with a front and without one.
fn worst_of_season(homes: [Home]) -> F64 {
  var worst = 0.0
  for premium in [0, 1 << 52] {
    built = Index(homes.map(home => Home { ..home, price: home.price + premium }))
    for rate in [Rate(0), Rate(1), Rate(50)] {
      var index = copy built, sold = 0
      for percent in [0, 1, 10, 50, 90, 99] {
        for home in index.best(rate, homes.size * percent / 100 - sold) {
          index.sell(home.unit)
          sold += 1
        }

        worst = max(worst, times_a_scan(index, rate))
      }
    }
  }

  worst
}

// How many times as long the favorite takes as it does within limits that rule nothing out. In an
// index that has no front, that's a scan.
fn times_a_scan(index: Index, rate: Rate) -> F64 {
  anything = Limits()
  if index.favorite(rate) != index.favorite_within(anything, rate) {
    panic("the favorite disagrees with scanning every home")
  }

  // Other work on the machine may slow just one of the two, so a high figure is tried again.
  var search = F64.infinity(), scan = F64.infinity()
  for _ in 0..5 {
    search = min(search, micros([rate], each => index.favorite(each)))
    scan = min(scan, micros([rate], each => index.favorite_within(anything, each)))
    if search < 2.5 * scan { break }
  }

  search / scan
}
