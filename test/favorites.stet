// Checks that the favorite never takes much longer than finding it by a scan of every home.

import besthomes { Index, Rate }
import random
import ../bench/favorites { times_a_scan, worst_of_season }
import ../bench/support/markets { Market, homes_of, triangles }

fn main() {
  var index = Index(triangles(1_000_000))
  for home in index.best(Rate(0), 500_000) { index.sell(home.unit) }
  if index.favorite(Rate(0))?.home.unit != 250_001
      or index.best(Rate(0), 3).map(home => home.unit) != [250_001, 250_002, 250_004] {
    panic("the triangles are ranked wrongly")
  }

  check("triangles", times_a_scan(index, Rate(0)))
  for count in [30, 300, 3000, 100_000] {
    for market in Market.all {
      var rng = random.new(1)
      check("{count} homes, {market.name}", worst_of_season(homes_of(edit rng, market, count)))
    }

    for twins in [4, 30, 100] {
      check("{count} homes, {twins} at each corner", worst_of_season(triangles(count, twins)))
    }
  }
}

fn check(name: Str, scans: F64) {
  Console.print("{name}: the favorite takes {scans.to_fixed(1)} scans")
  if scans > 3.0 { panic("the favorite is much slower than a scan") }
}
