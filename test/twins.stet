// Checks that selling identical homes takes a time that grows only with the sales.

import besthomes { Home, Index, Rate }
import random
import tasks

const count = 1_000_000

// A million sales have to take under a second once they're optimized, and `stet test` builds this
// three times slower than that. Quadratic work takes over 5 s even when it's optimized.
const limit_per_million = 3s

fn main() {
  // Ten bargains fill the front, which leaves the identical homes behind it.
  homes = market(count, bargains: 10, twins: count - 10)
  left = after_sales(homes, List.filled_by(count - 11, at => at + 10)).best(Rate(0), 12)
  if left != homes[..10] + homes[count - 1..] { panic("the wrong homes are left") }

  for bargains in [0, 5, 10] {
    for order in Order.all { check_sales(bargains, order) }
  }
}

// Homes of one size: the bargains, then the identical homes, and then dearer ones that all differ.
fn market(size: Size, bargains: Size, twins: Size) -> List<Home> {
  List.filled_by(size, unit => {
    Home { unit, area: 50, price: if bargains <= unit < bargains + twins { 100 } else { unit } }
  })
}

type Order = rising | falling | outward | shuffled

// Sells all but the last of the identical homes, and then the dearer ones.
fn check_sales(bargains: Size, order: Order) {
  (twins, dearer) = (2 * count, count / 2)
  homes = market(bargains + twins + dearer, bargains, twins)
  var units = List.filled_by(twins - 1, at => bargains + at), rng = random.new(1)
  match order {
    :rising => {}
    :falling => units.reverse()
    :outward => units.sort_by_int(unit => (unit - count).abs())
    :shuffled => {
      // They go in batches, since finding each by a random unit number would take most of the time.
      var batches = units.chunks(100).map(batch => copy batch)
      rng.shuffle(edit batches)
      units = batches.flat_map(batch => batch)
    }
  }

  Log.line("{order.name}, behind {bargains}")
  units.extend(homes[bargains + twins..].map(home => home.unit))
  left = after_sales(homes, units).best(Rate(0), 12)
  if left != homes[..bargains] + [homes[bargains + twins - 1]] { panic("the wrong homes are left") }
}

// The limit is on CPU time, which other work on the machine doesn't use up.
fn after_sales(homes: [Home], units: [Int]) -> Index {
  (built, limit) = (Index(homes), limit_per_million * units.size / count)
  start = Clock.monotonic()
  sold = tasks.isolated(limits: tasks.Limits { cpu: :total(limit) }, () => {
    var index = built
    for unit in units { index.sell(unit) }
    index
  })

  Console.print("{units.size} sales in {Clock.monotonic() - start}")
  sold
}
