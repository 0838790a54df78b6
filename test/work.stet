// Checks that no call's time grows much faster than the number of homes.

import besthomes { Home, Index, Limits, Rate }
import random
import tasks
import ../bench/support/checks { check_changes }
import ../bench/support/markets { Market, homes_of }

// Each call here needs a small part of this. One whose work is quadratic needs several times more.
const cpu_limit = 3s

const market_size = 50_000

fn main() {
  for sold in Market.all {
    for left in Market.all { check_markets(sold, left) }
  }

  check_curve_behind_sold_layers()
}

// Tries each call on one market that's behind another, which is cheaper and sells out.
fn check_markets(sold: Market, left: Market) {
  var rng = random.new(1)
  behind = homes_of(edit rng, left, market_size)
  ahead = homes_of(edit rng, sold, market_size)
  homes = behind.map(home => Home { ..home, price: home.price + market_size * market_size })
    + ahead.map(home => Home { ..home, unit: home.unit + market_size })

  Log.line("{left.name} behind {sold.name}")
  built = in_time(() => Index(homes))
  index = in_time(() => {
    var selling = built
    for home in homes[market_size..] { selling.sell(home.unit) }
    selling
  })

  limits = Limits(budget: homes[0].price, least_area: 1)
  for rate in [Rate(0), Rate(50), Rate(market_size)] {
    _ = in_time(() => (index.best(rate, 10), index.best(rate, market_size), index.favorite(rate)))
    _ = in_time(
      () => (
        index.best_within(limits, rate, 10),
        index.best_within(limits, rate, market_size / 3),
        index.favorite_within(limits, rate),
        index.stretch(limits, rate),
      )
    )
  }

  _ = in_time(() => (index.changes_within(limits), index.count_within(limits)))

  check_changes(homes[..market_size], in_time(() => index.changes()))
}

// The limit is on CPU time, which other work on the machine doesn't use up.
fn in_time<R: Copy + Owned, E: Copy>(call: concurrent fn() -> R fails E) -> R
    fails E | tasks.StopReport {
  tasks.isolated(limits: tasks.Limits { cpu: :total(cpu_limit) }, () => call())
}

// Each of the curve's 50,000 changes is behind 17,000 triangles that have sold out.
fn check_curve_behind_sold_layers() {
  (triangles, curve, top) = (17_000, 50_000, 1 << 36)
  var homes =
    List.filled_by(curve, at => Home { unit: at, area: 10_000_000 + at, price: top + at * at })

  for inset in 0..triangles {
    rim = 3 * top - inset
    for (area, price) in [(inset, rim), (10_000_000, inset), (20_000_000 - inset, rim)] {
      homes.push(Home { unit: homes.size, area, price })
    }
  }

  var index = Index(homes)
  for home in homes[curve..] { index.sell(home.unit) }

  if in_time(() => index.changes()).size != curve - 1 { panic("a change is missing") }
}
