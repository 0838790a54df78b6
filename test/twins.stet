// Checks that selling identical homes takes a time that grows only with the sales.

import besthomes { Home, Index, Rate }
import tasks

const count = 1_000_000

fn main() {
  // Ten bargains fill the front, which leaves the identical homes behind it.
  homes = List.filled_by(count, unit => {
    Home { unit, area: 50, price: if unit < 10 { unit } else { 100 } }
  })

  left = after_sales(homes, List.filled_by(count - 11, at => at + 10), 1s).best(Rate(0), 12)
  if left != homes[..10] + homes[count - 1..] { panic("the wrong homes are left") }
}

// The limit is on CPU time, which other work on the machine doesn't use up.
fn after_sales(homes: [Home], units: [Int], limit: Duration) -> Index {
  built = Index(homes)
  start = Clock.monotonic()
  sold = tasks.isolated(limits: tasks.Limits { cpu: :total(limit) }, () => {
    var index = built
    for unit in units { index.sell(unit) }
    index
  })

  Console.print("{units.size} sales in {Clock.monotonic() - start}")
  sold
}
