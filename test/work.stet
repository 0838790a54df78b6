// Checks that no call's time grows much faster than the number of homes.

import besthomes { Home, Index }
import tasks

// Each call here needs a small part of this. One whose work is quadratic needs several times more.
const cpu_limit = 3s

fn main() { check_curve_behind_sold_layers() }

// Each of the curve's 50,000 changes is behind 17,000 triangles that have sold out.
fn check_curve_behind_sold_layers() {
  (triangles, curve, top) = (17_000, 50_000, 1 << 36)
  var homes =
    List.filled_by(curve, at => Home { unit: at, area: 10_000_000 + at, price: top + at * at })

  for inset in 0..triangles {
    rim = 3 * top - inset
    for (area, price) in [(inset, rim), (10_000_000, inset), (20_000_000 - inset, rim)] {
      homes.push(Home { unit: homes.size, area, price })
    }
  }

  var index = Index(homes)
  for home in homes[curve..] { index.sell(home.unit) }

  count =
    tasks.isolated(limits: tasks.Limits { cpu: :total(cpu_limit) }, () => index.changes().size)
  if count != curve - 1 { panic("a change is missing") }
}
