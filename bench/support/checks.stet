// Finds answers by looking at every home, to check the index on more homes than tests/plain.tests
// could manage. Where the two disagree, it panics.

import besthomes { Change, Favorite, Home, PositiveAmount, Rate }
import ./buyers { list_size }

// Checking a change takes a scan of every home, so a long list of them is only sampled.
pub const changes_checked = 100

// The key that sorts homes into a buyer's list.
pub fn order(rate: Rate, home: Home) -> (i128, Int) { (-rate.score(home), home.unit) }

pub fn check_favorite(for_sale: [Home], found: Favorite) {
  if found.lower != scan_for_change(for_sale, found.home, -1)
      or found.upper != scan_for_change(for_sale, found.home, 1) {
    panic("a favorite's changes disagree with scanning every home")
  }
}

// Each change has to start where the last one ended, and none may come before or after them all.
pub fn check_changes(for_sale: [Home], changes: [Change]) {
  var home = for_sale.min_by(each => (each.area, each.price, each.unit)) else return
  stride = max(changes.size.ceil_div(changes_checked), 1)
  for at, change in changes {
    if change.below != home or (at % stride == 0 and change != scan_for_change(for_sale, home, 1)) {
      panic("a change disagrees with scanning every home")
    }

    home = change.above
  }

  if scan_for_change(for_sale, home, 1) is not none { panic("a change is missing") }
}

// Where a favorite is first caught by a larger home if `sign` is 1, or by a smaller if it's -1. The
// homes are in order of unit number.
fn scan_for_change(homes: [Home], favorite: Home, sign: Int) -> Change? {
  var rise = 0, run = 0
  for home in homes {
    (its_rise, its_run) = (home.price - favorite.price, sign * (home.area - favorite.area))
    if its_run > 0 and (run == 0 or i128(its_rise) * run < i128(rise) * its_run) {
      (rise, run) = (its_rise, its_run)
    }
  }

  rate = Rate(sign * rise, PositiveAmount.of(run) else return none)
  tied = homes.filter(home => rate.score(home) == rate.score(favorite))
  below = try tied.min_by(home => (home.area, home.unit))
  above = try tied.min_by(home => (-home.area, home.unit))
  Change { rate, below, at: tied[0], above }
}

// One pass that keeps the best few so far. The homes are in order of unit number.
pub fn scan(homes: [Home], rate: Rate) -> List<Home> {
  var best = List<Home>(), cutoff = i128.min_value()
  for home in homes {
    score = rate.score(home)
    if score <= cutoff { continue }
    best.insert(best.partition_point(other => rate.score(other) >= score), home)
    best.truncate(list_size)
    if best.size == list_size { cutoff = rate.score(best[list_size - 1]) }
  }

  best
}
