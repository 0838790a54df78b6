// Times the index on made-up homes, beside scoring every home, and panics if the two disagree.
// Its argument is the number of homes, which is a million if it's left out.

import besthomes { Change, Favorite, Home, Index, PositiveAmount, Rate }
import random
import ./support/markets { Market, homes_of }
import ./support/timing { timed }

const queries = 200
const list_size = 10

// Checking a change takes a scan of every home, so a long list of them is only sampled.
const changes_checked = 100

fn main() -> u8 {
  argument = Env.args().first()
  count = if argument is some(text) { text.to_int() else 0 } else { 1_000_000 }
  if count < 1 {
    Log.line("the number of homes has to be a whole number above 0")
    return 2
  }

  measure_all(count)
  0
}

pub fn measure_all(count: Size) {
  for market in Market.all { measure(market, count) }
}

fn measure(market: Market, count: Size) {
  var rng = random.new(1)
  homes = homes_of(edit rng, market, count)
  rates = List.filled_by(queries, _ => Rate(rng.between(3000, 7000), 100))
  start = Clock.monotonic()
  var index = Index(homes)
  Console.print("{market.name}: {index.layer_count()} layers, built in {Clock.monotonic() - start}")
  time_queries("none sold", index, rates)

  // Buyers take the best homes first, which is the hardest order for the index.
  var selling = 0s
  for turn, rate in rates {
    share = (count / 10 + turn) / queries  // These add up to count / 10.
    chosen = index.best(rate, share)
    before = Clock.monotonic()
    for home in chosen { index.sell(home.unit) }
    selling += Clock.monotonic() - before
  }

  Console.print("  {count / 10} sold in {selling}")
  time_queries("10% sold ", index, rates)
}

fn time_queries(label: Str, index: Index, rates: [Rate]) {
  for_sale = index.for_sale()
  (lists, best_time) = timed(() => rates.map(rate => index.best(rate, list_size)))
  (favorites, favorite_time) = timed(() => rates.map(rate => index.favorite(rate)))
  (scanned, scan_time) = timed(() => rates.map(rate => scan(for_sale, rate)))
  if lists != scanned or favorites.map(found => found?.home) != scanned.map(list => list.first()) {
    panic("the index disagrees with scoring every home")
  }

  (changes, changes_time) = timed(() => index.changes())
  Console.print(
    "  {label}  best {per_query(best_time)}, favorite {per_query(favorite_time)}, "
      + "scoring all {per_query(scan_time)}, all {changes.size} changes {changes_time.round()}us"
  )

  for favorite in favorites.first_items(changes_checked) {
    if favorite is some(found) { check_favorite(for_sale, found) }
  }

  check_changes(for_sale, changes)
}

fn per_query(micros: F64) -> Text { "{(micros / F64(queries)).to_fixed(1)}us" }

pub fn check_favorite(for_sale: [Home], found: Favorite) {
  if found.lower != scan_for_change(for_sale, found.home, -1)
      or found.upper != scan_for_change(for_sale, found.home, 1) {
    panic("a favorite's changes disagree with scanning every home")
  }
}

// Each change has to start where the last one ended, and none may come before or after them all.
pub fn check_changes(for_sale: [Home], changes: [Change]) {
  var home = for_sale.min_by(each => (each.area, each.price, each.unit)) else return
  stride = max(changes.size.ceil_div(changes_checked), 1)
  for at, change in changes {
    if change.below != home or (at % stride == 0 and change != scan_for_change(for_sale, home, 1)) {
      panic("a change disagrees with scanning every home")
    }

    home = change.above
  }

  if scan_for_change(for_sale, home, 1) is not none { panic("a change is missing") }
}

// Where a favorite is first caught by a larger home if `sign` is 1, or by a smaller if it's -1. The
// homes are in order of unit number.
fn scan_for_change(homes: [Home], favorite: Home, sign: Int) -> Change? {
  var rise = 0, run = 0
  for home in homes {
    (its_rise, its_run) = (home.price - favorite.price, sign * (home.area - favorite.area))
    if its_run > 0 and (run == 0 or i128(its_rise) * run < i128(rise) * its_run) {
      (rise, run) = (its_rise, its_run)
    }
  }

  rate = Rate(sign * rise, PositiveAmount.of(run) else return none)
  tied = homes.filter(home => rate.score(home) == rate.score(favorite))
  below = try tied.min_by(home => (home.area, home.unit))
  above = try tied.min_by(home => (-home.area, home.unit))
  Change { rate, below, at: tied[0], above }
}

// One pass that keeps the best few so far. The homes are in order of unit number.
pub fn scan(homes: [Home], rate: Rate) -> List<Home> {
  var best = List<Home>(), cutoff = i128.min_value()
  for home in homes {
    score = rate.score(home)
    if score <= cutoff { continue }
    best.insert(best.partition_point(other => rate.score(other) >= score), home)
    best.truncate(list_size)
    if best.size == list_size { cutoff = rate.score(best[list_size - 1]) }
  }

  best
}
