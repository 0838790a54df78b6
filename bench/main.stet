// Times the index on made-up homes, beside scoring every home, and panics if the two disagree.
// Its argument is the number of homes, which is a million if it's left out.

import besthomes { Index, Rate }
import random
import ./support/buyers { list_size }
import ./support/checks { changes_checked, check_changes, check_favorite, scan }
import ./support/markets { Market, homes_of }
import ./support/timing { timed }

const queries = 200

fn main() -> u8 {
  argument = Env.args().first()
  count = if argument is some(text) { text.to_int() else 0 } else { 1_000_000 }
  if count < 1 {
    Log.line("the number of homes has to be a whole number above 0")
    return 2
  }

  measure_all(count)
  0
}

pub fn measure_all(count: Size) {
  for market in Market.all { measure(market, count) }
}

fn measure(market: Market, count: Size) {
  var rng = random.new(1)
  homes = homes_of(edit rng, market, count)
  rates = List.filled_by(queries, _ => Rate(rng.between(3000, 7000), 100))
  start = Clock.monotonic()
  var index = Index(homes)
  Console.print("{market.name}: {index.layer_count()} layers, built in {Clock.monotonic() - start}")
  time_queries("none sold", index, rates)

  // Buyers take the best homes first, which is the hardest order for the index.
  var selling = 0s
  for turn, rate in rates {
    share = (count / 10 + turn) / queries  // These add up to count / 10.
    chosen = index.best(rate, share)
    before = Clock.monotonic()
    for home in chosen { index.sell(home.unit) }
    selling += Clock.monotonic() - before
  }

  Console.print("  {count / 10} sold in {selling}")
  time_queries("10% sold ", index, rates)
}

fn time_queries(label: Str, index: Index, rates: [Rate]) {
  for_sale = index.for_sale()
  (lists, best_time) = timed(() => rates.map(rate => index.best(rate, list_size)))
  (favorites, favorite_time) = timed(() => rates.map(rate => index.favorite(rate)))
  (scanned, scan_time) = timed(() => rates.map(rate => scan(for_sale, rate)))
  if lists != scanned or favorites.map(found => found?.home) != scanned.map(list => list.first()) {
    panic("the index disagrees with scoring every home")
  }

  (changes, changes_time) = timed(() => index.changes())
  Console.print(
    "  {label}  best {per_query(best_time)}, favorite {per_query(favorite_time)}, "
      + "scoring all {per_query(scan_time)}, all {changes.size} changes {changes_time.round()}us"
  )

  for favorite in favorites.first_items(changes_checked) {
    if favorite is some(found) { check_favorite(for_sale, found) }
  }

  check_changes(for_sale, changes)
}

fn per_query(micros: F64) -> Text { "{(micros / F64(queries)).to_fixed(1)}us" }
