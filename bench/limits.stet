// Times searches within a buyer's limits, in the city and then on a million homes of each market,
// beside scoring or sorting every home. It panics at a wrong answer.

import besthomes { Amount, Home, Index, Limits, Rate, Stretch }
import random
import ./support/buyers { any_rate, list_size }
import ./support/checks { check_changes, check_favorite, order, scan }
import ./support/cities { city_homes }
import ./support/markets { Market, homes_of }
import ./support/timing { micros }

// Checking a buyer's answers takes several scans of every home, so only this many are checked.
const buyers_checked = 20

data Buyer { budget: Amount, least_area: Amount, limits: Limits, rate: Rate }

fn Buyer.new(budget: Amount, least_area: Amount, rate: Rate) -> Buyer {
  Buyer { budget, least_area, limits: Limits(budget, least_area), rate }
}

fn main() {
  _ = measure_city()
  measure_markets(1_000_000)
}

// Times the city of a million homes, before and after its best tenth has sold. It returns the
// slowest mean time of the best ten, the favorite and the stretch, over that of scoring every home.
pub fn measure_city() -> F64 {
  var rng = random.new(1)
  var index = Index(city_homes(edit rng))
  buyers = List.filled_by(2000, _ => {
    Buyer(rng.between(250_000, 700_000), rng.between(400, 700), any_rate(edit rng))
  })

  unsold = time_city("none sold", index, buyers)
  for buyer in buyers[..200] {
    for home in index.best(buyer.rate, 500) { index.sell(home.unit) }
  }

  max(unsold, time_city("10% sold ", index, buyers))
}

fn time_city(label: Str, index: Index, buyers: [Buyer]) -> F64 {
  (for_sale, few) = (index.for_sale(), buyers[..buyers_checked])
  best = micros(buyers, buyer => index.best_within(buyer.limits, buyer.rate, list_size))
  favorite = micros(buyers, buyer => index.favorite_within(buyer.limits, buyer.rate))
  stretch = micros(buyers, buyer => index.stretch(buyer.limits, buyer.rate))
  changes = micros(buyers, buyer => index.changes_within(buyer.limits))
  count = micros(few, buyer => index.count_within(buyer.limits))
  scoring = micros(few, buyer => scan(for_sale, buyer.rate))
  Console.print(
    "the city, {label}  best {best.to_fixed(1)}us, favorite {favorite.to_fixed(1)}us, "
      + "stretch {stretch.to_fixed(1)}us, changes {changes.to_fixed(1)}us, "
      + "count {count.round()}us, scoring all {scoring.round()}us"
  )

  for buyer in few { check(index, for_sale, buyer) }
  max(best, max(favorite, stretch)) / scoring
}

// Times each call on each market, for a buyer whom nearly every home fits.
pub fn measure_markets(count: Size) {
  for market in Market.all {
    var rng = random.new(1)
    homes = homes_of(edit rng, market, count)
    measure_market(market.name, homes)
  }
}

fn measure_market(name: Str, homes: [Home]) {
  index = Index(homes)
  dear = homes.map(home => home.price).sorted()[homes.size * 99 / 100]
  buyers = [0, 50, 1 << 40].map(rate => Buyer(dear, 1, Rate(rate)))
  times = [
    ("best", micros(buyers, buyer => index.best_within(buyer.limits, buyer.rate, list_size))),
    ("half", micros(buyers, buyer => index.best_within(buyer.limits, buyer.rate, homes.size / 2))),
    ("all", micros(buyers, buyer => index.best_within(buyer.limits, buyer.rate, homes.size))),
    ("favorite", micros(buyers, buyer => index.favorite_within(buyer.limits, buyer.rate))),
    ("stretch", micros(buyers, buyer => index.stretch(buyer.limits, buyer.rate))),
    ("changes", micros(buyers, buyer => index.changes_within(buyer.limits))),
    ("count", micros(buyers, buyer => index.count_within(buyer.limits))),
    ("sorting", micros(buyers, buyer => homes.sorted_by(home => order(buyer.rate, home)))),
  ]

  shown = times.map(((call, time)) => "{call} {(time / 1000.0).to_fixed(1)}ms")
  Console.print("{name}: {shown.join(", ")}")
  for buyer in buyers { check(index, homes, buyer) }
}

// The homes are in order of unit number.
fn check(index: Index, for_sale: [Home], buyer: Buyer) {
  large_enough = for_sale.filter(home => home.area >= buyer.least_area)
  fitting = large_enough.filter(home => home.price <= buyer.budget)
  (best, favorite) = (scan(fitting, buyer.rate), index.favorite_within(buyer.limits, buyer.rate))
  if index.count_within(buyer.limits) != fitting.size
      or index.best_within(buyer.limits, buyer.rate, list_size) != best
      or favorite?.home != best.first()
      or index.stretch(buyer.limits, buyer.rate) != stretch_of(large_enough, best.first(), buyer) {
    panic("a search within limits disagrees with scoring every home that fits")
  }

  if favorite is some(found) { check_favorite(fitting, found) }
  check_changes(fitting, index.changes_within(buyer.limits))
}

fn stretch_of(homes: [Home], favorite: Home?, buyer: Buyer) -> Stretch? {
  better = homes.filter(home => {
    favorite is not some(held) or order(buyer.rate, home) < order(buyer.rate, held)
  })

  next = try better.min_by(home => (home.price, order(buyer.rate, home)))
  Stretch { rise: next.price - buyer.budget, home: next }
}
