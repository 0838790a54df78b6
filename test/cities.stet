// Checks that the city takes at most five times as long in other units, or with more homes.

import besthomes { Index, Limits, Rate }
import random
import ../bench/support/buyers { list_size, serve }
import ../bench/support/cities { City, city_homes, flat_priced }
import ../bench/support/timing { micros, timed }

const buyer_count = 100_000
const rounds = 5

const plain_city = City { name: "the plain city" }

fn main() {
  plain = measure(plain_city)
  for city in cities.dear_cities() {
    if checked(city, plain).checksum != plain.checksum { panic("the answers have changed") }
  }

  for count in [1024, 5000] {
    check_flat_priced(count)
    _ = checked(City { name: "{count} homes at 340", added: flat_priced(count) }, plain)
  }

  var rng = random.new(1)
  for _ in 0..8 { _ = checked(cities.any_city(edit rng), plain) }
  for _ in 0..6 {
    added = cities.any_flat_priced(edit rng)
    _ = checked(City { name: "{added.size} homes from {added[0]} up", added }, plain)
  }
}

// Other work on the machine may have slowed just one of the two, so a miss has both timed again.
fn checked(city: City, plain: Times) -> Times {
  var beside = plain
  for _ in 0..3 {
    times = measure(city)
    if times.over(beside) <= 5.0 { return times }
    beside = measure(plain_city)
  }

  panic("this city is much slower than the plain one")
}

fn check_flat_priced(count: Size) {
  var rng = random.new(1)
  index = Index(city_homes(edit rng) + flat_priced(count))
  lower = index.favorite(Rate(345))?.lower else panic("a smaller home catches up")
  if index.best(Rate(340), 3).map(home => home.unit) != [1, 2, 3]
      or index.best(Rate(345), 3).map(home => home.unit) != [count, count - 1, count - 2]
      or (lower.rate, lower.below.unit, lower.at.unit, lower.above.unit)
        != (Rate(340), 1, 1, count) {
    panic("the development's homes are ranked wrongly")
  }
}

// `checksum` is of the unit numbers that the buyers were offered.
data Times { serving_ms: F64, within_us: F64, checksum: Int }

// How many times as long as in the plain city the slower of the two took.
fn Times.over(self, plain: Times) -> F64 {
  max(@serving_ms / plain.serving_ms, @within_us / plain.within_us)
}

fn measure(city: City) -> Times {
  var rng = random.new(1)
  built = Index(city.scaled(city_homes(edit rng)) + city.added)
  rates = List.filled_by(buyer_count, _ => {
    Rate(rng.between(3000, 7000) * city.price_scale, 10 * city.area_scale)
  })

  var serving_ms = F64.infinity(), checksum = 0
  for _ in 0..rounds {
    var index = copy built
    (sum, taken) = timed(() => serve_all(edit index, rates))
    (checksum, serving_ms) = (sum, min(serving_ms, taken / 1000.0))
  }

  limited = rates[..500].map(rate => {
    (budget, least_area) = (rng.between(250_000, 700_000), rng.between(400, 700))
    (Limits(budget * city.price_scale, least_area * city.area_scale), rate)
  })

  within_us = micros(limited, ((limits, rate)) => built.best_within(limits, rate, list_size))
  Console.print(
    "{city.name}: buyers {serving_ms.round()}ms, best within limits {within_us.round()}us"
  )

  Times { serving_ms, within_us, checksum }
}

// Returns a checksum of just the unit numbers, since prices and areas differ from city to city.
fn serve_all(edit index: Index, rates: [Rate]) -> Int {
  var rng = random.new(2), checksum = 0
  for at, rate in rates {
    (best, favorite) = serve(edit rng, edit index, at + 1, rate)
    for home in best { checksum = checksum *% 31 +% home.unit }
    if favorite is some(found) { checksum = checksum *% 31 +% found.home.unit }
  }

  checksum
}
