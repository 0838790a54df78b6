// Checks that the city takes at most five times as long in other units, or with more homes.

import besthomes { Index, Rate }
import random
import ../bench/cities { City, Times, flat_priced }
import ../bench/seasons { buildings }

const plain_city = City { name: "the plain city" }

fn main() {
  plain = cities.measure(plain_city)
  for city in cities.dear_cities() {
    if checked(city, plain).checksum != plain.checksum { panic("the answers have changed") }
  }

  for count in [1024, 5000] {
    check_flat_priced(count)
    _ = checked(City { name: "{count} homes at 340", added: flat_priced(count) }, plain)
  }

  var rng = random.new(1)
  for _ in 0..8 { _ = checked(cities.any_city(edit rng), plain) }
  for _ in 0..6 {
    added = cities.any_flat_priced(edit rng)
    _ = checked(City { name: "{added.size} homes from {added[0]} up", added }, plain)
  }
}

// Other work on the machine may have slowed just one of the two, so a miss has both timed again.
fn checked(city: City, plain: Times) -> Times {
  var beside = plain
  for _ in 0..3 {
    times = cities.measure(city)
    if times.over(beside) <= 5.0 { return times }
    beside = cities.measure(plain_city)
  }

  panic("this city is much slower than the plain one")
}

fn check_flat_priced(count: Size) {
  var rng = random.new(1)
  index = Index(buildings(edit rng, 5000) + flat_priced(count))
  lower = index.favorite(Rate(345))?.lower else panic("a smaller home catches up")
  if index.best(Rate(340), 3).map(home => home.unit) != [1, 2, 3]
      or index.best(Rate(345), 3).map(home => home.unit) != [count, count - 1, count - 2]
      or (lower.rate, lower.below.unit, lower.at.unit, lower.above.unit)
        != (Rate(340), 1, 1, count) {
    panic("the development's homes are ranked wrongly")
  }
}
