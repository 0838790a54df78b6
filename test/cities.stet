// Checks that the city takes at most five times as long in other units, or with more homes.

import random
import ../bench/cities { City, Times }

fn main() {
  plain = cities.measure(City { name: "the plain city" })
  for city in cities.dear_cities() {
    if checked(city, plain).checksum != plain.checksum { panic("the answers have changed") }
  }

  var rng = random.new(1)
  for _ in 0..8 { _ = checked(cities.any_city(edit rng), plain) }
}

fn checked(city: City, plain: Times) -> Times {
  times = cities.measure(city)
  if times.over(plain) > 5.0 { panic("this city is much slower than the plain one") }
  times
}
