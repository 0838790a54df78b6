// Times the city's buyers in other units and with more homes, beside the plain city.

import besthomes { Amount, Home, Index, Limits, PositiveAmount, Rate }
import random { Rng }
import ./budgets { micros }
import ./seasons { buildings }

const buyers = 100_000
const list_size = 10
const rounds = 5

// The plain city's prices and areas are multiplied by these, and then the homes are added.
pub data City {
  name: Text,
  price_scale: PositiveAmount = 1,
  area_scale: PositiveAmount = 1,
  added: List<Home> = [],
}

pub fn City.scaled(self, homes: [Home]) -> List<Home> {
  homes.map(home => Home {
    ..home,
    price: home.price * @price_scale,
    area: home.area * @area_scale,
  })
}

// Other units and one more home, with prices under 10^15 and areas under a million.
pub fn any_city(edit rng: Rng) -> City {
  (price_scale, area_scale) = (up_to(edit rng, 700_000_000), up_to(edit rng, 540))
  (price, area) = (up_to(edit rng, 999_999_999_999_999), up_to(edit rng, 999_999))
  City {
    name: "prices times {price_scale}, areas times {area_scale}, and {area} for {price}",
    price_scale,
    area_scale,
    added: [Home { unit: 1, price, area }],
  }
}

// Half of these are near the most, and the rest have any number of digits.
fn up_to(edit rng: Rng, most: PositiveAmount) -> PositiveAmount {
  halvings = if rng.chance(0.5) { 0 } else { rng.below(most.bit_width()) }
  rng.between(1, most >> halvings)
}

// These have the plain city's answers.
pub fn dear_cities() -> List<City> {
  on_request = Home { unit: 1, price: 9_999_999_999_999, area: 1000 }
  villa = Home { unit: 1, price: 100_000_000_000, area: 50_000 }
  [
    City { name: "a price on request", added: [on_request] },
    City { name: "a villa in dong", price_scale: 25_000, area_scale: 10, added: [villa] },
    City { name: "tiny units", price_scale: 500_000_000, area_scale: 500 },
  ]
}

// Units 1 and up, each a step larger than the last, at one price for each unit of area.
pub fn flat_priced(count: Size, least_area: Amount = 400, rate: Amount = 340) -> List<Home> {
  List.filled_by(count, at => {
    Home { unit: at + 1, price: rate * (least_area + at), area: least_area + at }
  })
}

// Up to 5,000 such homes, which are about as cheap as the city's cheapest, or cheaper.
pub fn any_flat_priced(edit rng: Rng) -> List<Home> {
  (count, least_area) = (rng.between(1, 5000), rng.between(100, 2000))
  flat_priced(count, least_area, rate: rng.between(280, 380))
}

// `checksum` is of the unit numbers that the buyers were offered.
pub data Times { serving_ms: F64, within_us: F64, checksum: Int }

// How many times as long as in the plain city the slower of the two took.
pub fn Times.over(self, plain: Times) -> F64 {
  max(@serving_ms / plain.serving_ms, @within_us / plain.within_us)
}

pub fn measure(city: City) -> Times {
  var rng = random.new(1)
  built = Index(city.scaled(buildings(edit rng, 5000)) + city.added)
  rates = List.filled_by(buyers, _ => {
    Rate(rng.between(3000, 7000) * city.price_scale, 10 * city.area_scale)
  })

  var serving_ms = F64.infinity(), checksum = 0
  for _ in 0..rounds {
    var index = copy built
    start = Clock.monotonic()
    checksum = serve(edit index, rates)
    serving_ms = min(serving_ms, (Clock.monotonic() - start).float_seconds() * 1e3)
  }

  limited = rates[..500].map(rate => {
    (budget, least_area) = (rng.between(250_000, 700_000), rng.between(400, 700))
    (Limits(budget * city.price_scale, least_area * city.area_scale), rate)
  })

  within_us = micros(limited, ((limits, rate)) => built.best_within(limits, rate, list_size))
  Console.print(
    "{city.name}: buyers {serving_ms.round()}ms, best within limits {within_us.round()}us"
  )

  Times { serving_ms, within_us, checksum }
}

// Each buyer asks for the best ten and the favorite, and every fifth buys one of the ten.
fn serve(edit index: Index, rates: [Rate]) -> Int {
  var rng = random.new(2), checksum = 0
  for buyer, rate in rates {
    best = index.best(rate, list_size)
    for home in best { checksum = checksum *% 31 +% home.unit }
    if index.favorite(rate) is some(found) { checksum = checksum *% 31 +% found.home.unit }
    if buyer % 5 == 4 and rng.choice(best) is some(home) { index.sell(home.unit) }
  }

  checksum
}
