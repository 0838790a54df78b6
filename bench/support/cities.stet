// The city of a million homes that the package is tuned for, and variations on it.

import besthomes { Amount, Home, PositiveAmount }
import random { Rng }

pub const buildings_in_city = 5000

const floors = 25
const doors = 8

pub fn city_homes(edit rng: Rng) -> List<Home> { buildings(edit rng, buildings_in_city) }

// Buildings of 200 homes, in no order. Areas are in tenths of a square meter.
pub fn buildings(edit rng: Rng, count: Size) -> List<Home> {
  var homes = List<Home>()
  homes.reserve_exact(count * floors * doors)
  for building in 1..=count {
    meter_price = rng.between(3500, 6500)
    plans = List.filled_by(doors, _ => rng.between(250, 1850))
    for floor in 1..=floors {
      for door, area in plans {
        thousandths = area * meter_price * (100 + (floor - 1) / 2)
        price = (thousandths + 250_000) / 500_000 * 500
        homes.push(Home { unit: building * 10_000 + floor * 100 + door + 1, price, area })
      }
    }
  }

  rng.shuffle(edit homes)
  homes
}

// The plain city's prices and areas are multiplied by these, and then the homes are added.
pub data City {
  name: Text,
  price_scale: PositiveAmount = 1,
  area_scale: PositiveAmount = 1,
  added: List<Home> = [],
}

pub fn City.scaled(self, homes: [Home]) -> List<Home> {
  homes.map(home => Home {
    ..home,
    price: home.price * @price_scale,
    area: home.area * @area_scale,
  })
}

// Other units and one more home, with prices under 10^15 and areas under a million.
pub fn any_city(edit rng: Rng) -> City {
  (price_scale, area_scale) = (up_to(edit rng, 700_000_000), up_to(edit rng, 540))
  (price, area) = (up_to(edit rng, 999_999_999_999_999), up_to(edit rng, 999_999))
  City {
    name: "prices times {price_scale}, areas times {area_scale}, and {area} for {price}",
    price_scale,
    area_scale,
    added: [Home { unit: 1, price, area }],
  }
}

// Half of these are near the most, and the rest have any number of digits.
fn up_to(edit rng: Rng, most: PositiveAmount) -> PositiveAmount {
  halvings = if rng.chance(0.5) { 0 } else { rng.below(most.bit_width()) }
  rng.between(1, most >> halvings)
}

// These have the plain city's answers.
pub fn dear_cities() -> List<City> {
  on_request = Home { unit: 1, price: 9_999_999_999_999, area: 1000 }
  villa = Home { unit: 1, price: 100_000_000_000, area: 50_000 }
  [
    City { name: "a price on request", added: [on_request] },
    City { name: "a villa in dong", price_scale: 25_000, area_scale: 10, added: [villa] },
    City { name: "tiny units", price_scale: 500_000_000, area_scale: 500 },
  ]
}

// Units 1 and up, each a step larger than the last, at one price for each unit of area.
pub fn flat_priced(count: Size, least_area: Amount = 400, rate: Amount = 340) -> List<Home> {
  List.filled_by(count, at => {
    Home { unit: at + 1, price: rate * (least_area + at), area: least_area + at }
  })
}

// Up to 5,000 such homes, which are about as cheap as the city's cheapest, or cheaper.
pub fn any_flat_priced(edit rng: Rng) -> List<Home> {
  (count, least_area) = (rng.between(1, 5000), rng.between(100, 2000))
  flat_priced(count, least_area, rate: rng.between(280, 380))
}
