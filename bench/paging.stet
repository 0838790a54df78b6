// Times pages beside the list down to their ends, in the city and then on a million homes of each
// market. It panics at a wrong page.

import besthomes { Home, Index, Limits, Page, PageSize, Rate }
import random
import ./support/buyers { any_rate }
import ./support/checks { order }
import ./support/cities { city_homes }
import ./support/markets { Market, homes_of }
import ./support/timing { micros }

fn main() {
  _ = measure_city()
  measure_markets(1_000_000)
}

// Times the city, before and after its best tenth has sold. It returns the most that a page took,
// as a multiple of its list's time.
pub fn measure_city() -> F64 {
  var rng = random.new(1)
  var index = Index(city_homes(edit rng))
  rates = List.filled_by(200, _ => any_rate(edit rng))
  unsold = time_city("none sold", index, rates)
  for rate in rates {
    for home in index.best(rate, 500) { index.sell(home.unit) }
  }

  max(unsold, time_city("10% sold ", index, rates))
}

fn time_city(label: Str, index: Index, rates: [Rate]) -> F64 {
  var worst = 0.0
  for limits in [none, Limits(budget: 450_000, least_area: 550)] {
    for number in [1, 2, 3, 10] {
      worst = max(worst, time_page("the city, {label}", index, limits, rates, 10, number))
    }
  }

  worst
}

// Pages through all of each market, in thirds.
pub fn measure_markets(count: Size) {
  (rate, third) = (Rate(50), count / 3 + 1)
  for market in Market.all {
    var rng = random.new(1)
    homes = homes_of(edit rng, market, count)
    (index, ranked) = (Index(homes), homes.sorted_by(home => order(rate, home)))
    for limits in [none, Limits()] {
      var page = first_page(index, limits, rate, third), seen = copy page.homes
      while page.has_more {
        page = index.next_page(page)
        seen.extend(page.homes)
      }

      if seen != ranked { panic("the pages disagree with sorting every home") }
      _ = time_page(market.name, index, limits, [rate], third, 3)
    }
  }
}

// The time that the page with this number takes, as a multiple of its list's.
fn time_page(
  label: Str,
  index: Index,
  limits: Limits?,
  rates: [Rate],
  size: PageSize,
  number: Size,
) -> F64 {
  var pages = rates.map(rate => first_page(index, limits, rate, size))
  for _ in 2..number { pages = pages.map(page => index.next_page(page)) }

  paging = micros(pages, page => {
    if number == 1 { first_page(index, limits, page.rate, size) } else { index.next_page(page) }
  })

  listing = micros(rates, rate => list(index, limits, rate, number * size))
  Console.print(
    "{label}, {if limits is none { "no limits" } else { "in limits" }}: "
      + "page {number} {paging.to_fixed(2)}us, its list {listing.to_fixed(2)}us"
  )

  paging / listing
}

fn first_page(index: Index, limits: Limits?, rate: Rate, size: PageSize) -> Page {
  index.first_page_within(limits else return index.first_page(rate, size), rate, size)
}

fn list(index: Index, limits: Limits?, rate: Rate, count: Size) -> List<Home> {
  index.best_within(limits else return index.best(rate, count), rate, count)
}
