// Times pages, in the city and then on a million homes of each market.

import ./pages

fn main() {
  _ = pages.measure_city()
  pages.measure_markets(1_000_000)
}
