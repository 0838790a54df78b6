// Times searches within a buyer's limits, in the city and then on a million homes of each market.

import ./budgets

fn main() {
  _ = budgets.measure_city()
  budgets.measure_markets(1_000_000)
}
