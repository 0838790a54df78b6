// Checks searches within limits on far more homes than the other tests have, and their speed.

import ../bench/budgets

fn main() {
  if budgets.measure_city() >= 1.0 / 20.0 { panic("searches within limits have become slow") }
  budgets.measure_markets(100_000)
}
