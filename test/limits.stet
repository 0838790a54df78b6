// Checks searches within limits on far more homes than the other tests have, and their speed.

import ../bench/limits { measure_city, measure_markets }

fn main() {
  if measure_city() >= 1.0 / 20.0 { panic("searches within limits have become slow") }
  measure_markets(100_000)
}
