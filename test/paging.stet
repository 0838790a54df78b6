// Checks pages of far more homes than the other tests have, and their speed.

import ../bench/paging { measure_city, measure_markets }

fn main() {
  // A page takes at most about 1.3 times as long as its list. The rest is room for a busy machine.
  if measure_city() >= 4.0 { panic("a page takes much longer than its list") }
  measure_markets(100_000)
}
