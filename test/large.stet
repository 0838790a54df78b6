// Checks the index against scoring every home, on far more homes than the other tests have.

import ../bench/markets

fn main() { markets.measure_all(100_000) }
