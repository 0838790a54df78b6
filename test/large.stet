// Checks the index against scoring every home, on far more homes than the other tests have.

import ../bench/main { measure_all }

fn main() { measure_all(100_000) }
