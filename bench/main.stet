// The benchmark. Its argument is the number of homes, which is a million if it's left out.

import ./markets

fn main() -> u8 {
  argument = Env.args().first()
  count = if argument is some(text) { text.to_int() else 0 } else { 1_000_000 }
  if count < 1 {
    Log.line("the number of homes has to be a whole number above 0")
    return 2
  }

  markets.measure_all(count)
  0
}
