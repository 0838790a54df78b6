// The buyers who come to the city's sales suite.

import besthomes { Favorite, Home, Index, Rate }
import random { Rng }

pub const list_size = 10

// From 3,000 to 7,000 for a square meter, where areas are in tenths.
pub inline fn any_rate(edit rng: Rng) -> Rate { Rate(rng.between(3000, 7000), 10) }

// A buyer asks for the best ten and the favorite, and every fifth buys one of the ten. Buyers are
// numbered from 1.
pub inline fn serve(
  edit rng: Rng,
  edit index: Index,
  number: Int,
  rate: Rate,
) -> (List<Home>, Favorite?) {
  (best, favorite) = (index.best(rate, list_size), index.favorite(rate))
  if number % 5 == 0 and rng.choice(best) is some(home) { index.sell(home.unit) }
  (best, favorite)
}
