// Finds what a little more money would get a buyer.

import ./layers { Layers }
import ./scoring { Amount, Home, PositiveAmount, Rate }

// With `rise` added to the budget, `home` would be the favorite. Any less would change nothing.
pub data Stretch { rise: PositiveAmount, home: Home }

// `rivals` has the positions of the unsold homes of the right sizes, whatever they cost.
pub fn stretch(layers: Layers, rivals: [u32], budget: Amount, rate: Rate) -> Stretch? {
  var favorite: Home? = none
  for at in rivals {
    home = layers.homes[at]
    if home.price <= budget and would_replace(home, favorite, rate) { favorite = home }
  }

  // Of the homes that would replace the favorite, this is the best of the cheapest.
  var next: Home? = none
  for at in rivals {
    home = layers.homes[at]
    if home.price <= budget or not would_replace(home, favorite, rate) { continue }
    if next is not some(rival)
        or home.price < rival.price
        or (home.price == rival.price and rate.ranks_above(home, rival)) {
      next = home
    }
  }

  home = try next
  Stretch { rise: home.price - budget, home }
}

inline fn would_replace(home: Home, favorite: Home?, rate: Rate) -> Bool {
  favorite is not some(held) or rate.ranks_above(home, held)
}
