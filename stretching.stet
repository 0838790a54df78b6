// Finds what a little more money would get a buyer.

part proofs/stretching

import ./convexity { cheaper_is_better, stands_for }
import ./directory { has_distinct_units }
import ./favorites { is_favorite }
import ./scoring { Amount, Home, PositiveAmount, Rate }
import ./selection { Selection }

// With `rise` added to the budget, `home` would be the favorite. Any less would change nothing.
pub data Stretch { rise: PositiveAmount, home: Home }

// Whether the stretch gets the home that it names, and any smaller rise leaves the favorite as it
// is. If there's no stretch, then every rise has to.
pub spec fn is_right(selection: Selection, found: Stretch?, rate: Rate) -> Bool {
  held = selection.limits.budget
  every budget: Amount {
    raised = selection.with_budget(budget)
    if found is some(next) and budget >= held + next.rise {
      budget > held + next.rise or is_favorite(raised, next.home, rate)
    } else {
      budget < held or every home: Home {
        is_favorite(raised, home, rate) == is_favorite(selection, home, rate)
      }
    }
  }
}

// `rivals` has the positions of unsold homes of the right sizes, whatever they cost. It has to
// include the first of each size.
pub fn stretch(selection: Selection, rivals: [u32], rate: Rate) -> Stretch? {
  spec widest = selection.with_budget(Int.max_value())
  proved require every at in rivals { widest.has(at) }

  claim if result is some(found) {
    found.home.price == selection.limits.budget + found.rise and widest.offers(found.home)
  }

  claim if has_distinct_units(selection.layers.homes) and widest.is_led_by(rivals) {
    is_right(selection, result, rate)
  }

  (homes, budget) = (selection.layers.homes, selection.limits.budget)
  var favorite: Home? = none
  for done, at in rivals {
    invariant every i in 0..done {
      homes[rivals[i]].price > budget or not beats(homes[rivals[i]], favorite, rate)
    }

    home = homes[at]
    if home.price <= budget and would_replace(home, favorite, rate) { favorite = home }
  }

  // Of the homes that would replace the favorite, this is the best of the cheapest.
  var next: Home? = none
  for done, at in rivals {
    invariant every i in 0..done { yields(homes[rivals[i]], favorite, next, rate) }

    home = homes[at]
    if home.price <= budget or not would_replace(home, favorite, rate) { continue }
    if next is not some(rival)
        or home.price < rival.price
        or (home.price == rival.price and rate.ranks_above(home, rival)) {
      next = home
    }
  }

  proof if has_distinct_units(homes) and widest.is_led_by(rivals) {
    rivals_decide(selection, rivals, favorite, next, rate)
  }

  home = try next
  Stretch { rise: home.price - budget, home }
}

inline fn would_replace(home: Home, favorite: Home?, rate: Rate) -> Bool {
  favorite is not some(held) or rate.ranks_above(home, held)
}
