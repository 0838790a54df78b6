// An index, beside the test's own list of what's for sale, which the plain version searches.

import besthomes { Home, Index }
import random { Rng }

// `for_sale` is in order of unit number.
pub type Suite { pub readonly index: Index, pub readonly for_sale: List<Home> }

// The index has to be of these homes. They're given too, so that the list owes nothing to it.
pub fn Suite.new(take index: Index, homes: [Home]) -> Suite {
  Suite { index, for_sale: homes.sorted_by(home => home.unit) }
}

pub fn Suite.is_sold_out(self) -> Bool { @for_sale.is_empty() }

pub fn Suite.sell(edit self, sold: Home) {
  @index.sell(sold.unit)
  @for_sale.retain(home => home != sold)
}

// Sells one of the `best` homes with this chance, if there are any, and otherwise any home at all.
pub fn Suite.sell_one(edit self, edit rng: Rng, best: [Home], chance: F64 = 0.7) {
  choices = if rng.chance(chance) and not best.is_empty() { best } else { @for_sale[..] }
  @sell(rng.choice(choices) else panic("a home is for sale"))
}
