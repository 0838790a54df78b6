// The spec's own words as slow code: score every home. It shares no logic with the package.

import besthomes { Change, Favorite, Home, Rate }

fn score(home: Home, rate: Rate) -> i128 {
  i128(rate.price) * home.area - i128(rate.area) * home.price
}

pub fn best(for_sale: [Home], rate: Rate, count: Size) -> List<Home> {
  var ranked = for_sale.sorted_by(home => (-score(home, rate), home.unit))
  ranked.truncate(count)
  ranked
}

// The favorite can only change where two homes tie, so this tries the rate of every pair.
pub fn changes(for_sale: [Home]) -> List<Change> {
  var found = List<Change>()
  for small in for_sale {
    for large in for_sale {
      if small.area >= large.area { continue }
      rate = Rate(large.price - small.price, large.area - small.area)
      top = score(small, rate)
      if for_sale.any(home => score(home, rate) > top) { continue }

      // The slightest rise in the rate favors the largest of the tied homes, and a fall the
      // smallest.
      tied = for_sale.filter(home => score(home, rate) == top).sorted_by(home => home.unit)
      below = tied.sorted_by(home => home.area)[0]
      above = tied.sorted_by(home => -home.area)[0]
      found.push_unique(Change { rate, below, at: tied[0], above })
    }
  }

  found.sorted_by(change => change.below.area)
}

pub fn favorite(for_sale: [Home], rate: Rate) -> Favorite? {
  home = try best(for_sale, rate, 1).first()
  all = changes(for_sale)
  Favorite {
    home,
    lower: all.last_where(change => not is_less(rate, change.rate) and change.below != home),
    upper: all.first_where(change => not is_less(change.rate, rate) and change.above != home),
  }
}

fn is_less(a: Rate, b: Rate) -> Bool { i128(a.price) * b.area < i128(b.price) * a.area }
