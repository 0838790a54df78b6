// The spec's own words as slow code: score every home. It shares no logic with the package.

import besthomes { Amount, Change, Favorite, Home, Rate, Stretch }

fn score(home: Home, rate: Rate) -> i128 {
  i128(rate.price) * home.area - i128(rate.area) * home.price
}

pub fn best(for_sale: [Home], rate: Rate, count: Size) -> List<Home> {
  var ranked = for_sale.sorted_by(home => (-score(home, rate), home.unit))
  ranked.truncate(count)
  ranked
}

pub fn ranks_after(home: Home, shown: Home, rate: Rate) -> Bool {
  (-score(home, rate), home.unit) > (-score(shown, rate), shown.unit)
}

// The favorite can only change where two homes tie, so this tries the rate of every pair.
pub fn changes(for_sale: [Home]) -> List<Change> {
  var found = List<Change>()
  for small in for_sale {
    for large in for_sale {
      if small.area >= large.area { continue }
      rate = Rate(large.price - small.price, large.area - small.area)
      top = score(small, rate)
      if for_sale.any(home => score(home, rate) > top) { continue }

      // The slightest rise in the rate favors the largest of the tied homes, and a fall the
      // smallest.
      tied = for_sale.filter(home => score(home, rate) == top).sorted_by(home => home.unit)
      below = tied.sorted_by(home => home.area)[0]
      above = tied.sorted_by(home => -home.area)[0]
      found.push_unique(Change { rate, below, at: tied[0], above })
    }
  }

  found.sorted_by(change => change.below.area)
}

// The same, quickly enough for hundreds of homes. It starts from the smallest, and each change is
// at the lowest rate at which a larger home catches up.
pub fn changes_in_turn(for_sale: [Home]) -> List<Change> {
  var home = for_sale.min_by(each => (each.area, each.price, each.unit)) else return []
  var found = List<Change>()
  loop {
    var next: Home? = none
    for large in for_sale {
      if large.area > home.area
          and (next is not some(rival) or catches_up_sooner(home, large, rival)) {
        next = large
      }
    }

    rival = next else return found
    rate = Rate(rival.price - home.price, rival.area - home.area)
    top = score(home, rate)
    tied = for_sale.filter(each => score(each, rate) == top).sorted_by(each => each.unit)
    above = tied.sorted_by(each => -each.area)[0]
    found.push(Change { rate, below: home, at: tied[0], above })
    home = above
  }
}

fn catches_up_sooner(home: Home, a: Home, b: Home) -> Bool {
  i128(a.price - home.price) * (b.area - home.area)
    < i128(b.price - home.price) * (a.area - home.area)
}

pub fn favorite(for_sale: [Home], rate: Rate) -> Favorite? {
  favorite_among(for_sale, changes(for_sale), rate)
}

// The same, if all the changes are known already.
pub fn favorite_among(for_sale: [Home], all: [Change], rate: Rate) -> Favorite? {
  home = try best(for_sale, rate, 1).first()
  Favorite {
    home,
    lower: all.last_where(change => not is_less(rate, change.rate) and change.below != home),
    upper: all.first_where(change => not is_less(change.rate, rate) and change.above != home),
  }
}

fn is_less(a: Rate, b: Rate) -> Bool { i128(a.price) * b.area < i128(b.price) * a.area }

// Limits as a buyer gives them.
pub data Wishes { budget: Amount? = none, least_area: Amount? = none, most_area: Amount? = none }

pub fn fitting(for_sale: [Home], wishes: Wishes) -> List<Home> {
  for_sale.filter(home => {
    is_too_dear = wishes.budget is some(budget) and home.price > budget
    is_too_small = wishes.least_area is some(least) and home.area < least
    is_too_large = wishes.most_area is some(most) and home.area > most
    not (is_too_dear or is_too_small or is_too_large)
  })
}

// Only a budget that reaches another home can change anything, so this tries each price in turn.
pub fn stretch(for_sale: [Home], wishes: Wishes, rate: Rate) -> Stretch? {
  budget = try wishes.budget
  favorite = best(fitting(for_sale, wishes), rate, 1)
  for price in for_sale.map(home => home.price).filter(each => each > budget).sorted() {
    richer = best(fitting(for_sale, Wishes { ..wishes, budget: price }), rate, 1)
    if richer != favorite { return Stretch { rise: price - budget, home: richer[0] } }
  }

  none
}
