// Finds the favorite home for a rate, and the rates at which another would take its place.
//
// This file has the answers' types, and chooses between searching the layers and scanning the
// homes. Its parts in favorites/ say what makes an answer right, search, scan, and estimate the
// work.

part favorites/rules, favorites/search, favorites/scans, favorites/work
part proofs/favorites, proofs/rivals

import ./convexity { cheaper_is_better, stands_for, turn, turn_by_worth }
import ./directory { has_distinct_units }
import ./layers { Layers, Span, best_end_is_best }
import ./outline { Edge }
import ./ranking { Descent }
import ./scoring { Home, Rate, break_even }
import ./selection { Selection, unsold_in }

// A rate at which the favorite changes, with the favorites just below it, exactly at it and just
// above it. All three score the same at `rate`, so `at` is whichever home in that tie has the
// lowest unit number. That can be a third home, of a size between the other two.
pub data Change { rate: Rate, below: Home, at: Home, above: Home }

// `home` is the favorite at every rate between `lower` and `upper`. If either is none, the home
// stays the favorite however far the rate goes that way.
pub data Favorite { home: Home, lower: Change?, upper: Change? }

// Which way the rate moves.
type Direction = falling | rising

// No two homes break even beyond this rate.
table Direction.limit(self) -> Rate {
  :falling => Rate(Int.min_value())
  :rising  => Rate(Int.max_value())
}

// Whether `other` gains on `home` as the rate moves this way.
inline fn Direction.favors(self, other: Home, home: Home) -> Bool {
  match self {
    :falling => other.area < home.area
    :rising => other.area > home.area
  }
}

type OutOfWork {}

// Searching the layers is usually far quicker than a scan. But it has to pass the sold homes that
// beat the favorite and the homes that tie with it, so it stops once a scan could have finished.
pub fn favorite(layers: Layers, rate: Rate, unsold_count: Size) -> Favorite? {
  claim if result is some(found) { found.is_of(unsold_in(layers)) }
  claim if layers.is_peeled() and result is some(found) { is_right(unsold_in(layers), found, rate) }
  claim if layers.is_peeled() and result is none { is_sold_out(layers) }

  var left = scan_work(layers, unsold_count)
  if left < least_search_work { return scan_favorite(layers, rate) }

  search_favorite(layers, rate, work => {
    left -= work
    if left < 0 { fail OutOfWork {} }
  }) catch _ {
    scan_favorite(layers, rate)
  }
}

// Stepping from one change to the next is usually quickest, but each step may have to pass every
// sold home again. Once that could have cost as much as this many scans, scanning takes over.
const max_scans = 8

// This counts steps, where `favorite` meters its work. The favorite is held to a few times a scan's
// time, which is known in advance. What a scan for the changes takes depends on the market's shape,
// so there's no such budget here, and the count only keeps sales from making the search quadratic.
// It never stops a search in an index that has no sales, however many changes there are.
pub fn changes(layers: Layers, sold_count: Size) -> List<Change> {
  claim every change in result { change.is_of(unsold_in(layers)) }
  claim if layers.is_peeled() { are_all_changes(unsold_in(layers), result) }

  max_steps = max_scans * layers.homes.size / max(sold_count, 1)
  search_changes(layers, max_steps) else scan_changes(layers)
}
