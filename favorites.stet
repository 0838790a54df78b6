// Finds the favorite home for a rate, and the rates at which another would take its place.

import ./layers { Layers }
import ./ranking { Descent }
import ./scoring { Home, Rate, break_even }

// A rate at which the favorite changes, with the favorites just below it, exactly at it and just
// above it. All three score the same at `rate`, so `at` is whichever home in that tie has the
// lowest unit number. That can be a third home, of a size between the other two.
pub data Change { rate: Rate, below: Home, at: Home, above: Home }

// `home` is the favorite at every rate between `lower` and `upper`. If either is none, the home
// stays the favorite however far the rate goes that way.
pub data Favorite { home: Home, lower: Change?, upper: Change? }

// Whether every home that this names is for sale.
internal spec fn Change.is_on_offer(self, layers: Layers) -> Bool {
  layers.offers(@below) and layers.offers(@at) and layers.offers(@above)
}

internal spec fn Favorite.is_on_offer(self, layers: Layers) -> Bool {
  layers.offers(@home)
    and (if @lower is some(change) { change.is_on_offer(layers) })
    and (if @upper is some(change) { change.is_on_offer(layers) })
}

pub fn favorite(layers: Layers, rate: Rate) -> Favorite? {
  claim if result is some(found) { found.is_on_offer(layers) }

  home = (try leaders(layers, rate)).at
  Favorite {
    home,
    lower: next_change(layers, home, :falling),
    upper: next_change(layers, home, :rising),
  }
}

pub fn changes(layers: Layers) -> List<Change> {
  claim every change in result { change.is_on_offer(layers) }

  var home = leaders(layers, Direction.falling.limit())?.at else return []
  var found = List<Change>()
  while next_change(layers, home, :rising) is some(change) {
    found.push(change)
    home = change.above
  }

  found
}

// Which way the rate moves.
type Direction = falling | rising

// No two homes break even beyond this rate.
table Direction.limit(self) -> Rate {
  :falling => Rate(Int.min_value())
  :rising  => Rate(Int.max_value())
}

// Where `home`, which has to be the favorite at some rate, stops being so.
fn next_change(layers: Layers, home: Home, direction: Direction) -> Change? {
  claim if result is some(change) { change.is_on_offer(layers) }

  tie = leaders(layers, last_rate_on_top(layers, home, direction)) else panic("the home is unsold")
  successor = match direction {
    :falling => tie.below
    :rising => tie.above
  }

  if successor == home { none } else { tie }
}

// The farthest rate at which no unsold home scores more than `home`.
//
// This is Newton's method. It starts at a rate that's too far, and while a rival wins there, moves
// back to where the two break even. A layer with no rival can't gain one as the rate moves back, so
// one pass inward is enough.
fn last_rate_on_top(layers: Layers, home: Home, direction: Direction) -> Rate {
  var rate = direction.limit(), depth = 0
  while depth < layers.count() {
    layer = layers.span(depth)
    peak = layers.peak(layer, rate)
    to_beat = rate.score(home)
    if rate.score(layers.homes[peak]) <= to_beat { break }

    if layers.unsold_arc(layer, peak, rate) is some(arc) and arc.score > to_beat {
      rate = break_even(home, layers.homes[arc.best_end])
    } else {
      depth += 1
    }
  }

  rate
}

// The favorites just below, at and just above a rate, which are all one home unless it changes
// there.
fn leaders(layers: Layers, rate: Rate) -> Change? {
  claim if result is some(change) { change.is_on_offer(layers) }

  var descent = Descent(layers, rate), found: Change? = none
  score = try descent.top_score()
  while descent.next_run(score) is some(run) {
    home = layers.homes[layers.first_unsold(run) else panic("a visited run has an unsold home")]
    if edit found is some(tie) {
      if home.area < tie.below.area { tie.below = home }
      if home.unit < tie.at.unit { tie.at = home }
      if home.area > tie.above.area { tie.above = home }
    } else {
      found = Change { rate, below: home, at: home, above: home }
    }
  }

  found
}
