// Why the favorite holds between its changes, and no further.

part of favorites

pub spec fn is_sold_out(layers: Layers) -> Bool {
  every at in 0..layers.homes.size { not layers.is_unsold(at) }
}

// It's positive if `rate` is beyond `other` in this direction.
spec fn lead(direction: Direction, rate: Rate, other: Rate) -> Int {
  if direction is :rising { rate.lead_over(other) } else { -rate.lead_over(other) }
}

// Whether `other` gains on `home` as the rate moves in this direction.
spec fn gains(direction: Direction, other: Home, home: Home) -> Bool {
  if direction is :rising { other.area > home.area } else { other.area < home.area }
}

// A higher rate favors the larger of two homes, and a lower one the smaller.
proof fn drift(home: Home, other: Home, from: Rate, to: Rate) {
  spec before = from.worth(other) - from.worth(home)
  spec after = to.worth(other) - to.worth(home)
  spec larger = other.area - home.area
  spec higher = to.lead_over(from)
  claim from.lead_over(to) == -higher
  claim if (larger > 0 and higher > 0) or (larger < 0 and higher < 0) { before < 0 or after > 0 }
  claim if (larger > 0 and higher < 0) or (larger < 0 and higher > 0) { before > 0 or after < 0 }
  claim if larger == 0 or higher == 0 {
    (before > 0) == (after > 0) and (before < 0) == (after < 0)
  }

  prove after * from.area - before * to.area == larger * higher
}

// No unsold home before the position `end` scores more than this one.
spec fn tops(layers: Layers, home: Home, rate: Rate, end: Int) -> Bool {
  every at in 0..layers.homes.size {
    if at < end and layers.is_unsold(at) { rate.worth(layers.homes[at]) <= rate.worth(home) }
  }
}

// The home has the top score, and the lowest unit number of its unsold twins.
spec fn leads(layers: Layers, home: Home, rate: Rate) -> Bool {
  layers.offers(home)
    and tops(layers, home, rate, layers.homes.size)
    and every at in 0..layers.homes.size {
      other = layers.homes[at]
      if layers.is_unsold(at) and other.area == home.area and other.price == home.price {
        home.unit <= other.unit
      }
    }
}

// The three homes of a tie are rightly chosen, as far as this other tied home goes.
spec fn spans(tie: Change, other: Home) -> Bool {
  tie.at.unit <= other.unit
    and tie.below.area <= other.area <= tie.above.area
    and (tie.below.area < other.area or tie.below.unit <= other.unit)
    and (other.area < tie.above.area or tie.above.unit <= other.unit)
}

spec fn all_score(tie: Change, score: Int) -> Bool {
  tie.rate.worth(tie.below) == score
    and tie.rate.worth(tie.at) == score
    and tie.rate.worth(tie.above) == score
}

spec fn are_leaders(layers: Layers, tie: Change) -> Bool {
  score = tie.rate.worth(tie.at)
  tie.is_on_offer(layers)
    and all_score(tie, score)
    and is_favorite(layers, tie.at, tie.rate)
    and every at in 0..layers.homes.size {
      if layers.is_unsold(at) and tie.rate.worth(layers.homes[at]) == score {
        spans(tie, layers.homes[at])
      }
    }
}

// `found` has the leaders of the homes that have been visited, which all have the top score.
spec fn has_met(layers: Layers, descent: Descent, score: Int, found: Change?) -> Bool {
  if found is some(tie) {
    all_score(tie, score) and every at in 0..layers.homes.size {
      home = layers.homes[at]
      if descent.is_pending(at) {
        tie.rate.worth(home) != score
          or (home.area != tie.below.area and home.area != tie.above.area)
      } else {
        not layers.is_unsold(at) or (tie.rate.worth(home) == score and spans(tie, home))
      }
    }
  } else {
    not descent.is_below(score)
      and every at in 0..layers.homes.size { descent.is_pending(at) == layers.is_unsold(at) }
  }
}

proof fn leaders_lead(layers: Layers, tie: Change) {
  require are_leaders(layers, tie)
  claim leads(layers, tie.below, tie.rate)
    and leads(layers, tie.at, tie.rate)
    and leads(layers, tie.above, tie.rate)
}

// If any unsold home gains on this one, then by this rate one of them has caught up.
spec fn is_far_enough(layers: Layers, home: Home, rate: Rate, direction: Direction) -> Bool {
  is_last(layers, home, direction) or any at in 0..layers.homes.size {
    other = layers.homes[at]
    layers.is_unsold(at) and gains(direction, other, home) and rate.worth(other) >= rate.worth(home)
  }
}

spec fn is_last(layers: Layers, home: Home, direction: Direction) -> Bool {
  every at in 0..layers.homes.size {
    not (layers.is_unsold(at) and gains(direction, layers.homes[at], home))
  }
}

spec fn is_limit(rate: Rate, direction: Direction) -> Bool {
  rate.price == rate.area * if direction is :rising { Int.max_value() } else { Int.min_value() }
}

proof fn limit_is_far_enough(
  layers: Layers,
  home: Home,
  from: Rate,
  limit: Rate,
  direction: Direction,
) {
  require is_limit(limit, direction)
  claim lead(direction, limit, from) >= 0 and is_far_enough(layers, home, limit, direction)
}

// A step of Newton's method doesn't go back too far, and lets no rival into the layers it has
// passed.
proof fn moves_back(
  layers: Layers,
  home: Home,
  from: Rate,
  direction: Direction,
  rate: Rate,
  nearer: Rate,
  rival: Int,
  end: Int,
) {
  require leads(layers, home, from), lead(direction, rate, from) >= 0, tops(layers, home, rate, end)
  require layers.is_unsold(rival), rate.worth(layers.homes[rival]) > rate.worth(home)
  require nearer.worth(layers.homes[rival]) == nearer.worth(home)
  claim lead(direction, nearer, from) >= 0 and tops(layers, home, nearer, end)
  claim is_far_enough(layers, home, nearer, direction)

  drift(home, layers.homes[rival], from, rate)
  drift(home, layers.homes[rival], nearer, from)
  drift(home, layers.homes[rival], rate, nearer)
  prove every at in 0..layers.homes.size {
    if at < end and layers.is_unsold(at) { nearer.worth(layers.homes[at]) <= nearer.worth(home) }
  } by {
    drift(home, layers.homes[at], from, nearer)
    drift(home, layers.homes[at], rate, nearer)
  }
}

// At `bound` the home ties for the lead with one that gains on it. If it's none, no home does gain.
spec fn is_bound(layers: Layers, home: Home, bound: Change?, direction: Direction) -> Bool {
  if bound is some(tie) {
    are_leaders(layers, tie)
      and is_change(layers, tie)
      and tie.rate.worth(home) == tie.rate.worth(tie.at)
      and gains(direction, if direction is :rising { tie.above } else { tie.below }, home)
  } else {
    is_last(layers, home, direction)
  }
}

proof fn holds_between_bounds(
  layers: Layers,
  home: Home,
  from: Rate,
  lower: Change?,
  upper: Change?,
) {
  require leads(layers, home, from)
  require is_bound(layers, home, lower, :falling), is_bound(layers, home, upper, :rising)
  claim holds_between(layers, home, lower, upper)

  prove every rate: Rate {
    if (lower is some(change) and rate.lead_over(change.rate) < 0)
        or (upper is some(change) and rate.lead_over(change.rate) > 0) {
      not is_favorite(layers, home, rate)
    }
  } by {
    if lower is some(change) { drift(home, change.below, change.rate, rate) }
    if upper is some(change) { drift(home, change.above, change.rate, rate) }
  }

  prove every rate: Rate {
    if (if lower is some(change) { rate.lead_over(change.rate) > 0 })
        and (if upper is some(change) { rate.lead_over(change.rate) < 0 }) {
      is_favorite(layers, home, rate)
    }
  } by {
    prove every at in 0..layers.homes.size {
      not layers.is_unsold(at) or layers.homes[at] == home or rate.prefers(home, layers.homes[at])
    } by {
      if lower is some(change) { drift(home, layers.homes[at], change.rate, rate) }
      if upper is some(change) { drift(home, layers.homes[at], change.rate, rate) }
    }
  }
}

// `home` is the favorite just above the `previous` change, or else at the lowest rates of all.
spec fn has_reached(layers: Layers, previous: Change?, home: Home, rate: Rate) -> Bool {
  leads(layers, home, rate)
    and is_bound(layers, home, previous, :falling)
    and if previous is some(last) { last.above == home }
}

proof fn next_follows(layers: Layers, previous: Change?, home: Home, rate: Rate, change: Change) {
  require has_reached(layers, previous, home, rate), is_bound(layers, home, change, :rising)
  require holds_between(layers, home, previous, change)
  claim follows(layers, previous, change) and has_reached(layers, change, change.above, change.rate)

  leaders_lead(layers, change)
  if previous is some(last) {
    drift(home, change.above, change.rate, last.rate)
    drift(home, change.below, change.rate, last.rate)
  }

  prove change.below.area == home.area
}

proof fn lone_favorite(layers: Layers, home: Home) {
  claim every rate: Rate {
    every other: Home {
      if holds_between(layers, home, none, none) and is_favorite(layers, other, rate) {
        other == home
      }
    }
  }
}
