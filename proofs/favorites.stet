// Why the favorite holds between its changes, and no further.

part of favorites

pub spec fn is_sold_out(layers: Layers) -> Bool {
  every at in 0..layers.homes.size { not layers.is_unsold(at) }
}

// It's positive if `rate` is beyond `other` in this direction.
spec fn lead(direction: Direction, rate: Rate, other: Rate) -> Int {
  if direction is :rising { rate.lead_over(other) } else { -rate.lead_over(other) }
}

// Whether `other` gains on `home` as the rate moves in this direction.
spec fn gains(direction: Direction, other: Home, home: Home) -> Bool {
  if direction is :rising { other.area > home.area } else { other.area < home.area }
}

// A higher rate favors the larger of two homes, and a lower one the smaller.
proof fn drift(home: Home, other: Home, from: Rate, to: Rate) {
  spec before = from.worth(other) - from.worth(home)
  spec after = to.worth(other) - to.worth(home)
  spec larger = other.area - home.area
  spec higher = to.lead_over(from)
  claim from.lead_over(to) == -higher
  claim if (larger > 0 and higher > 0) or (larger < 0 and higher < 0) { before < 0 or after > 0 }
  claim if (larger > 0 and higher < 0) or (larger < 0 and higher > 0) { before > 0 or after < 0 }
  claim if larger == 0 or higher == 0 {
    (before > 0) == (after > 0) and (before < 0) == (after < 0)
  }

  prove after * from.area - before * to.area == larger * higher
}

// No unsold home before the position `end` scores more than this one.
spec fn tops(selection: Selection, home: Home, rate: Rate, end: Int) -> Bool {
  every at in 0..selection.layers.homes.size {
    if at < end and selection.has(at) { rate.worth(selection.layers.homes[at]) <= rate.worth(home) }
  }
}

// The home has the top score, and the lowest unit number of its unsold twins.
spec fn leads(selection: Selection, home: Home, rate: Rate) -> Bool {
  selection.offers(home)
    and tops(selection, home, rate, selection.layers.homes.size)
    and every at in 0..selection.layers.homes.size {
      other = selection.layers.homes[at]
      if selection.has(at) and other.area == home.area and other.price == home.price {
        home.unit <= other.unit
      }
    }
}

spec fn all_score(tie: Change, score: Int) -> Bool {
  tie.rate.worth(tie.below) == score
    and tie.rate.worth(tie.at) == score
    and tie.rate.worth(tie.above) == score
}

spec fn are_leaders(selection: Selection, tie: Change) -> Bool {
  score = tie.rate.worth(tie.at)
  tie.is_of(selection)
    and all_score(tie, score)
    and is_favorite(selection, tie.at, tie.rate)
    and every at in 0..selection.layers.homes.size {
      if selection.has(at) and tie.rate.worth(selection.layers.homes[at]) == score {
        spans(tie, selection.layers.homes[at])
      }
    }
}

// `found` has the leaders of the homes that have been visited, which all have the top score.
spec fn has_met(layers: Layers, descent: Descent, score: Int, found: Change?) -> Bool {
  if found is some(tie) {
    all_score(tie, score) and every at in 0..layers.homes.size {
      home = layers.homes[at]
      if descent.is_pending(at) {
        tie.rate.worth(home) != score
          or (home.area != tie.below.area and home.area != tie.above.area)
      } else {
        not layers.is_unsold(at) or (tie.rate.worth(home) == score and spans(tie, home))
      }
    }
  } else {
    not descent.is_below(score)
      and every at in 0..layers.homes.size { descent.is_pending(at) == layers.is_unsold(at) }
  }
}

proof fn leaders_lead(selection: Selection, tie: Change) {
  require are_leaders(selection, tie)
  claim leads(selection, tie.below, tie.rate)
    and leads(selection, tie.at, tie.rate)
    and leads(selection, tie.above, tie.rate)
}

// If any unsold home gains on this one, then by this rate one of them has caught up.
spec fn is_far_enough(layers: Layers, home: Home, rate: Rate, direction: Direction) -> Bool {
  is_last(unsold_in(layers), home, direction) or any at in 0..layers.homes.size {
    other = layers.homes[at]
    layers.is_unsold(at) and gains(direction, other, home) and rate.worth(other) >= rate.worth(home)
  }
}

spec fn is_last(selection: Selection, home: Home, direction: Direction) -> Bool {
  every at in 0..selection.layers.homes.size {
    not (selection.has(at) and gains(direction, selection.layers.homes[at], home))
  }
}

spec fn is_limit(rate: Rate, direction: Direction) -> Bool {
  rate.price == rate.area * if direction is :rising { Int.max_value() } else { Int.min_value() }
}

proof fn limit_is_far_enough(
  layers: Layers,
  home: Home,
  from: Rate,
  limit: Rate,
  direction: Direction,
) {
  require is_limit(limit, direction)
  claim lead(direction, limit, from) >= 0 and is_far_enough(layers, home, limit, direction)
}

// A step of Newton's method doesn't go back too far, and lets no rival into the layers it has
// passed.
proof fn moves_back(
  layers: Layers,
  home: Home,
  from: Rate,
  direction: Direction,
  rate: Rate,
  nearer: Rate,
  rival: Int,
  end: Int,
) {
  require leads(unsold_in(layers), home, from),
    lead(direction, rate, from) >= 0,
    tops(unsold_in(layers), home, rate, end)
  require layers.is_unsold(rival), rate.worth(layers.homes[rival]) > rate.worth(home)
  require nearer.worth(layers.homes[rival]) == nearer.worth(home)
  claim lead(direction, nearer, from) >= 0 and tops(unsold_in(layers), home, nearer, end)
  claim is_far_enough(layers, home, nearer, direction)

  drift(home, layers.homes[rival], from, rate)
  drift(home, layers.homes[rival], nearer, from)
  drift(home, layers.homes[rival], rate, nearer)
  prove every at in 0..layers.homes.size {
    if at < end and layers.is_unsold(at) { nearer.worth(layers.homes[at]) <= nearer.worth(home) }
  } by {
    drift(home, layers.homes[at], from, nearer)
    drift(home, layers.homes[at], rate, nearer)
  }
}

// At `bound` the home ties for the lead with one that gains on it. If it's none, no home does gain.
spec fn is_bound(selection: Selection, home: Home, bound: Change?, direction: Direction) -> Bool {
  if bound is some(tie) {
    are_leaders(selection, tie)
      and is_change(selection, tie)
      and tie.rate.worth(home) == tie.rate.worth(tie.at)
      and gains(direction, if direction is :rising { tie.above } else { tie.below }, home)
  } else {
    is_last(selection, home, direction)
  }
}

proof fn holds_between_bounds(
  selection: Selection,
  home: Home,
  from: Rate,
  lower: Change?,
  upper: Change?,
) {
  require leads(selection, home, from)
  require is_bound(selection, home, lower, :falling), is_bound(selection, home, upper, :rising)
  claim holds_between(selection, home, lower, upper)

  prove every rate: Rate {
    if (lower is some(change) and rate.lead_over(change.rate) < 0)
        or (upper is some(change) and rate.lead_over(change.rate) > 0) {
      not is_favorite(selection, home, rate)
    }
  } by {
    if lower is some(change) { drift(home, change.below, change.rate, rate) }
    if upper is some(change) { drift(home, change.above, change.rate, rate) }
  }

  prove every rate: Rate {
    if (if lower is some(change) { rate.lead_over(change.rate) > 0 })
        and (if upper is some(change) { rate.lead_over(change.rate) < 0 }) {
      is_favorite(selection, home, rate)
    }
  } by {
    prove every at in 0..selection.layers.homes.size {
      not selection.has(at)
        or selection.layers.homes[at] == home
        or rate.prefers(home, selection.layers.homes[at])
    } by {
      if lower is some(change) { drift(home, selection.layers.homes[at], change.rate, rate) }
      if upper is some(change) { drift(home, selection.layers.homes[at], change.rate, rate) }
    }
  }
}

// `home` is the favorite just above the `previous` change, or else at the lowest rates of all.
spec fn has_reached(selection: Selection, previous: Change?, home: Home, rate: Rate) -> Bool {
  leads(selection, home, rate)
    and is_bound(selection, home, previous, :falling)
    and if previous is some(last) { last.above == home }
}

proof fn next_follows(
  selection: Selection,
  previous: Change?,
  home: Home,
  rate: Rate,
  change: Change,
) {
  require has_reached(selection, previous, home, rate), is_bound(selection, home, change, :rising)
  require holds_between(selection, home, previous, change)
  claim follows(selection, previous, change)
    and has_reached(selection, change, change.above, change.rate)

  leaders_lead(selection, change)
  if previous is some(last) {
    drift(home, change.above, change.rate, last.rate)
    drift(home, change.below, change.rate, last.rate)
  }

  prove change.below.area == home.area
}

proof fn lone_favorite(selection: Selection, home: Home) {
  claim every rate: Rate {
    every other: Home {
      if holds_between(selection, home, none, none) and is_favorite(selection, other, rate) {
        other == home
      }
    }
  }
}

// The homes of the tie all score the same, and are rightly chosen as far as this other home goes.
spec fn covers(tie: Change, other: Home) -> Bool {
  score = tie.rate.worth(tie.at)
  all_score(tie, score)
    and tie.rate.worth(other) <= score
    and if tie.rate.worth(other) == score { spans(tie, other) }
}

spec fn lists(positions: [u32], at: Int) -> Bool {
  any each in positions { each == at }
}

// Whether `positions` has every unsold home that scores at least as much as this one.
spec fn has_matches(layers: Layers, positions: [u32], home: Home, rate: Rate) -> Bool {
  every at in 0..layers.homes.size {
    if layers.is_unsold(at) and rate.worth(layers.homes[at]) >= rate.worth(home) {
      lists(positions, at)
    }
  }
}

// `from` and `to` are the leaders at the ends of an interval of rates, and `rivals` has every
// unsold home that's on or under the line between them.
spec fn is_interval(layers: Layers, rivals: [u32], from: Change, to: Change) -> Bool {
  has_distinct_units(layers.homes)
    and are_leaders(unsold_in(layers), from)
    and are_leaders(unsold_in(layers), to)
    and to.rate.lead_over(from.rate) > 0
    and every rate: Rate {
      if from.above.area != to.below.area and rate.worth(from.above) == rate.worth(to.below) {
        has_matches(layers, rivals, from.above, rate)
      }
    }
}

// Whether `found` has all the changes up to and including the rate of these leaders.
spec fn has_listed(layers: Layers, found: [Change], tie: Change) -> Bool {
  has_reached(unsold_in(layers), found.last(), tie.above, tie.rate)
    and every at in 0..found.size { follows(unsold_in(layers), found.get(at - 1), found[at]) }
}

proof fn starts_at_limit(layers: Layers, first: Change) {
  require are_leaders(unsold_in(layers), first), is_limit(first.rate, :falling)
  claim has_listed(layers, [], first)
}

proof fn ends_at_limit(layers: Layers, found: [Change], last: Change) {
  require are_leaders(unsold_in(layers), last),
    is_limit(last.rate, :rising),
    has_listed(layers, found, last)
  claim are_all_changes(unsold_in(layers), found)

  holds_between_bounds(unsold_in(layers), last.above, last.rate, found.last(), none)
}

// If one home leads at both ends of an interval, there's no change inside it.
proof fn closes_interval(layers: Layers, rivals: [u32], found: [Change], from: Change, to: Change) {
  require is_interval(layers, rivals, from, to), has_listed(layers, found, from)
  require from.above.area == to.below.area
  claim has_listed(layers, if to.below.area < to.above.area { found + [to] } else { found }, to)

  leaders_lead(unsold_in(layers), from)
  leaders_lead(unsold_in(layers), to)
  cheaper_is_better(from.rate, from.above, to.below)
  cheaper_is_better(to.rate, from.above, to.below)
  cheaper_is_better(to.rate, to.above, to.below)
  if to.below.area < to.above.area {
    holds_between_bounds(unsold_in(layers), from.above, from.rate, found.last(), to)
    next_follows(unsold_in(layers), found.last(), from.above, from.rate, to)
  }
}

// The rate at which an interval's two ends break even is strictly inside it.
proof fn breaks_even_inside(layers: Layers, from: Change, to: Change, rate: Rate) {
  require are_leaders(unsold_in(layers), from),
    are_leaders(unsold_in(layers), to),
    to.rate.lead_over(from.rate) > 0
  require from.above.area != to.below.area, rate.worth(from.above) == rate.worth(to.below)
  claim rate.lead_over(from.rate) > 0 and to.rate.lead_over(rate) > 0

  prove covers(from, to.below) and covers(to, from.above)

  drift(from.above, to.below, from.rate, to.rate)
  drift(from.above, to.below, from.rate, rate)
  drift(from.above, to.below, rate, to.rate)
}

// A home that matches a leader at some rate still does further from where that one leads.
proof fn matches_spread(
  layers: Layers,
  positions: [u32],
  home: Home,
  top: Rate,
  near: Rate,
  far: Rate,
) {
  require tops(unsold_in(layers), home, top, layers.homes.size),
    has_matches(layers, positions, home, far)
  require (near.lead_over(top) > 0 and far.lead_over(near) > 0)
    or (top.lead_over(near) > 0 and near.lead_over(far) > 0)
  claim has_matches(layers, positions, home, near)

  prove every at in 0..layers.homes.size {
    if layers.is_unsold(at) and near.worth(layers.homes[at]) >= near.worth(home) {
      far.worth(layers.homes[at]) >= far.worth(home)
    }
  } by {
    drift(home, layers.homes[at], near, top)
    drift(home, layers.homes[at], near, far)
  }
}

proof fn splits_interval(
  layers: Layers,
  rivals: [u32],
  matching: [u32],
  from: Change,
  middle: Change,
  to: Change,
) {
  require is_interval(layers, rivals, from, to), from.above.area != to.below.area
  require middle.rate.worth(from.above) == middle.rate.worth(to.below)
  require has_matches(layers, matching, from.above, middle.rate)
  require middle.is_of(unsold_in(layers)), covers(middle, from.above)
  require every at in matching { at < layers.homes.size and covers(middle, layers.homes[at]) }
  claim is_interval(layers, matching, from, middle) and is_interval(layers, matching, middle, to)

  prove every at in 0..layers.homes.size {
    if layers.is_unsold(at) { covers(middle, layers.homes[at]) }
  }

  prove are_leaders(unsold_in(layers), middle)

  breaks_even_inside(layers, from, to, middle.rate)
  prove every rate: Rate {
    if from.above.area != middle.below.area and rate.worth(from.above) == rate.worth(middle.below) {
      has_matches(layers, matching, from.above, rate)
    }
  } by {
    breaks_even_inside(layers, from, middle, rate)
    matches_spread(layers, matching, from.above, from.rate, rate, middle.rate)
  }

  prove every rate: Rate {
    if middle.above.area != to.below.area and rate.worth(middle.above) == rate.worth(to.below) {
      has_matches(layers, matching, middle.above, rate)
    }
  } by {
    // This is the same, from the other end.
    breaks_even_inside(layers, middle, to, rate)
    matches_spread(layers, matching, to.below, to.rate, rate, middle.rate)
  }
}
