// Why the favorites of a selection can be found from the first home of each size.

part of favorites

spec fn are_rivals(selection: Selection, rivals: [u32]) -> Bool {
  has_distinct_units(selection.layers.homes) and selection.is_led_by(rivals)
}

// Whether each home of the tie is `first`, or is at one of these positions.
spec fn is_drawn_from(tie: Change, layers: Layers, positions: [u32], first: Home) -> Bool {
  is_among(tie.below, layers, positions, first)
    and is_among(tie.at, layers, positions, first)
    and is_among(tie.above, layers, positions, first)
}

spec fn is_among(home: Home, layers: Layers, positions: [u32], first: Home) -> Bool {
  home == first or any at in positions { at < layers.homes.size and layers.homes[at] == home }
}

// The leaders of the rivals are the leaders of the whole selection.
proof fn rivals_decide(selection: Selection, rivals: [u32], tie: Change) {
  spec homes = selection.layers.homes

  require are_rivals(selection, rivals), tie.is_of(selection)
  require every at in rivals { at < homes.size and covers(tie, homes[at]) }

  claim are_leaders(selection, tie)

  prove every rival in rivals {
    every home: Home {
      if stands_for(homes[rival], home) { covers(tie, home) }
    }
  }
}

spec fn is_sooner(home: Home, a: Home, b: Home) -> Bool {
  opaque

  (a.price - home.price) * (b.area - home.area).abs()
    < (b.price - home.price) * (a.area - home.area).abs()
}

// If `other` gains on `home`, then it doesn't draw level before `nearest` does.
spec fn is_no_sooner(direction: Direction, home: Home, other: Home, nearest: Home?) -> Bool {
  if gains(direction, other, home) { nearest is some(rival) and not is_sooner(home, other, rival) }
}

proof fn sooner_still(direction: Direction, home: Home, next: Home, nearest: Home?) {
  require gains(direction, next, home)
  require if nearest is some(rival) {
    gains(direction, rival, home) and is_sooner(home, next, rival)
  }

  claim not is_sooner(home, next, next)
  claim every other: Home {
    if is_no_sooner(direction, home, other, nearest) { is_no_sooner(direction, home, other, next) }
  }
}

// Where the nearest rival draws level, no other has passed the home.
proof fn none_has_passed(
  home: Home,
  other: Home,
  from: Rate,
  direction: Direction,
  rival: Home,
  rate: Rate,
) {
  require gains(direction, rival, home), rate.worth(rival) == rate.worth(home)
  require from.worth(rival) <= from.worth(home), from.worth(other) <= from.worth(home)
  require is_no_sooner(direction, home, other, rival)
  claim rate.worth(other) <= rate.worth(home)

  if gains(direction, other, home) {
    prove (rate.worth(other) - rate.worth(home)) * (rival.area - home.area).abs()
      == rate.area * (
        (rival.price - home.price) * (other.area - home.area).abs()
          - (other.price - home.price) * (rival.area - home.area).abs()
      )
  } else {
    drift(home, rival, from, rate)
    drift(home, other, from, rate)
  }
}

proof fn nearest_is_bound(
  selection: Selection,
  rivals: [u32],
  home: Home,
  from: Rate,
  direction: Direction,
  rival: Home,
  tie: Change,
) {
  spec homes = selection.layers.homes

  require are_rivals(selection, rivals), leads(selection, home, from), selection.offers(rival)
  require gains(direction, rival, home), tie.rate.worth(rival) == tie.rate.worth(home)
  require tie.is_of(selection),
    is_drawn_from(tie, selection.layers, rivals, home),
    covers(tie, home)
  require every at in rivals {
    selection.has(at) and covers(tie, homes[at]) and is_no_sooner(direction, home, homes[at], rival)
  }

  claim is_bound(selection, home, tie, direction)

  rivals_decide(selection, rivals, tie)
  none_has_passed(home, tie.at, from, direction, rival, tie.rate)
}

spec fn stand_for_all(firsts: [Home], selection: Selection) -> Bool {
  every at in 0..selection.layers.homes.size {
    if selection.has(at) {
      any first in firsts { stands_for(first, selection.layers.homes[at]) }
    }
  }
}

spec fn is_along(change: Change, homes: [Home], edge: Edge) -> Bool {
  homes.get(edge.below) == change.below
    and homes.get(edge.at) == change.at
    and homes.get(edge.above) == change.above
    and change.rate.worth(change.below) == change.rate.worth(change.above)
}

// At an edge's rate, the homes above its line score less than those on it.
proof fn height_is_shortfall(change: Change, other: Home) {
  spec height = turn(change.below, change.above, other)
  spec shortfall = change.rate.worth(change.below) - change.rate.worth(other)

  require change.below.area < change.above.area
  require change.rate.worth(change.below) == change.rate.worth(change.above)

  claim (height > 0) == (shortfall > 0) and (height == 0) == (shortfall == 0)

  turn_by_worth(change.rate, change.below, change.above, other)
}

proof fn edge_is_change(selection: Selection, homes: [Home], edge: Edge, change: Change) {
  spec all = selection.layers.homes

  require has_distinct_units(all), selection.offers_all(homes), stand_for_all(homes, selection)
  require outline.grows(homes),
    outline.is_edge(homes, edge, homes.size),
    is_along(change, homes, edge)

  claim are_leaders(selection, change) and is_change(selection, change)

  prove every i in 0..homes.size {
    every home: Home {
      if stands_for(homes[i], home) { covers(change, home) }
    }
  } by {
    height_is_shortfall(change, homes[i])
  }

  prove every at in 0..all.size {
    if selection.has(at) { covers(change, all[at]) }
  }
}

proof fn edges_are_changes(selection: Selection, homes: [Home], edges: [Edge], found: [Change]) {
  require has_distinct_units(selection.layers.homes), selection.offers_all(homes)
  require stand_for_all(homes, selection), outline.grows(homes), outline.is_outline(homes, edges)
  require found.size == edges.size, every i in 0..edges.size { is_along(found[i], homes, edges[i]) }
  claim are_all_changes(selection, found)

  prove every i in 0..found.size {
    are_leaders(selection, found[i]) and is_change(selection, found[i])
  } by {
    edge_is_change(selection, homes, edges[i], found[i])
  }

  prove every i in 0..found.size { follows(selection, found.get(i - 1), found[i]) } by {
    (previous, change) = (found.get(i - 1), found[i])
    leaders_lead(selection, change)
    holds_between_bounds(selection, change.below, change.rate, previous, change)
    next_follows(selection, previous, change.below, change.rate, change)
  }

  if found.last() is some(last) {
    holds_between_bounds(selection, last.above, last.rate, last, none)
  }
}
