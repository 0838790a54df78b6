// Why the favorites of a selection can be found from the first home of each size.

part of favorites

spec fn are_rivals(selection: Selection, rivals: [u32]) -> Bool {
  has_distinct_units(selection.layers.homes) and selection.is_led_by(rivals)
}

// Whether each home of the tie is `first`, or is at one of these positions.
spec fn is_drawn_from(tie: Change, layers: Layers, positions: [u32], first: Home) -> Bool {
  is_among(tie.below, layers, positions, first)
    and is_among(tie.at, layers, positions, first)
    and is_among(tie.above, layers, positions, first)
}

spec fn is_among(home: Home, layers: Layers, positions: [u32], first: Home) -> Bool {
  home == first or any at in positions { at < layers.homes.size and layers.homes[at] == home }
}

// A tie that covers a home covers all those behind it.
proof fn covers_all_behind(tie: Change, first: Home) {
  claim every home: Home {
    if covers(tie, first) and stands_for(first, home) { covers(tie, home) }
  } by {
    cheaper_is_better(tie.rate, first, home)
  }
}

// The leaders of the rivals are the leaders of the whole selection.
proof fn rivals_decide(selection: Selection, rivals: [u32], tie: Change) {
  spec homes = selection.layers.homes

  require are_rivals(selection, rivals), tie.is_of(selection)
  require every at in rivals { at < homes.size and covers(tie, homes[at]) }

  claim are_leaders(selection, tie)

  prove every rival in rivals {
    every home: Home {
      if stands_for(homes[rival], home) { covers(tie, home) }
    }
  } by {
    covers_all_behind(tie, homes[rival])
  }

  prove every at in 0..homes.size {
    if selection.has(at) { covers(tie, homes[at]) }
  }
}

spec fn is_sooner(home: Home, a: Home, b: Home) -> Bool {
  opaque

  (a.price - home.price) * (b.area - home.area).abs()
    < (b.price - home.price) * (a.area - home.area).abs()
}

// If `other` gains on `home`, then it doesn't draw level before `nearest` does.
spec fn is_no_sooner(direction: Direction, home: Home, other: Home, nearest: Home?) -> Bool {
  if gains(direction, other, home) { nearest is some(rival) and not is_sooner(home, other, rival) }
}

proof fn sooner_still(direction: Direction, home: Home, next: Home, nearest: Home?) {
  require gains(direction, next, home)
  require if nearest is some(rival) {
    gains(direction, rival, home) and is_sooner(home, next, rival)
  }

  claim not is_sooner(home, next, next)
  claim every other: Home {
    if is_no_sooner(direction, home, other, nearest) { is_no_sooner(direction, home, other, next) }
  }
}

// Where the nearest rival draws level, no other has passed the home.
proof fn none_has_passed(
  home: Home,
  other: Home,
  from: Rate,
  direction: Direction,
  rival: Home,
  rate: Rate,
) {
  require gains(direction, rival, home), rate.worth(rival) == rate.worth(home)
  require from.worth(rival) <= from.worth(home), from.worth(other) <= from.worth(home)
  require is_no_sooner(direction, home, other, rival)
  claim rate.worth(other) <= rate.worth(home)

  if gains(direction, other, home) {
    prove (rate.worth(other) - rate.worth(home)) * (rival.area - home.area).abs()
      == rate.area * (
        (rival.price - home.price) * (other.area - home.area).abs()
          - (other.price - home.price) * (rival.area - home.area).abs()
      )
  } else {
    drift(home, rival, from, rate)
    drift(home, other, from, rate)
  }
}

proof fn nearest_is_bound(
  selection: Selection,
  rivals: [u32],
  home: Home,
  from: Rate,
  direction: Direction,
  rival: Home,
  tie: Change,
) {
  spec homes = selection.layers.homes

  require are_rivals(selection, rivals), leads(selection, home, from), selection.offers(rival)
  require gains(direction, rival, home), tie.rate.worth(rival) == tie.rate.worth(home)
  require tie.is_of(selection),
    is_drawn_from(tie, selection.layers, rivals, home),
    covers(tie, home)
  require every at in rivals {
    selection.has(at) and covers(tie, homes[at]) and is_no_sooner(direction, home, homes[at], rival)
  }

  claim is_bound(selection, home, tie, direction)

  rivals_decide(selection, rivals, tie)
  none_has_passed(home, tie.at, from, direction, rival, tie.rate)
}
