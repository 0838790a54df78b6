// What makes a favorite and its changes right. The claims are in these terms, and none is compiled.

part of favorites

// Whether every home that this names fits.
internal spec fn Change.is_of(self, selection: Selection) -> Bool {
  selection.offers(@below) and selection.offers(@at) and selection.offers(@above)
}

internal spec fn Favorite.is_of(self, selection: Selection) -> Bool {
  selection.offers(@home)
    and (if @lower is some(change) { change.is_of(selection) })
    and (if @upper is some(change) { change.is_of(selection) })
}

// Whether this home would top the list at this rate.
pub spec fn is_favorite(selection: Selection, home: Home, rate: Rate) -> Bool {
  selection.offers(home) and every at in 0..selection.layers.homes.size {
    not selection.has(at)
      or selection.layers.homes[at] == home
      or rate.prefers(home, selection.layers.homes[at])
  }
}

// Whether `home` is the favorite at every rate between two changes, and at none beyond either.
pub spec fn holds_between(
  selection: Selection,
  home: Home,
  lower: Change?,
  upper: Change?,
) -> Bool {
  opaque

  every rate: Rate {
    above_lower = if lower is some(change) { rate.lead_over(change.rate) } else { 1 }
    below_upper = if upper is some(change) { -rate.lead_over(change.rate) } else { 1 }
    margin = min(above_lower, below_upper)
    margin == 0 or is_favorite(selection, home, rate) == (margin > 0)
  }
}

// Whether the favorite really changes there, and is `at` at that very rate. Of the homes that tie
// there, the slightest fall in the rate favors the smallest, and the slightest rise the largest.
pub spec fn is_change(selection: Selection, change: Change) -> Bool {
  is_favorite(selection, change.at, change.rate)
    and change.below.area < change.above.area
    and change.rate.worth(change.below) == change.rate.worth(change.at)
    and change.rate.worth(change.above) == change.rate.worth(change.at)
    and every at in 0..selection.layers.homes.size {
      other = selection.layers.homes[at]
      if selection.has(at) and change.rate.worth(other) == change.rate.worth(change.at) {
        spans(change, other)
      }
    }
}

// The three homes of a tie are rightly chosen, as far as this other tied home goes.
pub spec fn spans(tie: Change, other: Home) -> Bool {
  tie.at.unit <= other.unit
    and tie.below.area <= other.area <= tie.above.area
    and (tie.below.area < other.area or tie.below.unit <= other.unit)
    and (other.area < tie.above.area or tie.above.unit <= other.unit)
}

pub spec fn is_right(selection: Selection, found: Favorite, rate: Rate) -> Bool {
  is_favorite(selection, found.home, rate)
    and holds_between(selection, found.home, found.lower, found.upper)
    and (if found.lower is some(change) { is_change(selection, change) })
    and (if found.upper is some(change) { is_change(selection, change) })
}

// Whether these changes are in order, and name the favorite at every rate.
pub spec fn are_all_changes(selection: Selection, list: [Change]) -> Bool {
  (every at in 0..list.size { follows(selection, list.get(at - 1), list[at]) })
    and if list.last() is some(last) {
      holds_between(selection, last.above, last, none)
    } else {
      every rate: Rate {
        every home: Home {
          if is_favorite(selection, home, rate) { holds_between(selection, home, none, none) }
        }
      }
    }
}

// Whether `change` is the next after `previous`, or else the first of all.
pub spec fn follows(selection: Selection, previous: Change?, change: Change) -> Bool {
  is_change(selection, change)
    and holds_between(selection, change.below, previous, change)
    and if previous is some(last) {
      last.above == change.below and change.rate.lead_over(last.rate) > 0
    }
}
