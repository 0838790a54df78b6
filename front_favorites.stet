// Reads the favorites off the front's outer layer, where each edge is a change of favorite.

import ./columns { exact_limit }
import ./favorites { Change, Favorite }
import ./rows { Place, Rows, margin, slope_of }
import ./scoring { Home, Rate, break_even }

// The change between each point of the outer layer and the next. Points in a straight line are one
// edge, so they all have the same change.
pub type Edges { changes: List<Change> }

pub fn Edges.new() -> Edges { Edges { changes: [] } }

// The outer layer starts at this place, however wide the rows are.
const start = margin

pub inline fn Edges.favorite(self, rows: Rows, homes: [Home], rate: Rate) -> Favorite? {
  if rows.is_stop(start) { return none }

  at = @winner(rows, homes, rate) - start
  Favorite {
    home: homes[rows.spots[start + at].first],
    lower: if at > 0 { @changes[at - 1] } else { none },
    upper: if at < @changes.size { @changes[at] } else { none },
  }
}

inline fn Edges.winner(self, rows: Rows, homes: [Home], rate: Rate) -> Place {
  if -exact_limit < rate.price < exact_limit and rate.area < exact_limit {
    slope = slope_of(F64(rate.price), F64(rate.area))
    at = rows.climb(0, slope)
    if not rows.is_level(at, slope) { return at }
  }

  var at = rows.exact_peak(0, rate.price, rate.area)
  if @changes.get(at - start) is some(change) and change.rate == rate {
    while homes[rows.spots[at].first] != change.at { at += 1 }
  }

  at
}

pub fn Edges.changes(self) -> List<Change> {
  var distinct = copy @changes
  distinct.dedup_by(change => change.rate)
  distinct
}

// Call this once the outer layer's places from..old_end have been replaced.
pub fn Edges.mend(edit self, rows: Rows, homes: [Home], from: Place, old_end: Place) {
  // The points first..=last span all the edges that are new, or that have lost a part.
  var first = max(from - 1, start), old_last = min(old_end, start + @changes.size)
  while first > start and @is_straight_at(first) { first -= 1 }
  while @is_straight_at(old_last) { old_last += 1 }

  kept = @changes.size - (old_last - first)
  size = max(rows.end(0) - start - 1, 0)
  last = first + size - kept
  if size > @changes.size { @changes.grow_to(size, unknown) }
  @changes.copy_items(old_last - start, last - start, size - (last - start))
  @changes.truncate(size)

  while first < last {
    below = homes[rows.spots[first].first]
    var corner = first + 1, above = homes[rows.spots[corner].first]
    var at = if above.unit < below.unit { above } else { below }
    while corner < last and rows.dot(corner + 1).reaches(rows.dot(first), rows.dot(corner)) {
      corner += 1
      above = homes[rows.spots[corner].first]
      if above.unit < at.unit { at = above }
    }

    change = Change { rate: break_even(below, above), below, at, above }
    for each in first..corner { @changes[each - start] = change }
    first = corner
  }
}

const nowhere = Home { unit: 0, price: 0, area: 0 }
const unknown = Change { rate: Rate(0), below: nowhere, at: nowhere, above: nowhere }

// Whether the point that was at this place was in the middle of an edge.
inline fn Edges.is_straight_at(self, at: Place) -> Bool {
  start < at < start + @changes.size and @changes[at - start - 1].rate == @changes[at - start].rate
}
