// Reads the favorites off the front's outer layer, where each edge is a change of favorite.

import ../favorites { Change, Favorite }
import ../layers { Layers }
import ../scoring { Home, Rate, break_even }
import ../selection { unsold_in }
import ./rows { Place, Rows, margin }

// The edge from each point of the outer layer to the next. Points in a straight line are one edge,
// so they all have the same.
pub type Edges { edges: List<PackedChange> }

// A change, with the positions of its homes in place of the homes.
type PackedChange { rate: Rate, below: u32, at: u32, above: u32 }

inline fn PackedChange.change(self, layers: Layers) -> Change {
  claim result.is_of(unsold_in(layers))

  Change {
    rate: @rate,
    below: layers.unsold_home(@below),
    at: layers.unsold_home(@at),
    above: layers.unsold_home(@above),
  }
}

pub fn Edges.new() -> Edges { Edges { edges: [] } }

// The outer layer starts at this place, however wide the rows are.
const start = margin

pub inline fn Edges.favorite(self, rows: Rows, layers: Layers, rate: Rate) -> Favorite? {
  claim if result is some(found) { found.is_of(unsold_in(layers)) }

  if rows.is_stop(start) { return none }

  at = @winner(rows, rate) - start
  Favorite {
    home: layers.unsold_home(rows.spots[start + at].first),
    lower: if at > 0 { @edges[at - 1].change(layers) } else { none },
    upper: if at < @edges.size { @edges[at].change(layers) } else { none },
  }
}

inline fn Edges.winner(self, rows: Rows, rate: Rate) -> Place {
  var at = rows.peak_at(0, rate)
  if @edges.get(at - start) is some(edge) and edge.rate == rate {
    while rows.spots[at].first != edge.at { at += 1 }
  }

  at
}

pub fn Edges.changes(self, layers: Layers) -> List<Change> {
  claim every change in result { change.is_of(unsold_in(layers)) }

  var distinct = copy @edges
  distinct.dedup_by(edge => edge.rate)
  distinct.map(edge => edge.change(layers))
}

// Call this once the outer layer's places from..old_end have been replaced.
pub fn Edges.mend(edit self, rows: Rows, homes: [Home], from: Place, old_end: Place) {
  // The points first..=last span all the edges that are new, or that have lost a part.
  var first = max(from - 1, start), old_last = min(old_end, start + @edges.size)
  if @straight_rate_at(first) is some(rate) {
    first = start + @edges.partition_point(edge => edge.rate.is_below(rate))
  }

  if @straight_rate_at(old_last) is some(rate) {
    old_last = start + @edges.partition_point(edge => not rate.is_below(edge.rate))
  }

  kept = @edges.size - (old_last - first)
  size = max(rows.end(0) - start - 1, 0)
  last = first + size - kept
  if size > @edges.size { @edges.grow_to(size, unknown) }
  if last != old_last {
    @edges.copy_items(old_last - start, last - start, size - (last - start))
  }

  @edges.truncate(size)

  while first < last {
    (left, next) = (rows.dot(first), rows.dot(first + 1))
    beyond = last - first - 1
    in_line = beyond.partition_point(offset => rows.dot(first + 2 + offset).reaches(left, next))
    corner = first + 1 + in_line
    (below, above) = (rows.spots[first].first, rows.spots[corner].first)
    var at = below, lowest = homes[below].unit
    for spot in rows.spots[first + 1..corner + 1] {
      unit = homes[spot.first].unit
      if unit < lowest { (at, lowest) = (spot.first, unit) }
    }

    edge = PackedChange { rate: break_even(homes[below], homes[above]), below, at, above }
    @edges[first - start..corner - start].fill(edge)
    first = corner
  }
}

const unknown = PackedChange { rate: Rate(0), below: 0, at: 0, above: 0 }

// If the point that was at this place was in the middle of an edge, this is that edge's rate.
inline fn Edges.straight_rate_at(self, at: Place) -> Rate? {
  (before, after) = (try @edges.get(at - start - 1), try @edges.get(at - start))
  if before.rate == after.rate { after.rate } else { none }
}
