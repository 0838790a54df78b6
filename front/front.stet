// Shortcuts to the best of the homes that are still for sale, with limits or without. The index
// gives the same answers without them, and uses nothing in this folder but `Front`.
//
// Buyers take the best homes first, so sales eat through hundreds of the index's own layers, and a
// search would have to look into each. The front's layers are what peeling the unsold homes again
// would give, but only to a small depth, and only along the cheap side, where the best homes are.
// When a point sells out, its gap is filled from the next layer, that one's from the next, and the
// last one's from the stock.
//
// Those layers are no help to a buyer who has limits, whose searches use the catalog instead.

import ../columns { Link }
import ../favorites { Change, Favorite }
import ../layers { Layers }
import ../scoring { Home, Rate }
import ../selection { Selection }
import ./catalog { Catalog }
import ./edges { Edges }
import ./hints { Hints }
import ./rows { Depth, Place, Rows, Spot, depth_count }
import ./stock { Stock, dot_of }
import ./walk
import ./windows

// With more columns than this, they'd take much room, and a sale could take long to scan them.
const max_columns = 1 << 15

// Each part is in the file of the same name.
pub type Front {
  // The layers' points, which windows.stet and walk.stet make lists from.
  rows: Rows,
  // The outer layer's edges, which are the changes of favorite.
  edges: Edges,
  // The unsold homes behind the last layer.
  stock: Stock,
  // All the homes by size and then by price, for searches within limits and for the stock.
  catalog: Catalog,
  // Where some of the homes are, by unit number.
  hints: Hints,
  // How many bytes the rows may take.
  room: Size,
}

// Whether the catalog is in order, which the proofs about searches within limits need.
pub spec fn Front.is_cataloged(self, layers: Layers) -> Bool { @catalog.is_of(layers) }

// Whether `best` might give a list of this length.
pub spec fn Front.may_list(self, count: Size) -> Bool { count <= walk.max_count }

// The front of an index that's just been built. It's none if the homes come in too many sizes, a
// figure is too large, a layer is too long, or its rows would take more than `room` bytes.
pub fn Front.of(layers: Layers, take runs: List<u32>, column_ends: [u32], room: Size) -> Front? {
  if column_ends.size > max_columns { return none }

  rows = try Rows.within(room)
  catalog = Catalog(runs, column_ends)
  stock = try Stock.of(layers, catalog)
  var front = Front { rows, edges: Edges(), stock, catalog, hints: Hints(layers.homes.size), room }
  for depth in 0..depth_count {
    start = front.rows.start(depth)
    if not front.refill(layers, Gap { depth, start, end: start }) { return none }
  }

  front
}

// The best homes, or none if the front can't be sure of so many. The windows are far quicker than
// the walk, but only take short lists with no close calls.
pub inline fn Front.best(self, layers: Layers, rate: Rate, count: Size) -> List<Home>? {
  claim if result is some(homes) { layers.offers_all(homes) and @may_list(count) }

  windows.best(@rows, @stock.bounds, layers, rate, count) else walk.best(@rows, layers, rate, count)
}

pub inline fn Front.favorite(self, layers: Layers, rate: Rate) -> Favorite? {
  @edges.favorite(@rows, layers, rate)
}

pub inline fn Front.changes(self, layers: Layers) -> List<Change> { @edges.changes(layers) }

pub inline fn Front.best_within(self, selection: Selection, rate: Rate, count: Size) -> List<Home> {
  @catalog.best(selection, rate, count)
}

// The positions of homes that fit, including all that could be the favorite at any rate.
pub inline fn Front.rivals(self, selection: Selection) -> List<u32> { @catalog.rivals(selection) }

// The position of the home with this unit number, if the front happens to remember it.
pub inline fn Front.position_of(self, layers: Layers, unit: Int) -> Size? {
  @hints.find(layers.homes, unit)
}

// Places in a layer whose points have gone.
type Gap { depth: Depth, start: Place, end: Place }

// Call this once the home at a position has been marked as sold. It returns false if a layer has
// grown too long, and then the front mustn't be used again.
pub simd fn Front.note_sale(edit self, layers: Layers, position: Size) -> Bool {
  claim if (old self).is_cataloged(layers) { @is_cataloged(layers) }

  home = layers.homes[position]
  for depth in 0..depth_count {
    at = @rows.find(depth, dot_of(home)) else continue
    spot = @rows.spots[at]
    if spot.count == 1 {
      @catalog.trim(layers, spot.column)
      return @close(layers, Gap { depth, start: at, end: at + 1 })
    }

    rest = spot.without(layers, u32(position))
    @rows.spots[at] = rest
    @hints.add(layers.homes, rest.second)
    if depth == 0 and spot.first == position { @edges.mend(@rows, layers.homes, at, at + 1) }
    return true
  }

  @note_sale_in_stock(layers, home)
  true
}

fn Front.note_sale_in_stock(edit self, layers: Layers, home: Home) {
  column = @stock.column_of(home)
  is_all_in_stock = @stock.has_all_of(@catalog, column)
  @stock.find_head(layers, @catalog, column)
  if is_all_in_stock { @catalog.trim(layers, column) }
}

// Fills a gap from the layer behind it, and so on inward until no gap is left.
inline fn Front.close(edit self, layers: Layers, first: Gap) -> Bool {
  var gap = first
  while gap.depth < depth_count - 1 {
    next = @uncovered(gap)
    count = next.end - next.start
    if not @rows.has_room(gap.depth, count - (gap.end - gap.start)) {
      gap = @widen(gap) else return false
      continue
    }

    @rows.shift(gap.depth, gap.end, gap.start + count)
    for offset in 0..count {
      @rows.put(
        gap.start + offset,
        @rows.dot(next.start + offset),
        @rows.spots[next.start + offset],
      )
    }

    @join(layers, gap, count)
    if count == 0 { return true }
    gap = next
  }

  @refill(layers, gap)
}

// The points of the next layer that a gap uncovers, and that so have to move out into it.
inline fn Front.uncovered(self, gap: Gap) -> Gap {
  require gap.depth < depth_count - 1

  depth = gap.depth + 1
  (left, right) = (@rows.dot(gap.start - 1), @rows.dot(gap.end))
  (is_first, is_last) = (@rows.is_stop(gap.start - 1), @rows.is_stop(gap.end))
  if is_first and is_last {
    return Gap { depth, start: @rows.start(depth), end: @rows.end(depth) }
  }

  // If any point is uncovered then this one is, and the others are on either side of it.
  var start = @rows.start(depth), is_uncovered = false
  if is_first {
    is_uncovered = @rows.areas[start] < right.area
  } else if is_last {
    start = @rows.end(depth) - 1
    is_uncovered = @rows.areas[start] > left.area and not @rows.is_stop(start)
  } else {
    start = @rows.peak(depth, right.price - left.price, right.area - left.area)
    is_uncovered = @rows.dot(start).reaches(left, right)
  }

  if not is_uncovered { return Gap { depth, start, end: start } }

  var end = start + 1
  while @rows.dot(start - 1).reaches(left, @rows.dot(start)) { start -= 1 }
  while @rows.dot(end).reaches(@rows.dot(end - 1), right) { end += 1 }
  Gap { depth, start, end }
}

// Fills a gap from the stock, which has to be all that's behind it.
simd fn Front.refill(edit self, layers: Layers, first: Gap) -> Bool {
  var gap = first
  traced = @stock.trace(link_at(@rows, gap.start - 1), link_at(@rows, gap.end))
  count = traced.end - traced.start
  while not @rows.has_room(gap.depth, count - (gap.end - gap.start)) {
    gap = @widen(gap) else return false
  }

  @rows.shift(gap.depth, gap.end, gap.start + count)
  for offset in 0..count {
    (link, position) = @stock.take_traced(layers, @catalog, traced.start + offset)
    spot = Spot(layers, position, link.column)
    @rows.put(gap.start + offset, link.dot, spot)
    @hints.add(layers.homes, spot.first)
    @hints.add(layers.homes, spot.second)
  }

  @join(layers, gap, count)
  true
}

inline fn link_at(rows: Rows, at: Place) -> Link? {
  if rows.is_stop(at) { none } else { Link { dot: rows.dot(at), column: rows.spots[at].column } }
}

// Finishes filling a gap with `count` points.
inline fn Front.join(edit self, layers: Layers, gap: Gap, count: Int) {
  @rows.join(gap.start, gap.start + count)
  if gap.depth == 0 { @edges.mend(@rows, layers.homes, gap.start, gap.end) }
}

// Widens the rows if it can, and says where this gap is now.
fn Front.widen(edit self, gap: Gap) -> Gap? {
  before = @rows.start(gap.depth)
  @rows = try @rows.widened(@room)
  moved = @rows.start(gap.depth) - before
  Gap { ..gap, start: gap.start + moved, end: gap.end + moved }
}
