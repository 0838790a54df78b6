// The lower or upper half of a convex hull, kept up to date as points are removed.
//
// The sorted points are split in two, again and again. The hull of each range is the start of its
// left part's hull and the end of its right part's, joined by a bridge. All of these hulls share
// one doubly linked list, and a bridge remembers the two links that it replaced, so that lifting it
// gives back the hulls of the parts. Removing all n points takes O(n log n) time, in any order.

import ./scoring { Amount }

// A range this small isn't split. Scanning it costs less than the cache misses of four more levels.
const leaf_size = 16

pub data Point { area: Amount, price: Amount }

// The sign mirrors the prices, so that the same code follows either half.
pub table Half | sign: Int {
  lower        | 1
  upper        | -1
}

// A point at the end of a hull links to itself.
type Links { previous: u32, next: u32 }

type Bridge { left: u32, right: u32, next_of_left: u32, previous_of_right: u32 }

pub type HalfHull {
  points: [Point],
  half: Half,
  links: List<Links>,
  is_removed: List<Bool>,
  // The whole range is node 1, and the parts of node n are 2n and 2n + 1. A node has no bridge once
  // either of its parts is empty.
  bridges: List<Bridge?>,
  // The first point that's left, or the number of points if there's none.
  first: Size,
}

// The points have to be distinct, and sorted by area and then by price.
pub fn HalfHull.new(points: [Point], half: Half) -> HalfHull {
  var hull = HalfHull {
    points,
    half,
    links: List.filled_by(points.size, at => Links { previous: u32(at), next: u32(at) }),
    is_removed: List.filled(points.size, false),
    bridges: List.filled_by(2 * points.size / leaf_size + 1, _ => none),
    first: 0,
  }

  hull.build(1, 0, points.size)
  hull
}

// The positions of the points on this half, in ascending order. It runs from the first point that's
// left to the last, and includes those in the middle of an edge.
pub fn HalfHull.outline(self) -> List<u32> {
  if @first == @points.size { return [] }

  var at = u32(@first), outline: List<u32> = [at]
  while @links[at].next != at {
    at = @links[at].next
    outline.push(at)
  }

  outline
}

// Removes the points at these positions, which have to be in ascending order.
pub fn HalfHull.remove(edit self, positions: [u32]) {
  for at in positions { @is_removed[at] = true }
  @repair(1, 0, @points.size, positions)
  while @first < @points.size and @is_removed[@first] { @first += 1 }
}

fn HalfHull.build(edit self, node: Size, start: Size, end: Size) {
  decreases end - start

  if end - start <= leaf_size { return @relink(start, end) }

  middle = (start + end) / 2
  @build(2 * node, start, middle)
  @build(2 * node + 1, middle, end)
  (left, right) = @find_bridge(u32(start), u32(end - 1))
  @lay_bridge(node, left, right)
}

// Links a leaf's hull from scratch, by Andrew's monotone chain.
fn HalfHull.relink(edit self, start: Size, end: Size) {
  var chain = [u32(0); leaf_size], size = 0
  for at in start..end {
    if @is_removed[at] { continue }
    while size >= 2 and @is_inside(chain[size - 2], chain[size - 1], u32(at)) { size -= 1 }
    chain[size] = u32(at)
    size += 1
  }

  for i in 0..size {
    @links[chain[i]] = Links { previous: chain[max(i - 1, 0)], next: chain[min(i + 1, size - 1)] }
  }
}

// Takes the newly removed points out of the hull of start..end, which has all of them.
fn HalfHull.repair(edit self, node: Size, start: Size, end: Size, removed: [u32]) {
  decreases end - start

  if removed.is_empty() { return }
  if end - start <= leaf_size { return @relink(start, end) }

  middle = (start + end) / 2
  split = removed.partition_point(at => at < middle)
  bridge = @bridges[node].take() else {
    @repair(2 * node, start, middle, removed[..split])
    @repair(2 * node + 1, middle, end, removed[split..])
    return
  }

  @links[bridge.left].next = bridge.next_of_left
  @links[bridge.right].previous = bridge.previous_of_right

  // These follow the old links, so they come before the parts are repaired.
  left_anchor = @left_anchor(bridge.left, middle)
  right_anchor = @right_anchor(bridge.right, middle)
  @repair(2 * node, start, middle, removed[..split])
  @repair(2 * node + 1, middle, end, removed[split..])

  if left_anchor == bridge.left and right_anchor == bridge.right {
    @lay_bridge(node, bridge.left, bridge.right)
  } else if left_anchor is some(from_left) and right_anchor is some(from_right) {
    (left, right) = @find_bridge(from_left, from_right)
    @lay_bridge(node, left, right)
  }
}

// A point of the left part that's sure to be on the new hull: the old hull's nearest survivor, or
// else the part's first point. It's none if the part is now empty.
fn HalfHull.left_anchor(self, bridge_end: u32, middle: Size) -> u32? {
  var at = bridge_end
  while @is_removed[at] and @links[at].previous != at { at = @links[at].previous }
  for candidate in Int(at)..middle {
    if not @is_removed[candidate] { return u32(candidate) }
  }

  none
}

// The mirror image of `left_anchor`.
fn HalfHull.right_anchor(self, bridge_end: u32, middle: Size) -> u32? {
  var at = bridge_end
  while @is_removed[at] and @links[at].next != at { at = @links[at].next }
  for candidate in reverse middle..Int(at) + 1 {
    if not @is_removed[candidate] { return u32(candidate) }
  }

  none
}

// Walks inward from two points of the joined hull to the ends of its bridge.
//
// One end can overshoot while the other is still far off, and then has to step back. But while
// neither has to, a step of both takes at least one closer to its goal, past a point that stays on
// this hull until it's removed. That pays for all the steps, so keep the two ends moving together.
fn HalfHull.find_bridge(self, from_left: u32, from_right: u32) -> (u32, u32) {
  var left = from_left, right = from_right
  loop {
    before = @links[left].previous
    after = @links[right].next
    if left != from_left and @is_inside(before, left, right) {
      left = before
    } else if right != from_right and @is_inside(left, right, after) {
      right = after
    } else {
      inner_left = @links[left].next
      inner_right = @links[right].previous
      moves_left = inner_left != left and not @is_inside(left, inner_left, right)
      moves_right = inner_right != right and not @is_inside(left, inner_right, right)
      if not moves_left and not moves_right { return (left, right) }
      if moves_left { left = inner_left }
      if moves_right { right = inner_right }
    }
  }
}

inline fn HalfHull.lay_bridge(edit self, node: Size, left: u32, right: u32) {
  next_of_left = replace(edit @links[left].next, right)
  previous_of_right = replace(edit @links[right].previous, left)
  @bridges[node] = Bridge { left, right, next_of_left, previous_of_right }
}

// Whether the point `between` is strictly on the inner side of the line through the other two.
inline fn HalfHull.is_inside(self, left: u32, between: u32, right: u32) -> Bool {
  @half.is_inside(@points[left], @points[between], @points[right])
}

inline fn Half.is_inside(self, a: Point, b: Point, c: Point) -> Bool {
  claim never panics

  sign = @sign
  i128((b.price - a.price) * sign) * (c.area - a.area)
    > i128((c.price - a.price) * sign) * (b.area - a.area)
}
