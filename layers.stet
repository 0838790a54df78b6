// The homes in the order of their convex layers, and the searches within one layer.

import ./marks { Marks }
import ./scoring { Home, Rate }

// The positions start..end. A *run* is a span of homes that have identical figures.
pub data Span { start: Size, end: Size }

// The part of a span that comes after this position.
pub fn Span.after(self, at: Size) -> Span { Span { start: at + 1, end: @end } }

// `homes` is in the order that `plot.Peeled` describes, and each run is in order of unit number.
// A sold home keeps its place, so the layers stay convex and nested.
pub type Layers { pub readonly homes: List<Home>, ends: List<u32>, sold: Marks }
  claim @homes.size <= @sold.capacity()

// Whether a home is at this position, and hasn't been sold.
pub spec fn Layers.is_unsold(self, at: Int) -> Bool {
  0 <= at < @homes.size and not @sold.is_marked(at)
}

pub spec fn Layers.offers(self, home: Home) -> Bool {
  any at in 0..@homes.size { @is_unsold(at) and @homes[at] == home }
}

pub spec fn Layers.offers_all(self, homes: [Home]) -> Bool {
  every home in homes { @offers(home) }
}

pub fn Layers.new(take homes: List<Home>, take ends: List<u32>) -> Layers {
  claim result.homes == old homes
  claim every at in 0..result.homes.size { result.is_unsold(at) }

  sold = Marks(homes.size)
  Layers { homes, ends, sold }
}

pub fn Layers.is_sold(self, at: Size) -> Bool { @sold.has(at) }

// The home at a position where the front, which isn't proved, says that there's an unsold one.
pub inline fn Layers.unsold_home(self, at: Size) -> Home {
  claim @offers(result)

  if @is_sold(at) { panic("the front has kept a sold home") }
  @homes[at]
}

pub fn Layers.mark_sold(edit self, at: Size) {
  claim @homes == old @homes
  claim every other: Int {
    @is_unsold(other) == (other != at and (old self).is_unsold(other))
  }

  @sold.add(at)
}

pub fn Layers.count(self) -> Size { @ends.size }

pub fn Layers.span(self, depth: Size) -> Span {
  Span { start: if depth == 0 { 0 } else { @ends[depth - 1] }, end: @ends[depth] }
}

// The start of a run that has the layer's highest score, sold or not, found by binary search. Going
// around the layer from there, scores fall and then rise again.
pub fn Layers.peak(self, layer: Span, rate: Rate) -> Size {
  var low = layer.start, high = layer.end - 1
  while low < high {
    middle = (low + high) / 2
    next = @run_end(layer, middle)

    // The test of area rules out the layer's dear side, where scores also rise.
    is_climbing = next < layer.end
      and @homes[next].area > @homes[middle].area
      and rate.score(@homes[next]) > rate.score(@homes[middle])
    if is_climbing { low = next } else { high = middle }
  }

  low
}

// The first unsold home in a span.
pub fn Layers.first_unsold(self, span: Span) -> Size? { @sold.first_unmarked(span.start, span.end) }

// The part of a layer that a search hasn't visited. It goes counterclockwise from `front` to
// `back`, which are both in it and unsold. It's what remains around the far side from the peak, so
// its best home is at one of those ends.
pub data Arc { layer: Span, front: Size, back: Size, best_end: Size, score: i128 }

// The arc that has all of a layer's unsold homes, if there are any.
pub fn Layers.unsold_arc(self, layer: Span, peak: Size, rate: Rate) -> Arc? {
  @arc(layer, try @unsold_from(layer, peak), try @unsold_before(layer, peak), rate)
}

// What's left of an arc without the run at its best end, if anything is.
pub fn Layers.arc_without(self, arc: Arc, run: Span, rate: Rate) -> Arc? {
  if @homes[arc.front].has_figures_of(@homes[arc.back]) { return none }

  if arc.best_end == arc.front {
    front = @unsold_from(arc.layer, run.end) else panic("the arc's back is unsold")
    @arc(arc.layer, front, arc.back, rate)
  } else {
    back = @unsold_before(arc.layer, run.start) else panic("the arc's front is unsold")
    @arc(arc.layer, arc.front, back, rate)
  }
}

fn Layers.arc(self, layer: Span, front: Size, back: Size, rate: Rate) -> Arc {
  front_score = rate.score(@homes[front])
  back_score = rate.score(@homes[back])
  best_end = if front_score >= back_score { front } else { back }
  Arc { layer, front, back, best_end, score: max(front_score, back_score) }
}

// The first unsold home going counterclockwise around a layer, from this position on.
fn Layers.unsold_from(self, layer: Span, at: Size) -> Size? {
  @sold.first_unmarked(at, layer.end) else @sold.first_unmarked(layer.start, at)
}

// The first unsold home going clockwise around a layer, starting just before this position.
fn Layers.unsold_before(self, layer: Span, at: Size) -> Size? {
  @sold.last_unmarked(layer.start, at) else @sold.last_unmarked(at, layer.end)
}

// The run that has the home at this position.
pub inline fn Layers.run_around(self, layer: Span, at: Size) -> Span {
  before = gallop(at - layer.start, distance => @homes[at - distance].has_figures_of(@homes[at]))
  Span { start: at - before, end: @run_end(layer, at) }
}

// The rest of a run, from this position on.
pub inline fn Layers.run_from(self, at: Size) -> Span {
  Span { start: at, end: @run_end(Span { start: 0, end: @homes.size }, at) }
}

// The first unsold home in a run, from this position on.
pub inline fn Layers.unsold_twin(self, at: Size) -> Size? {
  if @is_sold(at) { @first_unsold(@run_from(at)) } else { at }
}

inline fn Layers.run_end(self, layer: Span, at: Size) -> Size {
  at + 1 + gallop(layer.end - at - 1, distance => @homes[at + distance].has_figures_of(@homes[at]))
}

// The greatest distance up to `limit` that's in reach, given that 0 is and that the distances in
// reach have no gaps. It takes O(log result) steps, and just one for a home that has no twin.
inline fn gallop(limit: Size, is_in_reach: fn(Size) -> Bool) -> Size {
  var reached = 0, step = 1
  while reached + step <= limit and is_in_reach(reached + step) {
    reached += step
    step *= 2
  }

  while step > 1 {
    step /= 2
    if reached + step <= limit and is_in_reach(reached + step) { reached += step }
  }

  reached
}
