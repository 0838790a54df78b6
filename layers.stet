// The homes in the order of their convex layers, and the searches within one layer.

part proofs/layers

import ./convexity { are_twins, climbs, is_convex, is_summit, surrounds }
import ./directory { has_distinct_units }
import ./marks { Marks }
import ./scoring { Home, Rate }

// The positions start..end. A *run* is a span of homes that have identical figures.
pub data Span { start: Size, end: Size }

pub spec fn Span.has(self, at: Int) -> Bool { @start <= at < @end }

// The part of a span that comes after this position.
pub fn Span.after(self, at: Size) -> Span { Span { start: at + 1, end: @end } }

// `homes` is in the order that `plot.Peeled` describes, and each run is in order of unit number.
// A sold home keeps its place, so the layers stay convex and nested.
pub type Layers { pub readonly homes: List<Home>, ends: List<u32>, sold: Marks }
  claim @homes.size <= @sold.capacity()

// Whether a home is at this position, and hasn't been sold.
pub spec fn Layers.is_unsold(self, at: Int) -> Bool {
  0 <= at < @homes.size and not @sold.is_marked(at)
}

pub spec fn Layers.offers(self, home: Home) -> Bool {
  any at in 0..@homes.size { @is_unsold(at) and @homes[at] == home }
}

pub spec fn Layers.offers_all(self, homes: [Home]) -> Bool {
  every home in homes { @offers(home) }
}

// Whether the homes are in convex layers, each strictly inside those before it. The searches are
// proved to be right if they are, but that peeling leaves them so is only tested.
pub spec fn Layers.is_peeled(self) -> Bool {
  opaque

  @start_of(@ends.size) == @homes.size
    and has_distinct_units(@homes)
    and every depth in 0..@ends.size { @is_layer(@start_of(depth), @start_of(depth + 1)) }
}

pub spec fn Layers.start_of(self, depth: Int) -> Int {
  if 0 < depth <= @ends.size { @ends[depth - 1] } else { 0 }
}

pub spec fn Layers.is_layer(self, start: Int, end: Int) -> Bool {
  opaque

  0 <= start < end <= @homes.size
    and is_convex(@homes, start, end)
    and (every inner in end..@homes.size { surrounds(@homes, start, end, @homes[inner]) })
    and every at in start..end {
      every twin in 0..@homes.size {
        if are_twins(@homes[at], @homes[twin]) {
          start <= twin < end and (twin <= at or @homes[at].unit < @homes[twin].unit)
        }
      }
    }
}

// Whether twins have nothing between them but more twins, and are in order of unit number.
pub spec fn Layers.is_in_runs(self) -> Bool {
  every k in 0..@homes.size {
    every i in 0..k {
      if are_twins(@homes[i], @homes[k]) {
        @homes[i].unit < @homes[k].unit and every j in i..k { are_twins(@homes[j], @homes[k]) }
      }
    }
  }
}

// Whether a run starts at `peak` that nothing in its layer beats, and that beats all further in.
pub spec fn Layers.is_peak(self, layer: Span, rate: Rate, peak: Int) -> Bool {
  layer.start <= peak < layer.end <= @homes.size
    and @is_layer(layer.start, layer.end)
    and (peak == layer.start or not are_twins(@homes[peak - 1], @homes[peak]))
    and (every at in layer.start..layer.end { rate.worth(@homes[at]) <= rate.worth(@homes[peak]) })
    and (every at in layer.end..@homes.size { rate.worth(@homes[at]) < rate.worth(@homes[peak]) })
}

// Whether `run` has all the twins of the home at `at` and no other home, in order of unit number.
pub spec fn Layers.is_run_of(self, run: Span, at: Int) -> Bool {
  run.start <= at < run.end <= @homes.size
    and (every other in 0..@homes.size { run.has(other) == are_twins(@homes[other], @homes[at]) })
    and every j in run.start..run.end {
      every i in run.start..j { @homes[i].unit < @homes[j].unit }
    }
}

pub fn Layers.new(take homes: List<Home>, take ends: List<u32>) -> Layers {
  claim result.homes == old homes
  claim every at in 0..result.homes.size { result.is_unsold(at) }

  sold = Marks(homes.size)
  Layers { homes, ends, sold }
}

pub fn Layers.is_sold(self, at: Size) -> Bool { @sold.has(at) }

// The home at a position where the front, which isn't proved, says that there's an unsold one.
pub inline fn Layers.unsold_home(self, at: Size) -> Home {
  claim @offers(result)

  if @is_sold(at) { panic("the front has kept a sold home") }
  @homes[at]
}

// The positions of the unsold homes that pass a test, in order. It's inline so that a test that
// ignores the home doesn't read it.
pub inline fn Layers.unsold_where(self, is_wanted: pure fn(Home) -> Bool) -> List<u32> {
  claim every at in 0..@homes.size {
    if @is_unsold(at) and is_wanted(@homes[at]) {
      any each in result { each == at }
    }
  }

  var found = List<u32>()
  for at, home in @homes {
    if is_wanted(home) and not @is_sold(at) { found.push(u32(at)) }
  }

  found
}

pub fn Layers.mark_sold(edit self, at: Size) {
  claim @homes == old @homes and @is_peeled() == (old self).is_peeled()
  claim every other: Int {
    @is_unsold(other) == (other != at and (old self).is_unsold(other))
  }

  @sold.add(at)
}

pub fn Layers.count(self) -> Size { @ends.size }

pub fn Layers.span(self, depth: Size) -> Span {
  claim result.start == @start_of(depth) and result.end == @start_of(depth + 1)
  claim if @is_peeled() { @is_layer(result.start, result.end) }

  Span { start: if depth == 0 { 0 } else { @ends[depth - 1] }, end: @ends[depth] }
}

// The start of a run that has the layer's highest score, sold or not, found by binary search. Going
// around the layer from there, scores fall and then rise again.
pub fn Layers.peak(self, layer: Span, rate: Rate) -> Size {
  spec is_layer = @is_layer(layer.start, layer.end)
  claim if is_layer { @is_peak(layer, rate, result) }

  var low = layer.start, high = layer.end - 1
  spec var after_high = layer.end
  while low < high {
    invariant if is_layer { @brackets_summit(layer, rate, low, high, after_high) }

    middle = (low + high) / 2
    next = @run_end(layer, middle)

    // The test of area rules out the layer's dear side, where scores also rise.
    is_climbing = next < layer.end
      and @homes[next].area > @homes[middle].area
      and rate.score(@homes[next]) > rate.score(@homes[middle])
    if is_climbing { low = next } else { high = middle }
    spec after_high = if is_climbing { after_high } else { next }
  }

  proof summit_is_peak(self, layer, rate, low, after_high)
  low
}

// The first unsold home in a span.
pub fn Layers.first_unsold(self, span: Span) -> Size? {
  claim if result is some(at) { span.has(at) and (at >= @homes.size or @is_unsold(at)) }
  claim every skipped in span.start..(result else span.end) { not @is_unsold(skipped) }

  @sold.first_unmarked(span.start, span.end)
}

// The part of a layer that a search hasn't visited. It goes counterclockwise from `front` to
// `back`, which are both in it and unsold. It's what remains around the far side from the peak, so
// its best home is at one of those ends.
pub data Arc {
  layer: Span,
  peak: ProofOnly<Size>,
  front: Size,
  back: Size,
  best_end: Size,
  score: i128,
}

// How far around the layer a position is, going counterclockwise from `from`.
spec fn Span.distance(self, from: Int, at: Int) -> Int {
  if at >= from { at - from } else { at - from + @end - @start }
}

pub spec fn Arc.has(self, at: Int) -> Bool {
  @layer.has(at)
    and @layer.distance(@peak, @front)
      <= @layer.distance(@peak, at)
      <= @layer.distance(@peak, @back)
}

// Whether an arc is as its type describes, and has all or none of each run's unsold homes.
pub spec fn Layers.is_arc(self, arc: Arc, rate: Rate) -> Bool {
  opaque

  @is_peak(arc.layer, rate, arc.peak)
    and arc.has(arc.front)
    and arc.has(arc.back)
    and @is_unsold(arc.front)
    and @is_unsold(arc.back)
    and (arc.best_end == arc.front or arc.best_end == arc.back)
    and arc.score == rate.worth(@homes[arc.best_end])
    and arc.score == max(rate.worth(@homes[arc.front]), rate.worth(@homes[arc.back]))
    and every at in arc.layer.start..arc.layer.end {
      if are_twins(@homes[at], @homes[arc.front]) or are_twins(@homes[at], @homes[arc.back]) {
        arc.has(at) or not @is_unsold(at)
      }
    }
}

// The arc that has all of a layer's unsold homes, if there are any.
pub fn Layers.unsold_arc(self, layer: Span, peak: Size, rate: Rate) -> Arc? {
  spec is_peak = @is_peak(layer, rate, peak)
  claim if is_peak and result is some(arc) { @is_arc(arc, rate) and arc.layer == layer }
  claim every at in layer.start..layer.end {
    if is_peak and @is_unsold(at) { result is some(arc) and arc.has(at) }
  }

  (front, back) = (try @unsold_from(layer, peak), try @unsold_before(layer, peak))
  @arc(layer, proof_only(peak), front, back, rate)
}

// What's left of an arc without the run at its best end, if anything is.
pub fn Layers.arc_without(self, arc: Arc, run: Span, rate: Rate) -> Arc? {
  spec is_valid = @is_arc(arc, rate) and @is_run_of(run, arc.best_end)
  claim if is_valid and result is some(rest) { @is_rest_of(rest, arc, run, rate) }
  claim every at in 0..@homes.size {
    if is_valid and result is none and arc.has(at) { run.has(at) }
  }

  if @homes[arc.front].has_figures_of(@homes[arc.back]) { return none }

  if arc.best_end == arc.front {
    front = @unsold_from(arc.layer, run.end) else panic("the arc's back is unsold")
    rest = @arc(arc.layer, arc.peak, front, arc.back, rate)
    prove if is_valid { @is_rest_of(rest, arc, run, rate) } by {
      front_moves(self, arc, run, rate, rest)
    }

    rest
  } else {
    back = @unsold_before(arc.layer, run.start) else panic("the arc's front is unsold")
    rest = @arc(arc.layer, arc.peak, arc.front, back, rate)
    prove if is_valid { @is_rest_of(rest, arc, run, rate) } by {
      back_moves(self, arc, run, rate, rest)
    }

    rest
  }
}

pub spec fn Layers.is_rest_of(self, rest: Arc, arc: Arc, run: Span, rate: Rate) -> Bool {
  @is_arc(rest, rate)
    and rest.layer == arc.layer
    and rest.score <= arc.score
    and every at in 0..@homes.size {
      if @is_unsold(at) { rest.has(at) == (arc.has(at) and not run.has(at)) }
    }
}

fn Layers.arc(
  self,
  layer: Span,
  peak: ProofOnly<Size>,
  front: Size,
  back: Size,
  rate: Rate,
) -> Arc {
  front_score = rate.score(@homes[front])
  back_score = rate.score(@homes[back])
  best_end = if front_score >= back_score { front } else { back }
  Arc { layer, peak, front, back, best_end, score: max(front_score, back_score) }
}

// The first unsold home going counterclockwise around a layer, from this position on.
inline fn Layers.unsold_from(self, layer: Span, at: Size) -> Size? {
  @sold.first_unmarked(at, layer.end) else @sold.first_unmarked(layer.start, at)
}

// The first unsold home going clockwise around a layer, starting just before this position.
inline fn Layers.unsold_before(self, layer: Span, at: Size) -> Size? {
  @sold.last_unmarked(layer.start, at) else @sold.last_unmarked(at, layer.end)
}

// The run that has the home at this position.
pub inline fn Layers.run_around(self, layer: Span, at: Size) -> Span {
  spec is_valid = @is_layer(layer.start, layer.end) and layer.has(at)
  claim if is_valid { @is_run_of(result, at) }

  before = gallop(at - layer.start, distance => @homes[at - distance].has_figures_of(@homes[at]))

  Span { start: at - before, end: @run_end(layer, at) }
}

// The rest of a run, from this position on.
pub inline fn Layers.run_from(self, at: Size) -> Span {
  Span { start: at, end: @run_end(Span { start: 0, end: @homes.size }, at) }
}

// The first unsold home in a run, from this position on.
pub inline fn Layers.unsold_twin(self, at: Size) -> Size? {
  spec is_valid = @is_in_runs() and at < @homes.size
  claim if is_valid and result is some(found) {
    found >= at and @is_unsold(found) and are_twins(@homes[found], @homes[at])
  }

  claim every twin in at..@homes.size {
    if is_valid and @is_unsold(twin) and are_twins(@homes[twin], @homes[at]) {
      result is some(found) and found <= twin
    }
  }

  if @is_sold(at) { @first_unsold(@run_from(at)) } else { at }
}

inline fn Layers.run_end(self, layer: Span, at: Size) -> Size {
  spec is_valid = @is_layer(layer.start, layer.end) and layer.has(at)
  claim if is_valid { @ends_run(layer, at, result) }

  after = gallop(layer.end - at - 1, distance => @homes[at + distance].has_figures_of(@homes[at]))

  at + 1 + after
}

// The greatest distance up to `limit` that's in reach, given that 0 is and that the distances in
// reach have no gaps. It takes O(log result) steps, and just one for a home that has no twin.
inline fn gallop(limit: Size, is_in_reach: fn(Size) -> Bool) -> Size {
  claim result <= limit and (result == 0 or is_in_reach(result))
  claim result == limit or not is_in_reach(result + 1)

  var reached = 0, step = 1
  spec var doublings = 0
  while reached + step <= limit and is_in_reach(reached + step) {
    spec doublings += 1
    reached += step
    step *= 2
  }

  while step > 1 {
    invariant 0 <= doublings < 60 and step == 1 << doublings
    invariant reached + step > limit or not is_in_reach(reached + step)

    spec doublings -= 1
    step /= 2
    if reached + step <= limit and is_in_reach(reached + step) { reached += step }
  }

  reached
}
