// Visits unsold homes from the highest score down, and opens an inner layer only when it might
// matter.

part proofs/ranking

import ./convexity
import ./layers { Arc, Layers, Span, arc_has_its_run, best_end_is_best }
import ./scoring { Home, Rate }

// The `count` best unsold homes, by score and then by unit number.
pub fn best(layers: Layers, rate: Rate, count: Size) -> List<Home> {
  claim layers.offers_all(result)
  claim if layers.is_peeled() { rate.has_in_order(result) and result.size <= count }
  claim every at in 0..layers.homes.size {
    if layers.is_peeled() and layers.is_unsold(at) {
      rate.accounts_for(result, count, layers.homes[at])
    }
  }

  var descent = Descent(layers, rate), ranked = List<Home>(), tied = Heap<Home>()
  while ranked.size < count and descent.top_score(_ => {}) is some(score) {
    invariant if layers.is_peeled() { descent.is_valid() and descent.has_ranked(ranked, count) }

    spec before = descent
    room = count - ranked.size
    descent.keep_tie(score, room, edit tied)
    spec (earlier, kept) = (ranked, tied.items())
    move_in_order(edit tied, edit ranked)
    prove if layers.is_peeled() { descent.has_ranked(ranked, count) } by {
      tie_extends_list(before, descent, score, count, earlier, kept, ranked)
    }
  }

  ranked
}

// Visits all the homes that have the top score. More may tie than there's room for, so this keeps
// those with the lowest unit numbers.
inline fn Descent.keep_tie(edit self, score: i128, room: Size, edit tied: Heap<Home>) {
  proved require tied.is_empty() and room > 0

  spec is_valid = (old self).is_valid() and (old self).has_top(score)
  claim @is_of((old self).layers, (old self).rate) and @layers.offers_all(tied.items())
  claim if is_valid {
    @is_valid() and @is_below(score) and @has_kept(old self, score, room, tied.items())
  }

  while @next_run(score) is some(run) {
    invariant @is_of((old self).layers, (old self).rate) and @layers.offers_all(tied.items())
    invariant if is_valid {
      @is_valid() and @has_top(score) and @has_kept(old self, score, room, tied.items())
    }

    keep_lowest_units(@layers, run, room, edit tied)
  }
}

inline fn keep_lowest_units(layers: Layers, run: Span, room: Size, edit tied: Heap<Home>) {
  spec before = (old tied).items()
  spec is_valid = is_tie_heap(before, room) and room > 0 and is_new_run(layers, run, before)
  claim if layers.offers_all(before) { layers.offers_all(tied.items()) }
  claim if is_valid { has_taken(layers, run, room, before, tied.items()) }

  var rest = run
  while layers.first_unsold(rest) is some(at) {
    invariant rest.end == run.end and run.start <= rest.start
    invariant if is_valid {
      rest.start <= run.end
        and has_taken(
          layers,
          Span { start: run.start, end: rest.start },
          room,
          before,
          tied.items(),
        )
    }

    rest.start = at + 1
    if not keep_if_low(layers.homes[at], room, edit tied) { break }
  }
}

// It's false if there's no room, and the home has a higher unit number than all those that are
// kept.
inline fn keep_if_low(home: Home, room: Size, edit tied: Heap<Home>) -> Bool {
  spec before = (old tied).items()
  spec is_valid = is_tie_heap(before, room)
    and room > 0
    and every kept in before { kept.unit != home.unit }
  claim every kept in tied.items() { kept == home or before.has(kept) }
  claim if is_valid {
    is_tie_heap(tied.items(), room) and settles(tied.items(), room, home)
  }

  claim every other: Home {
    if is_valid and settles(before, room, other) { settles(tied.items(), room, other) }
  }

  claim if is_valid and not result { is_full_below(tied.items(), room, home) }

  if tied.size < room {
    tied.push(home, has_higher_unit)
  } else if tied.peek() is some(last) and has_higher_unit(last, home) {
    tied.replace_first(home, has_higher_unit)
  } else {
    return false
  }

  true
}

inline fn move_in_order(edit tied: Heap<Home>, edit ranked: List<Home>) {
  spec before = old ranked
  spec kept = (old tied).items()
  spec is_valid = is_tie_heap(kept, kept.size)
  claim tied.is_empty() and ranked.size == before.size + kept.size
  claim is_joined(ranked, before, kept)
  claim if is_valid { rises_from(ranked, before.size) }

  first_tied = ranked.size
  while tied.pop(has_higher_unit) is some(home) {
    invariant is_permutation(ranked[first_tied..] + tied.items(), kept)
    invariant if is_valid { is_tie_heap(tied.items(), kept.size) }
    invariant every j in first_tied..ranked.size {
      if is_valid {
        (every i in first_tied..j { ranked[i].unit > ranked[j].unit })
          and every left in tied.items() { left.unit < ranked[j].unit }
      }
    }

    ranked.push(home)
  }

  ranked[first_tied..].reverse()
}

fn has_higher_unit(a: Home, b: Home) -> Bool { a.unit > b.unit }

// A search in progress at one rate.
pub type Descent {
  layers: read Layers,
  rate: Rate,
  // What's left of each layer that has been opened.
  arcs: Heap<Arc>,
  opened: Size,
  // Every home in a layer that isn't open yet scores less than this.
  ceiling: i128,
}

// Whether the home at this position is unsold, and hasn't been visited.
pub spec fn Descent.is_pending(self, at: Int) -> Bool {
  opaque

  @layers.is_unsold(at) and (at >= @layers.start_of(@opened) or @arcs_with(at) > 0)
}

pub fn Descent.new(layers: Layers, rate: Rate) -> Descent {
  claim result.is_of(layers, rate)
  claim if layers.is_peeled() { result.is_valid() }
  claim every at: Int { result.is_pending(at) == layers.is_unsold(at) }

  prove every home in layers.homes { rate.worth(home) < i128.max_value() }
  Descent { layers, rate, arcs: Heap(), opened: 0, ceiling: i128.max_value() }
}

// The highest score of the unsold homes that haven't been visited, if there are any.
// `before_opening` is told of each layer that this needs, and may fail to stop the search.
pub inline fn Descent.top_score<E>(edit self, before_opening: fn(Span) fails E) -> i128? fails E {
  spec is_valid = (old self).is_valid()
  claim @is_of((old self).layers, (old self).rate)
  claim if is_valid { @is_valid() and @has_pending_of(old self) }
  claim if succeeds and is_valid and result is some(score) {
    @has_top(score) and not @is_below(score)
  }

  claim every at in 0..@layers.homes.size {
    if succeeds and is_valid and result is none { not @is_pending(at) }
  }

  while @next_layer() is some(layer) {
    before_opening(layer)
    @open_layer()
  }

  proof first_arc_is_top(self)
  @arcs.peek()?.score
}

// Visits one of the runs that have the top score and an unsold home, if any is left.
pub inline fn Descent.next_run(edit self, top_score: i128) -> Span? {
  spec before = old self
  spec is_valid = before.is_valid() and before.has_top(top_score)
  claim @is_of(before.layers, before.rate)
  claim if is_valid { @is_valid() and @has_top(top_score) }
  claim if is_valid and result is none { @has_pending_of(before) and @is_below(top_score) }
  claim if is_valid and result is some(run) { @has_visited(before, run, top_score) }

  proof first_arc_is_top(self)
  arc = try @arcs.peek()
  if arc.score != top_score { return none }

  run = @layers.run_around(arc.layer, arc.best_end)
  rest = @layers.arc_without(arc, run, @rate)
  if rest is some(shorter) {
    @arcs.replace_first(shorter, scores_higher)
  } else {
    @arcs.pop(scores_higher)
  }

  prove if is_valid {
    @is_valid() and @has_top(top_score) and @has_visited(before, run, top_score)
  } by {
    run_is_visited(before, self, run, rest, top_score)
  }

  run
}

// The layer that has to be opened before the top score is known, if any does.
inline fn Descent.next_layer(self) -> Span? {
  is_known = @opened >= @layers.count() or (@arcs.peek() is some(arc) and arc.score >= @ceiling)
  if is_known { none } else { @layers.span(@opened) }
}

fn Descent.open_layer(edit self) {
  claim @is_of((old self).layers, (old self).rate)
  claim if (old self).is_valid() { @is_valid() and @has_pending_of(old self) }

  layer = @layers.span(@opened)
  peak = @layers.peak(layer, @rate)
  @opened += 1

  // The next layer is strictly inside this one, so it can't even tie with the peak. That holds if
  // the peak is sold too, whereas the best unsold home here says nothing about the next layer.
  @ceiling = @rate.score(@layers.homes[peak])
  if @layers.unsold_arc(layer, peak, @rate) is some(arc) {
    @arcs.push(arc, scores_higher)
    prove every at in 0..@layers.homes.size {
      @arcs_with(at) == (old self).arcs_with(at) + Int(arc.has(at))
    }
  }
}

fn scores_higher(a: Arc, b: Arc) -> Bool { a.score > b.score }
