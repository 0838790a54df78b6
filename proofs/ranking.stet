// Why a descent visits homes from the highest score down, and why the list that it makes is right.

part of ranking

pub spec fn Descent.is_of(self, layers: Layers, rate: Rate) -> Bool {
  identical(@layers, layers) and @rate == rate
}

spec fn Descent.arcs_with(self, at: Int) -> Int { @arcs.items().count(arc => arc.has(at)) }

// The arcs are in open layers and don't overlap, and the ceiling is above the other layers.
pub spec fn Descent.is_valid(self) -> Bool {
  opaque

  closed = @layers.start_of(@opened)
  @layers.is_peeled()
    and @opened <= @layers.count()
    and is_heap(@arcs.items(), scores_higher)
    and (every arc in @arcs.items() { @layers.is_arc(arc, @rate) and arc.layer.end <= closed })
    and (every at in 0..@layers.homes.size { @arcs_with(at) <= Int(at < closed) })
    and every at in closed..@layers.homes.size { @rate.worth(@layers.homes[at]) < @ceiling }
}

// No arc is better than this score, and no layer that has yet to be opened is as good.
pub spec fn Descent.has_top(self, score: Int) -> Bool {
  opaque

  (every arc in @arcs.items() { arc.score <= score })
    and every at in @layers.start_of(@opened)..@layers.homes.size {
      @rate.worth(@layers.homes[at]) < score
    }
}

pub spec fn Descent.is_below(self, score: Int) -> Bool {
  every at in 0..@layers.homes.size {
    if @is_pending(at) { @rate.worth(@layers.homes[at]) < score }
  }
}

pub spec fn Descent.has_pending_of(self, before: Descent) -> Bool {
  every at in 0..@layers.homes.size { @is_pending(at) == before.is_pending(at) }
}

// All that's changed is that a run with this score has been visited, for the first time.
pub spec fn Descent.has_visited(self, before: Descent, run: Span, score: Int) -> Bool {
  @layers.is_run_of(run, run.start)
    and (any at in run.start..run.end { @layers.is_unsold(at) })
    and (every at in run.start..run.end {
      @rate.worth(@layers.homes[at]) == score and before.is_pending(at) == @layers.is_unsold(at)
    })
    and every at in 0..@layers.homes.size {
      @is_pending(at) == (before.is_pending(at) and not run.has(at))
    }
}

proof fn first_arc_is_top(descent: Descent) {
  spec (arcs, layers, rate) = (descent.arcs.items(), descent.layers, descent.rate)
  claim every at in 0..layers.homes.size {
    if descent.is_valid() and descent.is_pending(at) and at < layers.start_of(descent.opened) {
      arcs.size > 0 and rate.worth(layers.homes[at]) <= arcs[0].score
    }
  }

  claim if descent.is_valid() and arcs.size > 0 {
    (every arc in arcs { arc.score <= arcs[0].score })
      and layers.is_arc(arcs[0], rate)
      and not descent.is_below(arcs[0].score)
  }

  if not descent.is_valid() { return }

  prove every arc in arcs {
    every at in 0..layers.homes.size {
      if arc.has(at) { rate.worth(layers.homes[at]) <= arc.score }
    }
  } by {
    best_end_is_best(layers, arc, rate)
  }

  if arcs.size > 0 { prove descent.is_pending(arcs[0].best_end) }
}

proof fn run_is_visited(before: Descent, after: Descent, run: Span, rest: Arc?, score: Int) {
  spec (arcs, layers, rate) = (before.arcs.items(), before.layers, before.rate)

  require before.is_valid(), before.has_top(score), arcs.size > 0, arcs[0].score == score
  require after.is_of(layers, rate), after.opened == before.opened, after.ceiling == before.ceiling
  require is_heap(after.arcs.items(), scores_higher), layers.is_run_of(run, arcs[0].best_end)
  require if rest is some(shorter) {
    layers.is_rest_of(shorter, arcs[0], run, rate)
      and is_permutation(after.arcs.items(), arcs.with_item_at(0, shorter))
  } else {
    (every at in 0..layers.homes.size {
      if arcs[0].has(at) { run.has(at) }
    }) and is_permutation(after.arcs.items() + [arcs[0]], arcs)
  }

  claim after.is_valid() and after.has_top(score) and after.has_visited(before, run, score)

  best_end_is_best(layers, arcs[0], rate)
  arc_has_its_run(layers, arcs[0], run, rate)
  prove every at in 0..layers.homes.size {
    after.arcs_with(at)
      == before.arcs_with(at)
        - Int(arcs[0].has(at))
        + Int(rest is some(shorter) and shorter.has(at))
  }

  prove every at in run.start..run.end { rate.worth(layers.homes[at]) == score }
}

// A heap of at most `room` homes, none of which is there twice.
spec fn is_tie_heap(kept: [Home], room: Int) -> Bool {
  kept.size <= room and is_heap(kept, has_higher_unit) and kept.all_distinct(home => home.unit)
}

spec fn is_full_below(kept: [Home], room: Int, home: Home) -> Bool {
  kept.size == room and every other in kept { other.unit < home.unit }
}

// A home that's been offered is either kept, or crowded out by lower unit numbers.
spec fn settles(kept: [Home], room: Int, home: Home) -> Bool {
  kept.has(home) or is_full_below(kept, room, home)
}

// A run whose unsold homes haven't been offered yet.
spec fn is_new_run(layers: Layers, run: Span, kept: [Home]) -> Bool {
  layers.is_run_of(run, run.start) and every at in run.start..run.end {
    every home in kept {
      not layers.is_unsold(at) or home.unit != layers.homes[at].unit
    }
  }
}

// `after` is what's kept once the unsold homes of `span` have been offered too.
spec fn has_taken(layers: Layers, span: Span, room: Int, before: [Home], after: [Home]) -> Bool {
  span.end <= layers.homes.size
    and is_tie_heap(after, room)
    and (every home: Home {
      if settles(before, room, home) { settles(after, room, home) }
    })
    and (every at in span.start..span.end {
      if layers.is_unsold(at) { settles(after, room, layers.homes[at]) }
    })
    and every home in after {
      before.has(home)
        or any at in span.start..span.end { layers.is_unsold(at) and layers.homes[at] == home }
    }
}

// The homes visited since `before` all have this score, and `kept` has the first of them.
spec fn Descent.has_kept(self, before: Descent, score: Int, room: Int, kept: [Home]) -> Bool {
  homes = @layers.homes
  is_tie_heap(kept, room)
    and (every at in 0..homes.size {
      if @is_pending(at) {
        before.is_pending(at) and every home in kept { home.unit != homes[at].unit }
      } else if before.is_pending(at) {
        @rate.worth(homes[at]) == score and settles(kept, room, homes[at])
      } else {
        true
      }
    })
    and every home in kept {
      @rate.worth(home) == score
        and any at in 0..homes.size { before.is_pending(at) and homes[at] == home }
    }
}

// `ranked` has the best of the homes that have been visited, and beats all that haven't.
spec fn Descent.has_ranked(self, ranked: [Home], count: Int) -> Bool {
  homes = @layers.homes
  ranked.size <= count and @rate.has_in_order(ranked) and every at in 0..homes.size {
    if @is_pending(at) {
      every home in ranked { @rate.worth(home) > @rate.worth(homes[at]) }
    } else {
      not @layers.is_unsold(at) or @rate.accounts_for(ranked, count, homes[at])
    }
  }
}

// `list` is `before`, followed by `added` in any order.
spec fn is_joined(list: [Home], before: [Home], added: [Home]) -> Bool {
  list.size == before.size + added.size
    and (every at in 0..before.size { list[at] == before[at] })
    and (every at in before.size..list.size { added.has(list[at]) })
    and every home in added { list.has(home) }
}

spec fn rises_from(list: [Home], start: Size) -> Bool {
  every j in start..list.size {
    every i in start..j { list[i].unit < list[j].unit }
  }
}

proof fn tie_extends_list(
  before: Descent,
  after: Descent,
  score: Int,
  count: Int,
  earlier: [Home],
  kept: [Home],
  ranked: [Home],
) {
  require after.is_of(before.layers, before.rate), earlier.size < count < 1 << 57
  require before.has_ranked(earlier, count), after.is_below(score)
  require after.has_kept(before, score, count - earlier.size, kept), not before.is_below(score)
  require is_joined(ranked, earlier, kept), rises_from(ranked, earlier.size)
  claim after.has_ranked(ranked, count)
}
