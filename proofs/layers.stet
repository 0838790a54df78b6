// Why the searches within one layer are right.

part of layers

// The twins of the home at `at` stop at `end`.
spec fn Layers.ends_run(self, layer: Span, at: Int, end: Int) -> Bool {
  0 <= at < end <= layer.end <= @homes.size
    and every other in at..layer.end { are_twins(@homes[other], @homes[at]) == (other < end) }
}

// The layer climbs up to `low`, and doesn't climb on from the run at `high`.
spec fn Layers.brackets_summit(
  self,
  layer: Span,
  rate: Rate,
  low: Int,
  high: Int,
  after_high: Int,
) -> Bool {
  layer.start <= low <= high
    and @ends_run(layer, high, after_high)
    and (low == layer.start or climbs(rate, @homes[low - 1], @homes[low]))
    and (after_high == layer.end or not climbs(rate, @homes[high], @homes[after_high]))
}

proof fn summit_is_peak(layers: Layers, layer: Span, rate: Rate, peak: Int, next: Int) {
  spec is_valid = layers.is_layer(layer.start, layer.end)
    and layers.brackets_summit(layer, rate, peak, peak, next)
  claim if is_valid { layers.is_peak(layer, rate, peak) }

  if not is_valid { return }

  homes = layers.homes
  prove every at in layer.start..layer.end { rate.worth(homes[at]) <= rate.worth(homes[peak]) } by {
    convexity.summit_is_highest(homes, layer.start, layer.end, rate, peak, next, at)
  }

  prove every at in layer.end..homes.size { rate.worth(homes[at]) < rate.worth(homes[peak]) } by {
    convexity.summit_beats_all_inside(homes, layer.start, layer.end, rate, peak, next, homes[at])
  }
}

// Whether these come in this order, going around a layer from its peak.
spec fn are_in_order(layer: Span, peak: Int, i: Int, j: Int, k: Int) -> Bool {
  layer.has(i)
    and layer.has(j)
    and layer.has(k)
    and layer.distance(peak, i) <= layer.distance(peak, j) <= layer.distance(peak, k)
}

// No home of an arc beats its best end.
pub proof fn best_end_is_best(layers: Layers, arc: Arc, rate: Rate) {
  require layers.is_arc(arc, rate)
  claim arc.layer.end <= layers.homes.size and layers.is_layer(arc.layer.start, arc.layer.end)
  claim arc.has(arc.best_end) and layers.is_unsold(arc.best_end)
  claim arc.score == rate.worth(layers.homes[arc.best_end])
  claim every at in 0..layers.homes.size {
    if arc.has(at) { rate.worth(layers.homes[at]) <= arc.score }
  } by {
    valley(layers, arc.layer, rate, arc.peak, arc.front, at, arc.back)
  }
}

proof fn valley(layers: Layers, layer: Span, rate: Rate, peak: Int, i: Int, j: Int, k: Int) {
  require layers.is_peak(layer, rate, peak), are_in_order(layer, peak, i, j, k)

  spec homes = layers.homes
  claim rate.worth(homes[j]) <= max(rate.worth(homes[i]), rate.worth(homes[k]))

  (a, b, c, d) = if k >= peak {
    (peak, i, j, k)
  } else if j >= peak {
    (k, peak, i, j)
  } else if i >= peak {
    (j, k, peak, i)
  } else {
    (i, j, k, peak)
  }

  convexity.scores_never_zigzag(homes, layer.start, layer.end, rate, a, b, c, d)
}

// An arc that has one home of a run has all that are unsold.
pub proof fn arc_has_its_run(layers: Layers, arc: Arc, run: Span, rate: Rate) {
  require layers.is_arc(arc, rate), layers.is_run_of(run, arc.best_end)
  claim arc.layer.start <= run.start and run.end <= arc.layer.end
  claim not (run.start < arc.peak < run.end)
  claim every at in run.start..run.end { arc.has(at) or not layers.is_unsold(at) }
}

// `rest` is the arc, but for other ends.
spec fn Layers.has_new_ends(self, rest: Arc, arc: Arc, rate: Rate) -> Bool {
  rest.layer == arc.layer
    and rest.peak == arc.peak
    and rest.layer.has(rest.front)
    and @is_unsold(rest.front)
    and rest.layer.has(rest.back)
    and @is_unsold(rest.back)
    and (rest.best_end == rest.front or rest.best_end == rest.back)
    and rest.score == rate.worth(@homes[rest.best_end])
    and rest.score == max(rate.worth(@homes[rest.front]), rate.worth(@homes[rest.back]))
}

proof fn front_moves(layers: Layers, arc: Arc, run: Span, rate: Rate, rest: Arc) {
  require layers.is_arc(arc, rate), layers.is_run_of(run, arc.best_end), arc.best_end == arc.front
  require layers.has_new_ends(rest, arc, rate), rest.back == arc.back, not run.has(arc.back)
  require every at in arc.layer.start..arc.layer.end {
    if layers.is_unsold(at) {
      arc.layer.distance(run.end, at) >= arc.layer.distance(run.end, rest.front)
    }
  }

  claim layers.is_rest_of(rest, arc, run, rate)

  best_end_is_best(layers, arc, rate)
  prove run.has(arc.front) and arc.has(rest.front) and not run.has(rest.front)
  prove every at in 0..layers.homes.size {
    if layers.is_unsold(at) { rest.has(at) == (arc.has(at) and not run.has(at)) }
  }

  prove every at in arc.layer.start..arc.layer.end {
    if arc.layer.distance(arc.peak, at) <= arc.layer.distance(arc.peak, arc.front) {
      not are_twins(layers.homes[at], layers.homes[rest.front])
    }
  }

  prove every at in arc.layer.start..arc.layer.end {
    if arc.layer.distance(arc.peak, at) > arc.layer.distance(arc.peak, arc.back)
        and are_twins(layers.homes[at], layers.homes[rest.front]) {
      are_twins(layers.homes[at], layers.homes[arc.back])
    }
  }
}

proof fn back_moves(layers: Layers, arc: Arc, run: Span, rate: Rate, rest: Arc) {
  require layers.is_arc(arc, rate), layers.is_run_of(run, arc.best_end), arc.best_end == arc.back
  require layers.has_new_ends(rest, arc, rate), rest.front == arc.front, not run.has(arc.front)
  require every at in arc.layer.start..arc.layer.end {
    if layers.is_unsold(at) {
      arc.layer.distance(run.start, at) <= arc.layer.distance(run.start, rest.back)
    }
  }

  claim layers.is_rest_of(rest, arc, run, rate)

  arc_has_its_run(layers, arc, run, rate)
  best_end_is_best(layers, arc, rate)
  prove run.has(arc.back) and arc.has(rest.back) and not run.has(rest.back)

  prove every at in arc.layer.start..arc.layer.end {
    if arc.layer.distance(arc.peak, at) >= arc.layer.distance(arc.peak, arc.back) {
      not are_twins(layers.homes[at], layers.homes[rest.back])
    }
  }

  prove every at in arc.layer.start..arc.layer.end {
    if arc.layer.distance(arc.peak, at) < arc.layer.distance(arc.peak, arc.front)
        and are_twins(layers.homes[at], layers.homes[rest.back]) {
      are_twins(layers.homes[at], layers.homes[arc.front])
    }
  }
}
