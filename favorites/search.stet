// Finds favorites by searching the layers from the outside in.

part of favorites

// `spend` is told of each step's work, and may fail to stop the search.
pub fn search_favorite<E>(layers: Layers, rate: Rate, spend: fn(Int) fails E) -> Favorite? fails E {
  claim if succeeds and result is some(found) { found.is_of(unsold_in(layers)) }
  claim if succeeds and layers.is_peeled() {
    if result is some(found) {
      is_right(unsold_in(layers), found, rate)
    } else {
      is_sold_out(layers)
    }
  }

  tie = try leaders(layers, rate, spend)
  home = tie.at
  prove if layers.is_peeled() { leads(unsold_in(layers), home, rate) }
  lower = next_change(layers, home, proof_only(rate), :falling, spend)
  upper = next_change(layers, home, proof_only(rate), :rising, spend)
  prove if layers.is_peeled() { holds_between(unsold_in(layers), home, lower, upper) } by {
    holds_between_bounds(unsold_in(layers), home, rate, lower, upper)
  }

  Favorite { home, lower, upper }
}

// Steps from each change to the next. It's none if that takes more than `max_steps`.
fn search_changes(layers: Layers, max_steps: Int) -> List<Change>? {
  claim if result is some(all) {
    (every change in all { change.is_of(unsold_in(layers)) })
      and if layers.is_peeled() { are_all_changes(unsold_in(layers), all) }
  }

  first = leaders(layers, Direction.falling.limit(), _ => {}) else return []
  var home = first.at, found = List<Change>()
  spec var rate = first.rate

  loop {
    invariant every change in found { change.is_of(unsold_in(layers)) }
    invariant if layers.is_peeled() { has_reached(unsold_in(layers), found.last(), home, rate) }
    invariant every at in 0..found.size {
      if layers.is_peeled() { follows(unsold_in(layers), found.get(at - 1), found[at]) }
    }

    if found.size > max_steps { return none }

    next = next_change(layers, home, proof_only(rate), :rising, _ => {})
    prove if layers.is_peeled() { holds_between(unsold_in(layers), home, found.last(), next) } by {
      holds_between_bounds(unsold_in(layers), home, rate, found.last(), next)
    }

    change = next else break
    prove if layers.is_peeled() {
      follows(unsold_in(layers), found.last(), change)
        and has_reached(unsold_in(layers), change, change.above, change.rate)
    } by {
      next_follows(unsold_in(layers), found.last(), home, rate, change)
    }

    found.push(change)
    home = change.above
    spec rate = change.rate
  }

  proof lone_favorite(unsold_in(layers), home)
  found
}

// Where `home`, which has to lead at the rate `from`, stops being the favorite.
fn next_change<E>(
  layers: Layers,
  home: Home,
  from: ProofOnly<Rate>,
  direction: Direction,
  spend: fn(Int) fails E,
) -> Change? fails E {
  spec is_valid = layers.is_peeled() and leads(unsold_in(layers), home, from)
  claim if succeeds and result is some(change) { change.is_of(unsold_in(layers)) }
  claim if succeeds and is_valid { is_bound(unsold_in(layers), home, result, direction) }

  rate = last_rate_on_top(layers, home, from, direction, spend)
  tie = leaders(layers, rate, spend) else panic("the home is unsold")
  successor = match direction {
    :falling => tie.below
    :rising => tie.above
  }

  prove if is_valid and successor.area == home.area { successor == home } by {
    cheaper_is_better(rate, home, successor)
  }

  if successor == home { none } else { tie }
}

// The farthest rate at which no unsold home scores more than `home`.
//
// This is Newton's method. It starts at a rate that's too far, and while a rival wins there, moves
// back to where the two break even. A layer with no rival can't gain one as the rate moves back, so
// one pass inward is enough.
fn last_rate_on_top<E>(
  layers: Layers,
  home: Home,
  from: ProofOnly<Rate>,
  direction: Direction,
  spend: fn(Int) fails E,
) -> Rate fails E {
  spec is_valid = layers.is_peeled() and leads(unsold_in(layers), home, from)
  claim if succeeds and is_valid { tops(unsold_in(layers), home, result, layers.homes.size) }
  claim if succeeds and is_valid { is_far_enough(layers, home, result, direction) }

  var rate = direction.limit(), depth = 0
  proof limit_is_far_enough(layers, home, from, rate, direction)
  while depth < layers.count() {
    // The rate is still far enough, and the layers that have been passed have no rival at it.
    invariant if is_valid {
      lead(direction, rate, from) >= 0
        and tops(unsold_in(layers), home, rate, layers.start_of(depth))
        and is_far_enough(layers, home, rate, direction)
    }

    layer = layers.span(depth)
    spend(peak_work(layers, layer))
    peak = layers.peak(layer, rate)
    to_beat = rate.score(home)
    if rate.score(layers.homes[peak]) <= to_beat { break }

    unsold = layers.unsold_arc(layer, peak, rate)
    proof if is_valid and unsold is some(arc) { best_end_is_best(layers, arc, rate) }
    if unsold is some(arc) and arc.score > to_beat {
      spend(break_even_work)
      nearer = break_even(home, layers.homes[arc.best_end])
      proof if is_valid {
        moves_back(
          layers,
          home,
          from,
          direction,
          rate,
          nearer,
          arc.best_end,
          layers.start_of(depth),
        )
      }

      rate = nearer
    } else {
      depth += 1
    }
  }

  rate
}

// The favorites just below, at and just above a rate, which are all one home unless it changes
// there.
fn leaders<E>(layers: Layers, rate: Rate, spend: fn(Int) fails E) -> Change? fails E {
  claim if succeeds and result is some(tie) { tie.is_of(unsold_in(layers)) and tie.rate == rate }
  claim if succeeds and layers.is_peeled() {
    if result is some(tie) { are_leaders(unsold_in(layers), tie) } else { is_sold_out(layers) }
  }

  var descent = Descent(layers, rate), found: Change? = none
  score = try descent.top_score(layer => spend(peak_work(layers, layer)))
  while descent.next_run(score) is some(run) {
    invariant descent.is_of(layers, rate)
    invariant if found is some(tie) { tie.is_of(unsold_in(layers)) and tie.rate == rate }
    invariant if layers.is_peeled() {
      descent.is_valid() and descent.has_top(score) and has_met(layers, descent, score, found)
    }

    spend(run_work(run))
    home = layers.homes[layers.first_unsold(run) else panic("a visited run has an unsold home")]

    // The home stands for its run, and no other home of its size ties with it. Saying so makes the
    // proof quick.
    prove every at in 0..layers.homes.size {
      if layers.is_peeled() and layers.is_unsold(at) {
        other = layers.homes[at]
        if run.has(at) {
          other.has_figures_of(home) and home.unit <= other.unit
        } else {
          other.area != home.area or rate.worth(other) != score
        }
      }
    }

    if edit found is some(tie) {
      if home.area < tie.below.area { tie.below = home }
      if home.unit < tie.at.unit { tie.at = home }
      if home.area > tie.above.area { tie.above = home }
    } else {
      found = Change { rate, below: home, at: home, above: home }
    }
  }

  found
}
