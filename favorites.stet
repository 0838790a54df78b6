// Finds the favorite home for a rate, and the rates at which another would take its place.

part proofs/favorites, proofs/rivals

import ./convexity { cheaper_is_better, stands_for, turn, turn_by_worth }
import ./directory { has_distinct_units }
import ./layers { Layers, Span, best_end_is_best }
import ./outline { Edge }
import ./ranking { Descent }
import ./scoring { Home, Rate, break_even }
import ./selection { Selection, unsold_in }

// A rate at which the favorite changes, with the favorites just below it, exactly at it and just
// above it. All three score the same at `rate`, so `at` is whichever home in that tie has the
// lowest unit number. That can be a third home, of a size between the other two.
pub data Change { rate: Rate, below: Home, at: Home, above: Home }

// `home` is the favorite at every rate between `lower` and `upper`. If either is none, the home
// stays the favorite however far the rate goes that way.
pub data Favorite { home: Home, lower: Change?, upper: Change? }

// Whether every home that this names is for sale.
internal spec fn Change.is_on_offer(self, layers: Layers) -> Bool {
  layers.offers(@below) and layers.offers(@at) and layers.offers(@above)
}

internal spec fn Favorite.is_on_offer(self, layers: Layers) -> Bool {
  layers.offers(@home)
    and (if @lower is some(change) { change.is_on_offer(layers) })
    and (if @upper is some(change) { change.is_on_offer(layers) })
}

// Whether every home that this names fits.
pub spec fn Change.is_of(self, selection: Selection) -> Bool {
  selection.offers(@below) and selection.offers(@at) and selection.offers(@above)
}

pub spec fn Favorite.is_of(self, selection: Selection) -> Bool {
  selection.offers(@home)
    and (if @lower is some(change) { change.is_of(selection) })
    and (if @upper is some(change) { change.is_of(selection) })
}

// Whether this home would top the list at this rate.
pub spec fn is_favorite(selection: Selection, home: Home, rate: Rate) -> Bool {
  selection.offers(home) and every at in 0..selection.layers.homes.size {
    not selection.has(at)
      or selection.layers.homes[at] == home
      or rate.prefers(home, selection.layers.homes[at])
  }
}

// Whether `home` is the favorite at every rate between two changes, and at none beyond either.
pub spec fn holds_between(
  selection: Selection,
  home: Home,
  lower: Change?,
  upper: Change?,
) -> Bool {
  opaque

  every rate: Rate {
    above_lower = if lower is some(change) { rate.lead_over(change.rate) } else { 1 }
    below_upper = if upper is some(change) { -rate.lead_over(change.rate) } else { 1 }
    margin = min(above_lower, below_upper)
    margin == 0 or is_favorite(selection, home, rate) == (margin > 0)
  }
}

// Whether the favorite really changes there, and is `at` at that very rate. Of the homes that tie
// there, the slightest fall in the rate favors the smallest, and the slightest rise the largest.
pub spec fn is_change(selection: Selection, change: Change) -> Bool {
  is_favorite(selection, change.at, change.rate)
    and change.below.area < change.above.area
    and change.rate.worth(change.below) == change.rate.worth(change.at)
    and change.rate.worth(change.above) == change.rate.worth(change.at)
    and every at in 0..selection.layers.homes.size {
      other = selection.layers.homes[at]
      if selection.has(at) and change.rate.worth(other) == change.rate.worth(change.at) {
        spans(change, other)
      }
    }
}

// The three homes of a tie are rightly chosen, as far as this other tied home goes.
pub spec fn spans(tie: Change, other: Home) -> Bool {
  tie.at.unit <= other.unit
    and tie.below.area <= other.area <= tie.above.area
    and (tie.below.area < other.area or tie.below.unit <= other.unit)
    and (other.area < tie.above.area or tie.above.unit <= other.unit)
}

pub spec fn is_right(selection: Selection, found: Favorite, rate: Rate) -> Bool {
  is_favorite(selection, found.home, rate)
    and holds_between(selection, found.home, found.lower, found.upper)
    and (if found.lower is some(change) { is_change(selection, change) })
    and (if found.upper is some(change) { is_change(selection, change) })
}

// Whether these changes are in order, and name the favorite at every rate.
pub spec fn are_all_changes(selection: Selection, list: [Change]) -> Bool {
  (every at in 0..list.size { follows(selection, list.get(at - 1), list[at]) })
    and if list.last() is some(last) {
      holds_between(selection, last.above, last, none)
    } else {
      every rate: Rate {
        every home: Home {
          if is_favorite(selection, home, rate) { holds_between(selection, home, none, none) }
        }
      }
    }
}

// Whether `change` is the next after `previous`, or else the first of all.
pub spec fn follows(selection: Selection, previous: Change?, change: Change) -> Bool {
  is_change(selection, change)
    and holds_between(selection, change.below, previous, change)
    and if previous is some(last) {
      last.above == change.below and change.rate.lead_over(last.rate) > 0
    }
}

// Work is counted in rough units of a nanosecond. test/favorites.stet checks the proportions.
const break_even_work = 100

// No search of the layers is much quicker than this.
const least_search_work = 1000

// The layers of more homes than this are seldom in the cache.
const max_cached = 1 << 17

// It's a binary search, each of whose steps may gallop past twins.
inline fn peak_work(layers: Layers, layer: Span) -> Int {
  probes = (layer.end - layer.start).bit_width().pow(2)
  35 + probes * if layers.homes.size > max_cached { 9 } else { 2 }
}

inline fn run_work(run: Span) -> Int { 10 + 5 * (run.end - run.start).bit_width() }

type OutOfWork {}

// Searching the layers is usually far quicker than a scan. But it has to pass the sold homes that
// beat the favorite and the homes that tie with it, so it stops once a scan could have finished.
pub fn favorite(layers: Layers, rate: Rate, unsold_count: Size) -> Favorite? {
  claim if result is some(found) { found.is_on_offer(layers) }
  claim if layers.is_peeled() and result is some(found) { is_right(unsold_in(layers), found, rate) }
  claim if layers.is_peeled() and result is none { is_sold_out(layers) }

  // A scan glances at every home, and then passes over the unsold ones five times.
  var left = layers.homes.size / 2 + 16 * unsold_count
  if left < least_search_work { return scan_favorite(layers, rate) }

  search_favorite(layers, rate, work => {
    left -= work
    if left < 0 { fail OutOfWork {} }
  }) catch _ {
    scan_favorite(layers, rate)
  }
}

fn scan_favorite(layers: Layers, rate: Rate) -> Favorite? {
  unsold = unsold_in(layers)
  favorite_among(unsold, unsold.positions(), rate)
}

// `spend` is told of each step's work, and may fail to stop the search.
pub fn search_favorite<E>(layers: Layers, rate: Rate, spend: fn(Int) fails E) -> Favorite? fails E {
  claim if succeeds and result is some(found) { found.is_on_offer(layers) }
  claim if succeeds and layers.is_peeled() {
    if result is some(found) {
      is_right(unsold_in(layers), found, rate)
    } else {
      is_sold_out(layers)
    }
  }

  tie = try leaders(layers, rate, spend)
  home = tie.at
  prove if layers.is_peeled() { leads(unsold_in(layers), home, rate) }
  lower = next_change(layers, home, proof_only(rate), :falling, spend)
  upper = next_change(layers, home, proof_only(rate), :rising, spend)
  prove if layers.is_peeled() { holds_between(unsold_in(layers), home, lower, upper) } by {
    holds_between_bounds(unsold_in(layers), home, rate, lower, upper)
  }

  Favorite { home, lower, upper }
}

// Stepping from one change to the next is quickest, but each step may have to pass every sold home
// again. Once that could have cost as much as this many scans of the homes, scanning takes over.
const max_scans = 8

pub fn changes(layers: Layers, sold_count: Size) -> List<Change> {
  claim every change in result { change.is_on_offer(layers) }
  claim if layers.is_peeled() { are_all_changes(unsold_in(layers), result) }

  first = leaders(layers, Direction.falling.limit(), _ => {}) else return []
  var home = first.at, found = List<Change>()
  spec var rate = first.rate

  loop {
    invariant every change in found { change.is_on_offer(layers) }
    invariant if layers.is_peeled() { has_reached(unsold_in(layers), found.last(), home, rate) }
    invariant every at in 0..found.size {
      if layers.is_peeled() { follows(unsold_in(layers), found.get(at - 1), found[at]) }
    }

    if found.size * sold_count > max_scans * layers.homes.size { return scan_changes(layers) }

    next = next_change(layers, home, proof_only(rate), :rising, _ => {})
    prove if layers.is_peeled() { holds_between(unsold_in(layers), home, found.last(), next) } by {
      holds_between_bounds(unsold_in(layers), home, rate, found.last(), next)
    }

    change = next else break
    prove if layers.is_peeled() {
      follows(unsold_in(layers), found.last(), change)
        and has_reached(unsold_in(layers), change, change.above, change.rate)
    } by {
      next_follows(unsold_in(layers), found.last(), home, rate, change)
    }

    found.push(change)
    home = change.above
    spec rate = change.rate
  }

  proof lone_favorite(unsold_in(layers), home)
  found
}

// The same changes, in a time that doesn't depend on what has been sold.
fn scan_changes(layers: Layers) -> List<Change> {
  claim every change in result { change.is_on_offer(layers) }
  claim if layers.is_peeled() { are_all_changes(unsold_in(layers), result) }

  first = leaders(layers, Direction.falling.limit(), _ => {}) else return []
  last = leaders(layers, Direction.rising.limit(), _ => {}) else panic("a home is unsold")
  var unsold = List<u32>(), found = List<Change>()
  for at in 0..layers.homes.size {
    invariant every each in 0..at {
      if layers.is_unsold(each) { lists(unsold, each) }
    }

    if not layers.is_sold(at) { unsold.push(u32(at)) }
  }

  proof if layers.is_peeled() { starts_at_limit(layers, first) }
  add_changes(layers, unsold, first, last, edit found)
  proof if layers.is_peeled() { ends_at_limit(layers, found, last) }
  found
}

// The favorite of a selection, in a few passes over `rivals`. Those are the positions of homes that
// fit, and have to include the first of each size.
pub fn favorite_among(selection: Selection, rivals: [u32], rate: Rate) -> Favorite? {
  proved require every at in rivals { selection.has(at) }

  spec is_valid = are_rivals(selection, rivals)
  claim if result is some(found) { found.is_of(selection) }
  claim if is_valid and result is some(found) { is_right(selection, found, rate) }
  claim (result is none) == rivals.is_empty()

  layers = selection.layers
  tie = leaders_among(layers, rivals, layers.homes[try rivals.first()], rate)
  proof if is_valid { rivals_decide(selection, rivals, tie) }
  home = tie.at
  lower = next_change_among(selection, rivals, home, proof_only(rate), :falling)
  upper = next_change_among(selection, rivals, home, proof_only(rate), :rising)
  proof if is_valid { holds_between_bounds(selection, home, rate, lower, upper) }
  Favorite { home, lower, upper }
}

// Where `home`, which has to lead the rivals at the rate `from`, stops being their favorite.
fn next_change_among(
  selection: Selection,
  rivals: [u32],
  home: Home,
  from: ProofOnly<Rate>,
  direction: Direction,
) -> Change? {
  proved require selection.offers(home) and every at in rivals { selection.has(at) }

  spec is_valid = are_rivals(selection, rivals) and leads(selection, home, from)
  claim if result is some(change) { change.is_of(selection) }
  claim if is_valid { is_bound(selection, home, result, direction) }

  homes = selection.layers.homes
  var nearest: Home? = none
  for done, at in rivals {
    invariant if nearest is some(rival) {
      selection.offers(rival) and gains(direction, rival, home)
    }

    invariant every i in 0..done { is_no_sooner(direction, home, homes[rivals[i]], nearest) }

    other = homes[at]
    if direction.favors(other, home)
        and (nearest is not some(rival) or catches_up_sooner(home, other, rival)) {
      proof sooner_still(direction, home, other, nearest)
      nearest = other
    }
  }

  rival = try nearest
  rate = break_even(home, rival)
  tie = leaders_among(selection.layers, rivals, home, rate)
  proof if is_valid {
    nearest_is_bound(selection, rivals, home, from, direction, rival, tie)
  }

  tie
}

// Of two homes that are both larger than `home` or both smaller, whether `a` draws level with it
// first. Working out the two rates would take far longer, since each has to be reduced.
inline fn catches_up_sooner(home: Home, a: Home, b: Home) -> Bool {
  claim result == is_sooner(home, a, b)

  i128(a.price - home.price) * (b.area - home.area).abs()
    < i128(b.price - home.price) * (a.area - home.area).abs()
}

// The changes of favorite in a selection, given its rivals as for `favorite_among`. `add_changes`
// is often quicker, but on some markets takes ten times as long as the sort that this needs.
pub fn changes_among(selection: Selection, rivals: [u32]) -> List<Change> {
  proved require every at in rivals { selection.has(at) }
  claim every change in result { change.is_of(selection) }
  claim if are_rivals(selection, rivals) { are_all_changes(selection, result) }

  homes = outline.cheapest_of_each_size(rivals.map(at => selection.layers.homes[at]))
  prove selection.offers_all(homes)
  edges = outline.edges_of(homes)
  found = edges.map(edge => change_along(homes, edge))
  proof if are_rivals(selection, rivals) { edges_are_changes(selection, homes, edges, found) }
  found
}

inline fn change_along(homes: [Home], edge: Edge) -> Change {
  claim is_along(result, homes, edge)

  (below, above) = (homes[edge.below], homes[edge.above])
  Change { rate: break_even(below, above), below, at: homes[edge.at], above }
}

// Adds the changes after the rate of the leaders `from`, up to and including that of `to`, by
// quickhull. `rivals` has the positions of the unsold homes that could lead in between.
// allow(may-not-terminate): each level leaves at most a quarter as much of the plot to search, and
// figures are whole numbers, so it goes only about 64 levels deep.
fn add_changes(layers: Layers, rivals: [u32], from: Change, to: Change, edit found: List<Change>) {
  proved require from.is_on_offer(layers) and to.is_on_offer(layers)
  proved require every at in rivals { layers.is_unsold(at) }
  proved require every change in found { change.is_on_offer(layers) }

  spec is_valid = is_stretch(layers, rivals, from, to) and has_listed(layers, old found, from)
  claim every change in found { change.is_on_offer(layers) }
  claim if is_valid { has_listed(layers, found, to) }

  (small, large) = (from.above, to.below)
  if small.area == large.area {
    proof if is_valid { closes_stretch(layers, rivals, found, from, to) }
    if to.below.area < to.above.area { found.push(to) }
    return
  }

  rate = break_even(small, large)
  to_match = rate.score(small)
  matching = rivals.filter(at => rate.score(layers.homes[at]) >= to_match)
  middle = leaders_among(layers, matching, small, rate)
  proof if is_valid { splits_stretch(layers, rivals, matching, from, middle, to) }
  add_changes(layers, matching, from, middle, edit found)
  add_changes(layers, matching, middle, to, edit found)
}

// The leaders of `first` and the homes at these positions.
fn leaders_among(layers: Layers, positions: [u32], first: Home, rate: Rate) -> Change {
  proved require layers.offers(first) and every at in positions { layers.is_unsold(at) }
  claim result.rate == rate and result.is_on_offer(layers) and covers(result, first)
  claim every at in positions { covers(result, layers.homes[at]) }
  claim is_drawn_from(result, layers, positions, first)

  var tie = Change { rate, below: first, at: first, above: first }, top = rate.score(first)
  for at in positions {
    invariant tie.rate == rate and tie.is_on_offer(layers) and all_score(tie, top)

    home = layers.homes[at]
    score = rate.score(home)
    if score > top {
      (tie, top) = (Change { rate, below: home, at: home, above: home }, score)
    } else if score == top {
      if (home.area, home.unit) < (tie.below.area, tie.below.unit) { tie.below = home }
      if home.unit < tie.at.unit { tie.at = home }
      if (-home.area, home.unit) < (-tie.above.area, tie.above.unit) { tie.above = home }
    }
  }

  tie
}

// Which way the rate moves.
type Direction = falling | rising

// No two homes break even beyond this rate.
table Direction.limit(self) -> Rate {
  :falling => Rate(Int.min_value())
  :rising  => Rate(Int.max_value())
}

// Whether `other` gains on `home` as the rate moves this way.
inline fn Direction.favors(self, other: Home, home: Home) -> Bool {
  match self {
    :falling => other.area < home.area
    :rising => other.area > home.area
  }
}

// Where `home`, which has to lead at the rate `from`, stops being the favorite.
fn next_change<E>(
  layers: Layers,
  home: Home,
  from: ProofOnly<Rate>,
  direction: Direction,
  spend: fn(Int) fails E,
) -> Change? fails E {
  spec is_valid = layers.is_peeled() and leads(unsold_in(layers), home, from)
  claim if succeeds and result is some(change) { change.is_on_offer(layers) }
  claim if succeeds and is_valid { is_bound(unsold_in(layers), home, result, direction) }

  rate = last_rate_on_top(layers, home, from, direction, spend)
  tie = leaders(layers, rate, spend) else panic("the home is unsold")
  successor = match direction {
    :falling => tie.below
    :rising => tie.above
  }

  prove if is_valid and successor.area == home.area { successor == home } by {
    cheaper_is_better(rate, home, successor)
  }

  if successor == home { none } else { tie }
}

// The farthest rate at which no unsold home scores more than `home`.
//
// This is Newton's method. It starts at a rate that's too far, and while a rival wins there, moves
// back to where the two break even. A layer with no rival can't gain one as the rate moves back, so
// one pass inward is enough.
fn last_rate_on_top<E>(
  layers: Layers,
  home: Home,
  from: ProofOnly<Rate>,
  direction: Direction,
  spend: fn(Int) fails E,
) -> Rate fails E {
  spec is_valid = layers.is_peeled() and leads(unsold_in(layers), home, from)
  claim if succeeds and is_valid { tops(unsold_in(layers), home, result, layers.homes.size) }
  claim if succeeds and is_valid { is_far_enough(layers, home, result, direction) }

  var rate = direction.limit(), depth = 0
  proof limit_is_far_enough(layers, home, from, rate, direction)
  while depth < layers.count() {
    // The rate is still far enough, and the layers that have been passed have no rival at it.
    invariant if is_valid {
      lead(direction, rate, from) >= 0
        and tops(unsold_in(layers), home, rate, layers.start_of(depth))
        and is_far_enough(layers, home, rate, direction)
    }

    layer = layers.span(depth)
    spend(peak_work(layers, layer))
    peak = layers.peak(layer, rate)
    to_beat = rate.score(home)
    if rate.score(layers.homes[peak]) <= to_beat { break }

    unsold = layers.unsold_arc(layer, peak, rate)
    proof if is_valid and unsold is some(arc) { best_end_is_best(layers, arc, rate) }
    if unsold is some(arc) and arc.score > to_beat {
      spend(break_even_work)
      nearer = break_even(home, layers.homes[arc.best_end])
      proof if is_valid {
        moves_back(
          layers,
          home,
          from,
          direction,
          rate,
          nearer,
          arc.best_end,
          layers.start_of(depth),
        )
      }

      rate = nearer
    } else {
      depth += 1
    }
  }

  rate
}

// The favorites just below, at and just above a rate, which are all one home unless it changes
// there.
fn leaders<E>(layers: Layers, rate: Rate, spend: fn(Int) fails E) -> Change? fails E {
  claim if succeeds and result is some(tie) { tie.is_on_offer(layers) and tie.rate == rate }
  claim if succeeds and layers.is_peeled() {
    if result is some(tie) { are_leaders(unsold_in(layers), tie) } else { is_sold_out(layers) }
  }

  var descent = Descent(layers, rate), found: Change? = none
  while descent.next_layer() is some(layer) {
    invariant if layers.is_peeled() {
      descent.is_valid()
        and every at in 0..layers.homes.size { descent.is_pending(at) == layers.is_unsold(at) }
    }

    spend(peak_work(layers, layer))
    descent.open_layer()
  }

  score = try descent.top_score()
  while descent.next_run(score) is some(run) {
    invariant descent.is_of(layers, rate)
    invariant if found is some(tie) { tie.is_on_offer(layers) and tie.rate == rate }
    invariant if layers.is_peeled() {
      descent.is_valid() and descent.has_top(score) and has_met(layers, descent, score, found)
    }

    spend(run_work(run))
    home = layers.homes[layers.first_unsold(run) else panic("a visited run has an unsold home")]

    // The home stands for its run, and no other home of its size ties with it. Saying so makes the
    // proof quick.
    prove every at in 0..layers.homes.size {
      if layers.is_peeled() and layers.is_unsold(at) {
        other = layers.homes[at]
        if run.has(at) {
          other.has_figures_of(home) and home.unit <= other.unit
        } else {
          other.area != home.area or rate.worth(other) != score
        }
      }
    }

    if edit found is some(tie) {
      if home.area < tie.below.area { tie.below = home }
      if home.unit < tie.at.unit { tie.at = home }
      if home.area > tie.above.area { tie.above = home }
    } else {
      found = Change { rate, below: home, at: home, above: home }
    }
  }

  found
}
