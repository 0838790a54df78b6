// Finds favorites by passing over a list of homes, whatever layers they're in.
//
// There are two scans for the changes, since neither is the quicker on every market.
// - `scan_changes` uses quickhull, which drops most homes in its first passes. If there are few
//   changes, as in a real market, that's up to ten times quicker than a sort. So it's what a search
//   of the layers gives way to.
// - `changes_among` sorts the homes and traces their outline. If they lie along a curve, that's
//   about eight times quicker than quickhull. Calls with limits use it, since those may never take
//   much longer than a sort.

part of favorites

// The favorite of all the unsold homes.
fn scan_favorite(layers: Layers, rate: Rate) -> Favorite? {
  unsold = unsold_in(layers)
  favorite_among(unsold, unsold.positions(), rate)
}

// The favorite of a selection, in a few passes over `rivals`. Those are the positions of homes that
// fit, and have to include the first of each size.
pub fn favorite_among(selection: Selection, rivals: [u32], rate: Rate) -> Favorite? {
  proved require every at in rivals { selection.has(at) }

  spec is_valid = are_rivals(selection, rivals)
  claim if result is some(found) { found.is_of(selection) }
  claim if is_valid and result is some(found) { is_right(selection, found, rate) }
  claim (result is none) == rivals.is_empty()

  layers = selection.layers
  tie = leaders_among(layers, rivals, layers.homes[try rivals.first()], rate)
  proof if is_valid { rivals_decide(selection, rivals, tie) }
  home = tie.at
  lower = next_change_among(selection, rivals, home, proof_only(rate), :falling)
  upper = next_change_among(selection, rivals, home, proof_only(rate), :rising)
  proof if is_valid { holds_between_bounds(selection, home, rate, lower, upper) }
  Favorite { home, lower, upper }
}

// Where `home`, which has to lead the rivals at the rate `from`, stops being their favorite.
fn next_change_among(
  selection: Selection,
  rivals: [u32],
  home: Home,
  from: ProofOnly<Rate>,
  direction: Direction,
) -> Change? {
  proved require selection.offers(home) and every at in rivals { selection.has(at) }

  spec is_valid = are_rivals(selection, rivals) and leads(selection, home, from)
  claim if result is some(change) { change.is_of(selection) }
  claim if is_valid { is_bound(selection, home, result, direction) }

  homes = selection.layers.homes
  var nearest: Home? = none
  for done, at in rivals {
    invariant if nearest is some(rival) {
      selection.offers(rival) and gains(direction, rival, home)
    }

    invariant every i in 0..done { is_no_sooner(direction, home, homes[rivals[i]], nearest) }

    other = homes[at]
    if direction.favors(other, home)
        and (nearest is not some(rival) or catches_up_sooner(home, other, rival)) {
      proof sooner_still(direction, home, other, nearest)
      nearest = other
    }
  }

  rival = try nearest
  rate = break_even(home, rival)
  tie = leaders_among(selection.layers, rivals, home, rate)
  proof if is_valid {
    nearest_is_bound(selection, rivals, home, from, direction, rival, tie)
  }

  tie
}

// Of two homes that are both larger than `home` or both smaller, whether `a` draws level with it
// first. Working out the two rates would take far longer, since each has to be reduced.
inline fn catches_up_sooner(home: Home, a: Home, b: Home) -> Bool {
  claim result == is_sooner(home, a, b)

  i128(a.price - home.price) * (b.area - home.area).abs()
    < i128(b.price - home.price) * (a.area - home.area).abs()
}

// The changes of favorite in a selection, given its rivals as for `favorite_among`.
pub fn changes_among(selection: Selection, rivals: [u32]) -> List<Change> {
  proved require every at in rivals { selection.has(at) }
  claim every change in result { change.is_of(selection) }
  claim if are_rivals(selection, rivals) { are_all_changes(selection, result) }

  homes = outline.cheapest_of_each_size(rivals.map(at => selection.layers.homes[at]))
  prove selection.offers_all(homes)
  edges = outline.edges_of(homes)
  found = edges.map(edge => change_along(homes, edge))
  proof if are_rivals(selection, rivals) { edges_are_changes(selection, homes, edges, found) }
  found
}

inline fn change_along(homes: [Home], edge: Edge) -> Change {
  claim is_along(result, homes, edge)

  (below, above) = (homes[edge.below], homes[edge.above])
  Change { rate: break_even(below, above), below, at: homes[edge.at], above }
}

// The changes among all the unsold homes, in a time that doesn't depend on what has been sold.
fn scan_changes(layers: Layers) -> List<Change> {
  claim every change in result { change.is_of(unsold_in(layers)) }
  claim if layers.is_peeled() { are_all_changes(unsold_in(layers), result) }

  first = leaders(layers, Direction.falling.limit(), _ => {}) else return []
  last = leaders(layers, Direction.rising.limit(), _ => {}) else panic("a home is unsold")
  unsold = layers.unsold_where(_ => true)
  var found = List<Change>()
  proof if layers.is_peeled() { starts_at_limit(layers, first) }
  add_changes(layers, unsold, first, last, edit found)
  proof if layers.is_peeled() { ends_at_limit(layers, found, last) }
  found
}

// Adds the changes after the rate of the leaders `from`, up to and including that of `to`, by
// quickhull. `rivals` has the positions of the unsold homes that could lead in between.
// allow(may-not-terminate): each level leaves at most a quarter as much of the plot to search, and
// figures are whole numbers, so it goes only about 64 levels deep.
fn add_changes(layers: Layers, rivals: [u32], from: Change, to: Change, edit found: List<Change>) {
  proved require from.is_of(unsold_in(layers)) and to.is_of(unsold_in(layers))
  proved require every at in rivals { layers.is_unsold(at) }
  proved require every change in found { change.is_of(unsold_in(layers)) }

  spec is_valid = is_interval(layers, rivals, from, to) and has_listed(layers, old found, from)
  claim every change in found { change.is_of(unsold_in(layers)) }
  claim if is_valid { has_listed(layers, found, to) }

  (small, large) = (from.above, to.below)
  if small.area == large.area {
    proof if is_valid { closes_interval(layers, rivals, found, from, to) }
    if to.below.area < to.above.area { found.push(to) }
    return
  }

  rate = break_even(small, large)
  to_match = rate.score(small)
  matching = rivals.filter(at => rate.score(layers.homes[at]) >= to_match)
  middle = leaders_among(layers, matching, small, rate)
  proof if is_valid { splits_interval(layers, rivals, matching, from, middle, to) }
  add_changes(layers, matching, from, middle, edit found)
  add_changes(layers, matching, middle, to, edit found)
}

// The leaders of `first` and the homes at these positions.
fn leaders_among(layers: Layers, positions: [u32], first: Home, rate: Rate) -> Change {
  proved require layers.offers(first) and every at in positions { layers.is_unsold(at) }
  claim result.rate == rate and result.is_of(unsold_in(layers)) and covers(result, first)
  claim every at in positions { covers(result, layers.homes[at]) }
  claim is_drawn_from(result, layers, positions, first)

  var tie = Change { rate, below: first, at: first, above: first }, top = rate.score(first)
  for at in positions {
    invariant tie.rate == rate and tie.is_of(unsold_in(layers)) and all_score(tie, top)

    home = layers.homes[at]
    score = rate.score(home)
    if score > top {
      (tie, top) = (Change { rate, below: home, at: home, above: home }, score)
    } else if score == top {
      if (home.area, home.unit) < (tie.below.area, tie.below.unit) { tie.below = home }
      if home.unit < tie.at.unit { tie.at = home }
      if (-home.area, home.unit) < (-tie.above.area, tie.above.unit) { tie.above = home }
    }
  }

  tie
}
