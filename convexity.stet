// What it means for a layer to be convex, and what a buyer's scores then do around it. None of this
// is compiled.

import ./scoring { Home, Rate }

// It's positive if going from `a` by way of `b` to `c` turns left, and 0 if they're in a line.
pub spec fn turn(a: Home, b: Home, c: Home) -> Int {
  opaque

  (b.area - a.area) * (c.price - a.price) - (c.area - a.area) * (b.price - a.price)
}

// Whether `a` is smaller than `b`, or as large and cheaper.
pub spec fn precedes(a: Home, b: Home) -> Bool {
  a.area < b.area or (a.area == b.area and a.price < b.price)
}

pub spec fn are_twins(a: Home, b: Home) -> Bool { a.area == b.area and a.price == b.price }

// Whether `a` is as large as `b`, and so good that `b` can't come before it at any rate.
pub spec fn stands_for(a: Home, b: Home) -> Bool {
  a.area == b.area and (a.price < b.price or (a.price == b.price and a.unit <= b.unit))
}

// The homes at start..end go once around a convex outline, counterclockwise: from the smallest out
// to the largest and back, never turning right.
pub spec fn is_convex(homes: [Home], start: Int, end: Int) -> Bool {
  opaque

  0 <= start < end <= homes.size and every k in start..end {
    not precedes(homes[k], homes[start]) and every j in start..k {
      every i in start..j { is_in_turn(homes[i], homes[j], homes[k]) }
    }
  }
}

// Three homes of a layer, in its order. Twins have nothing between them but more twins.
pub spec fn is_in_turn(a: Home, b: Home, c: Home) -> Bool {
  turn(a, b, c) >= 0
    and not (precedes(b, a) and precedes(b, c))
    and (if are_twins(a, c) { are_twins(a, b) })
}

// The layer at start..end has an edge, and `inner` is strictly to the left of each of its edges.
pub spec fn surrounds(homes: [Home], start: Int, end: Int, inner: Home) -> Bool {
  opaque

  0 <= start < end <= homes.size
    and not are_twins(homes[start], homes[end - 1])
    and turn(homes[end - 1], homes[start], inner) > 0
    and every at in start + 1..end {
      are_twins(homes[at - 1], homes[at]) or turn(homes[at - 1], homes[at], inner) > 0
    }
}

// Whether `to` is both larger than `from` and better.
pub spec fn climbs(rate: Rate, from: Home, to: Home) -> Bool {
  to.area > from.area and rate.worth(to) > rate.worth(from)
}

// The twins at peak..next are where the layer stops climbing, as far as their neighbors can tell.
pub spec fn is_summit(
  homes: [Home],
  start: Int,
  end: Int,
  rate: Rate,
  peak: Int,
  next: Int,
) -> Bool {
  0 <= start <= peak < next <= end <= homes.size
    and are_twins(homes[peak], homes[next - 1])
    and (peak == start or climbs(rate, homes[peak - 1], homes[peak]))
    and (next == end
      or not (are_twins(homes[peak], homes[next]) or climbs(rate, homes[peak], homes[next])))
}

pub proof fn in_turn(homes: [Home], start: Int, end: Int, i: Int, j: Int, k: Int) {
  require is_convex(homes, start, end), start <= i <= j <= k < end
  claim 0 <= start and end <= homes.size
  claim is_in_turn(homes[i], homes[j], homes[k])
}

// A turn can be measured by scores in place of prices.
pub proof fn turn_by_worth(rate: Rate, a: Home, b: Home, c: Home) {
  spec by_worth = (c.area - a.area) * (rate.worth(b) - rate.worth(a))
    - (b.area - a.area) * (rate.worth(c) - rate.worth(a))
  claim (by_worth > 0) == (turn(a, b, c) > 0) and (by_worth < 0) == (turn(a, b, c) < 0)
}

proof fn turn_rotates(a: Home, b: Home, c: Home) {
  claim turn(a, b, c) == turn(b, c, a) and turn(a, b, c) == turn(c, a, b)
  claim turn(a, b, c) == -turn(b, a, c)
}

// Of two homes of one size, the cheaper is the better at any rate.
pub proof fn cheaper_is_better(rate: Rate, a: Home, b: Home) {
  claim if a.area == b.area {
    (rate.worth(a) > rate.worth(b)) == (a.price < b.price)
      and (rate.worth(a) < rate.worth(b)) == (a.price > b.price)
  }
}

// If a climb to `peak` turns left or goes straight on to a better home, that one is larger.
proof fn better_is_larger(rate: Rate, before: Home, peak: Home, other: Home) {
  require climbs(rate, before, peak), turn(before, peak, other) >= 0
  require rate.worth(other) > rate.worth(peak)
  claim other.area > peak.area

  turn_by_worth(rate, peak, other, before)
}

// The way to a larger and better home starts with a climb.
proof fn climb_goes_on(rate: Rate, peak: Home, next: Home, other: Home) {
  require climbs(rate, peak, other), precedes(peak, next), turn(peak, next, other) >= 0
  claim climbs(rate, peak, next)

  turn_by_worth(rate, peak, next, other)
}

pub proof fn summit_is_highest(
  homes: [Home],
  start: Int,
  end: Int,
  rate: Rate,
  peak: Int,
  next: Int,
  at: Int,
) {
  require is_convex(homes, start, end), is_summit(homes, start, end, rate, peak, next)
  require start <= at < end
  claim rate.worth(homes[at]) <= rate.worth(homes[peak])

  if rate.worth(homes[at]) <= rate.worth(homes[peak]) { return }

  if at < peak {
    in_turn(homes, start, end, at, peak - 1, peak)
    better_is_larger(rate, homes[peak - 1], homes[peak], homes[at])
  } else if at >= next {
    if peak > start {
      better_is_larger(rate, homes[peak - 1], homes[peak], homes[at])
    }

    climb_goes_on(rate, homes[peak], homes[next], homes[at])
  }
}

// Of three homes in a line, one that's better or worse than both the others is at an end.
proof fn extreme_is_at_an_end(rate: Rate, a: Home, b: Home, c: Home) {
  require turn(a, b, c) == 0
  require rate.worth(b) > max(rate.worth(a), rate.worth(c))
    or rate.worth(b) < min(rate.worth(a), rate.worth(c))
  claim (precedes(b, a) and precedes(b, c)) or (precedes(a, b) and precedes(c, b))

  turn_rotates(a, b, c)
  turn_by_worth(rate, b, c, a)
  prove (a.area > b.area) == (c.area > b.area) and (a.area < b.area) == (c.area < b.area)
}

// The diagonals of a convex quadrilateral cross, so one can't be wholly better than the other.
proof fn diagonals_cross(rate: Rate, a: Home, b: Home, c: Home, d: Home) {
  require is_in_turn(a, b, c), is_in_turn(a, b, d), is_in_turn(a, c, d), is_in_turn(b, c, d)

  spec (wa, wb, wc, wd) = (rate.worth(a), rate.worth(b), rate.worth(c), rate.worth(d))
  claim min(wa, wc) <= max(wb, wd) and min(wb, wd) <= max(wa, wc)

  prove turn(b, c, d) + turn(a, b, d) == turn(a, c, d) + turn(a, b, c)
  prove turn(b, c, d) * wa + turn(a, b, d) * wc == turn(a, c, d) * wb + turn(a, b, c) * wd
  if min(wa, wc) > max(wb, wd) {
    no_weight(turn(b, c, d), wa, turn(a, b, d), wc, turn(a, c, d), wb, turn(a, b, c), wd)
  } else if min(wb, wd) > max(wa, wc) {
    // This is the same, with the diagonals swapped.
    no_weight(turn(a, c, d), wb, turn(a, b, c), wd, turn(b, c, d), wa, turn(a, b, d), wc)
  } else {
    return
  }

  extreme_is_at_an_end(rate, a, b, c)
  extreme_is_at_an_end(rate, b, c, d)
}

// Two high numbers and two low ones can only balance if they have no weight at all.
proof fn no_weight(p: Int, high: Int, q: Int, higher: Int, r: Int, low: Int, s: Int, lower: Int) {
  require p >= 0, q >= 0, r >= 0, s >= 0, p + q == r + s
  require p * high + q * higher == r * low + s * lower, min(high, higher) > max(low, lower)
  claim p + q == 0
}

// Going around a layer, scores rise only once and fall only once.
pub proof fn scores_never_zigzag(
  homes: [Home],
  start: Int,
  end: Int,
  rate: Rate,
  a: Int,
  b: Int,
  c: Int,
  d: Int,
) {
  require is_convex(homes, start, end), 0 <= start <= a <= b <= c <= d < end <= homes.size

  spec (wa, wb) = (rate.worth(homes[a]), rate.worth(homes[b]))
  spec (wc, wd) = (rate.worth(homes[c]), rate.worth(homes[d]))
  claim min(wa, wc) <= max(wb, wd) and min(wb, wd) <= max(wa, wc)

  diagonals_cross(rate, homes[a], homes[b], homes[c], homes[d])
}

// A home that's strictly inside the best corner is worse than it.
proof fn inside_corner_is_worse(rate: Rate, before: Home, peak: Home, next: Home, inner: Home) {
  require turn(before, peak, inner) > 0, turn(peak, next, inner) > 0, turn(before, peak, next) >= 0
  require rate.worth(before) <= rate.worth(peak), rate.worth(next) <= rate.worth(peak)
  require climbs(rate, before, peak) or precedes(peak, next)
  claim rate.worth(inner) < rate.worth(peak)

  (fall_before, fall_next) =
    (rate.worth(peak) - rate.worth(before), rate.worth(peak) - rate.worth(next))
  if fall_before == 0 and fall_next == 0 {
    turn_by_worth(rate, peak, next, inner)
  } else {
    prove turn(before, peak, next) * (rate.worth(peak) - rate.worth(inner))
      == turn(before, peak, inner) * fall_next + turn(peak, next, inner) * fall_before
  }
}

proof fn twins_turn_alike(a: Home, twin: Home, b: Home, c: Home) {
  require are_twins(a, twin)
  claim turn(a, b, c) == turn(twin, b, c)
}

pub proof fn summit_beats_all_inside(
  homes: [Home],
  start: Int,
  end: Int,
  rate: Rate,
  peak: Int,
  next: Int,
  inner: Home,
) {
  require is_convex(homes, start, end), is_summit(homes, start, end, rate, peak, next)
  require surrounds(homes, start, end, inner)
  claim rate.worth(inner) < rate.worth(homes[peak])

  before = if peak == start { end - 1 } else { peak - 1 }
  after = if next == end { start } else { next }
  summit_is_highest(homes, start, end, rate, peak, next, before)
  summit_is_highest(homes, start, end, rate, peak, next, after)
  twins_turn_alike(homes[peak], homes[next - 1], homes[after], inner)
  if peak == start {
    in_turn(homes, start, end, peak, after, before)
  } else if next == end {
    in_turn(homes, start, end, after, before, peak)
  } else {
    in_turn(homes, start, end, before, peak, after)
  }

  inside_corner_is_worse(rate, homes[before], homes[peak], homes[after], inner)
}
