// Reads the favorites off the front's outer layer, where each edge is a change of favorite.

import ./favorites { Change, Favorite }
import ./front { Front, slope_of }
import ./scoring { Home, Rate }

pub simd fn favorite(front: Front, homes: [Home], rate: Rate) -> Favorite? {
  size = front.size(0)
  if size == 0 { return none }

  var at = if slope_of(rate) is some(slope) {
    front.peak(0, rate.price, rate.area, slope)
  } else {
    front.exact_peak(0, rate.price, rate.area)
  }

  if at < size and front.rates[at] == rate { at = winner(front, homes, at, edge_end(front, at)) }
  Favorite {
    home: first_home(front, homes, at),
    lower: if at > 1 { change(front, homes, at - 1) } else { none },
    upper: if at < size { change(front, homes, at) } else { none },
  }
}

pub fn changes(front: Front, homes: [Home]) -> List<Change> {
  var found = List<Change>(), at = 1
  while at < front.size(0) {
    found.push(change(front, homes, at))
    at = edge_end(front, at)
  }

  found
}

// The change along the edge that goes from this spot to the next, and may go further either way.
inline fn change(front: Front, homes: [Home], at: Size) -> Change {
  rate = front.rates[at]
  var start = at
  while start > 1 and front.rates[start - 1] == rate { start -= 1 }
  end = edge_end(front, at)
  Change {
    rate,
    below: first_home(front, homes, start),
    at: first_home(front, homes, winner(front, homes, start, end)),
    above: first_home(front, homes, end),
  }
}

// The next corner after this spot.
inline fn edge_end(front: Front, at: Size) -> Size {
  var end = at + 1
  while end < front.size(0) and front.rates[end] == front.rates[at] { end += 1 }
  end
}

// The spot from `start` to `end`, inclusive, that has the lowest unit number.
inline fn winner(front: Front, homes: [Home], start: Size, end: Size) -> Size {
  var best = start
  for at in start + 1..=end {
    best += (at - best)
      * Int(first_home(front, homes, at).unit < first_home(front, homes, best).unit)
  }

  best
}

inline fn first_home(front: Front, homes: [Home], at: Size) -> Home { homes[front.spots[at].first] }
