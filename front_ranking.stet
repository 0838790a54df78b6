// Lists the best homes from the front, moving inward only as needed.

import ./front { Front, Spot, depth_count, slope_of }
import ./layers { Layers }
import ./scoring { Home, Rate }

// The best homes, or none if the front can't be sure of so many.
pub inline fn best(front: Front, layers: Layers, rate: Rate, count: Size) -> List<Home>? {
  merged(front, layers, rate, count) else gathered(front, layers, rate, count)
}

// A key is a spot's score, negated and shifted up, and then a cursor. That says which spots of its
// layer will have been listed: the lowest place, how many more there are, and which end it's at.
const merged_depth = 6
const max_count = 32
const width_bits = 5
const place_shift = width_bits + 1
const cursor_bits = 20
const product_limit = 1 << (61 - cursor_bits)
const no_key = 1 << 62

// Merges the first few layers, each from its peak outward. It gives up on a tie, on a rate that's
// too large for a key, and if a deeper layer might matter.
simd fn merged(front: Front, layers: Layers, rate: Rate, count: Size) -> List<Home>? {
  if count > max_count - 2 { return none }
  if i128(rate.price).abs() * (front.stock.max_area + 1) >= product_limit { return none }
  if i128(rate.area) * (front.stock.max_price + 1) >= product_limit { return none }

  slope = try slope_of(rate)
  spots = front.spots[..]
  price_weight = rate.area << cursor_bits
  area_weight = rate.price * (1 << cursor_bits)

  var queue = [0; merged_depth]
  for depth in 0..merged_depth {
    peak = front.peak(depth, rate.price, rate.area, slope)
    queue[depth] = key(spots[peak], price_weight, area_weight, peak << place_shift)
  }

  ceiling = queue[merged_depth - 1]
  var positions = [u32(0); max_count], size = 0, last = Int.min_value()
  while size < count {
    top = queue[0]
    last = top
    if top >= no_key { break }

    cursor = top & ((1 << cursor_bits) - 1)
    low = cursor >> place_shift
    high = low + ((cursor >> 1) & ((1 << width_bits) - 1))
    spot = spots[low + (high - low) * (cursor & 1)]
    next = min(
      key(spots[low - 1], price_weight, area_weight, (cursor & ~1) + 2 - (1 << place_shift)),
      key(spots[high + 1], price_weight, area_weight, (cursor | 1) + 2),
    )
    var carry = next
    for depth in 0..merged_depth - 1 {
      queue[depth] = min(carry, queue[depth + 1])
      carry = max(carry, queue[depth + 1])
    }

    queue[merged_depth - 1] = carry
    if (queue[0] ^ top) >> cursor_bits == 0 { return none }

    positions[size] = spot.first
    positions[size + 1] = spot.second
    size += spot.count
    if spot.count > 2 {
      size -= 1
      var rest = layers.run_from(spot.second).after(spot.second)
      while size < count and layers.first_unsold(rest) is some(at) {
        positions[size] = u32(at)
        size += 1
        rest = rest.after(at)
      }
    }
  }

  if ceiling < no_key and last > ceiling { return none }
  positions[..min(size, count)].map(at => layers.homes[at])
}

inline fn key(spot: Spot, price_weight: Int, area_weight: Int, cursor: Int) -> Int {
  spot.head.price * price_weight
    - spot.head.area * area_weight
    + cursor
    + Int(spot.is_stop()) * no_key
}

// Opens layers until their peaks alone have enough homes, and sorts all that score as well as
// those.
fn gathered(front: Front, layers: Layers, rate: Rate, count: Size) -> List<Home>? {
  var peaks = [0; depth_count], depth = 0, sure = 0, cutoff = i128.max_value()
  while depth < depth_count and sure < count {
    peaks[depth] = front.exact_peak(depth, rate.price, rate.area)
    peak = front.spots[peaks[depth]]
    if peak.is_stop() {
      cutoff = i128.min_value()
      break
    }

    cutoff = rate.score(layers.homes[peak.first])
    sure += peak.count
    depth += 1
  }

  var found = List<Home>()
  for peak in peaks[..depth] {
    var at = peak
    while reaches(front.spots[at - 1], layers, rate, cutoff) { at -= 1 }
    while reaches(front.spots[at], layers, rate, cutoff) {
      var rest = layers.run_from(front.spots[at].first)
      for _ in 0..count {
        position = layers.first_unsold(rest) else break
        found.push(layers.homes[position])
        rest = rest.after(position)
      }

      at += 1
    }
  }

  if found.size < count and cutoff != i128.min_value() { return none }
  found.sort_by(home => (-rate.score(home), home.unit))
  found.truncate(count)
  found
}

fn reaches(spot: Spot, layers: Layers, rate: Rate, cutoff: i128) -> Bool {
  not spot.is_stop() and rate.score(layers.homes[spot.first]) >= cutoff
}
