// Ranks a short list in vectors, from a *window* of places around the peak of each layer of the
// front. Scores fall on both sides of a peak, so each window is bitonic, and quick to sort.

import masks
import ../columns { exact_limit }
import ../layers { Layers }
import ../scoring { Home, Rate }
import ./bitonic { Keys, key_count, least_of, sort, sort_halves }
import ./rows { Depth, Place, Rows, depth_count, slope_of }
import ./stock { Bounds }

// A key is how far a point's score falls short of the best, rounded, with a *tag* in its low bits
// to say which point that is. Rounding may make two keys level, but never puts them out of order.
const tag_mask: u32 = 255

// A tag is a depth, and then four bits for the distance from the peak: 0 to 7 on its left, and 8 to
// 15 on its right. They rise away from the peak, so that level keys are still bitonic.
const wide_tags: Keys = [7, 6, 5, 4, 3, 2, 1, 0, 8, 9, 10, 11, 12, 13, 14, 15]
const narrow_tags: Keys = [3, 2, 1, 0, 8, 9, 10, 11, 19, 18, 17, 16, 24, 25, 26, 27]

// The place of each layer's peak.
type Peaks = [u32; key_count]

// What turns a point into its shortfall. `least` is the negated score of the best home.
type Scale { rise: F64, run: F64, least: F64 }

// The best homes. It's none if two of them are level, if the windows can't be sure of so many, or
// if the rate is too large for the scores to be exact as floats.
pub simd fn best(
  rows: Rows,
  bounds: Bounds,
  layers: Layers,
  rate: Rate,
  count: Size,
) -> List<Home>? {
  claim if result is some(homes) { layers.offers_all(homes) }

  if count >= key_count or not has_small_scores(rate, bounds) { return none }

  // Six layers, with 8 places from each, are nearly always enough.
  (rise, run) = (F64(rate.price), F64(rate.area))
  slope = slope_of(rise, run)
  var peaks = [u32(0); key_count]
  a = try peak_of(rows, 0, slope, edit peaks)
  b = try peak_of(rows, 1, slope, edit peaks)
  c = try peak_of(rows, 2, slope, edit peaks)
  d = try peak_of(rows, 3, slope, edit peaks)
  e = try peak_of(rows, 4, slope, edit peaks)
  f = try peak_of(rows, 5, slope, edit peaks)

  top = rows.dot(a)
  scale = Scale { rise, run, least: top.price * run - top.area * rise }
  outer = least_of(narrow_keys(rows, 0, a, b, scale), narrow_keys(rows, 2, c, d, scale))
  keys = least_of(outer, narrow_keys(rows, 4, e, f, scale))
  listed(rows, layers, keys, peaks, 4, 5, count) else from_wide(rows, layers, scale, count)
}

// Whether an F64 can hold the rate, each home's score, and the difference between any two.
inline fn has_small_scores(rate: Rate, bounds: Bounds) -> Bool {
  spec rise = max(rate.price, -rate.price)
  claim if result { max(rise, rate.area) <= 1 << 53 }
  claim every home: Home {
    if result and bounds.has(home) { 2 * (home.area * rise + home.price * rate.area) <= 1 << 53 }
  }

  i128(rate.price).abs() * bounds.area + i128(rate.area) * bounds.price < exact_limit
}

// The same, from all the layers, and with 16 places from each.
simd fn from_wide(rows: Rows, layers: Layers, scale: Scale, count: Size) -> List<Home>? {
  claim if result is some(homes) { layers.offers_all(homes) }

  slope = slope_of(scale.rise, scale.run)
  var peaks = [u32(0); key_count], keys = [u32.max_value(); key_count]
  for depth in 0..depth_count {
    peak = try peak_of(rows, depth, slope, edit peaks)
    keys = least_of(keys, sort(keys_of(rows, peak - 7, peak + 1, depth, wide_tags, scale)))
  }

  listed(rows, layers, keys, peaks, 8, depth_count - 1, count)
}

inline fn peak_of(rows: Rows, depth: Depth, slope: F32, edit peaks: Peaks) -> Place? {
  peak = rows.climb(depth, slope)
  for at in 0..key_count {
    peaks[at] = if at == depth { u32(peak) } else { peaks[at] }
  }

  if rows.is_level(peak, slope) { none } else { peak }
}

// The keys around the peaks of the layer at this depth and the next, in order.
inline fn narrow_keys(rows: Rows, depth: Depth, outer: Place, inner: Place, scale: Scale) -> Keys {
  sort_halves(keys_of(rows, outer - 3, inner - 3, depth, narrow_tags, scale))
}

// The keys of 8 places from `low` on, and then of 8 from `high` on.
inline fn keys_of(rows: Rows, low: Int, high: Int, depth: Depth, tags: Keys, scale: Scale) -> Keys {
  lows = shortfalls(rows, low, scale)
  highs = shortfalls(rows, high, scale)
  var keys = [u32(0); key_count]
  for at in 0..key_count {
    shortfall = if at < 8 { lows[at % 8] } else { highs[at % 8] }
    keys[at] = (shortfall.bits() & ~tag_mask) | u32(16 * depth) | tags[at]
  }

  keys
}

inline fn shortfalls(rows: Rows, start: Int, scale: Scale) -> [F32; 8] {
  areas = rows.areas[start..start + 8]
  prices = rows.prices[start..start + 8]
  var found = [F32(0); 8]
  for at in 0..8 {
    found[at] = F32(prices[at] * scale.run - areas[at] * scale.rise - scale.least)
  }

  found
}

// The homes that sorted keys stand for. Their windows have `reach` places on either side, and go no
// deeper than `deepest`.
inline fn listed(
  rows: Rows,
  layers: Layers,
  keys: Keys,
  peaks: Peaks,
  reach: u32,
  deepest: u32,
  count: Size,
) -> List<Home>? {
  require count < key_count
  claim if result is some(homes) { layers.offers_all(homes) }

  // What's outside the windows is worse than the end of one, or than the last peak. So the order is
  // sure up to the first of those, and until two keys are level.
  is_last =
    masks.bitmask_x16(at => ((keys[at] & 7) == reach - 1) | ((keys[at] & tag_mask) == 16 * deepest))
  var nexts = [u32(0); key_count]
  for at in 0..key_count { nexts[at] = keys[min(at + 1, key_count - 1)] }
  is_level = masks.bitmask_x16(at => (keys[at] ^ nexts[at]) <= tag_mask)
  sure = u32(((u32(is_last) << 1) | u32(is_level)).trailing_zeros())

  // The rest become place 0, which is a stop, so that the next loop needs no test for them.
  var places = [u32(0); key_count]
  for at in 0..key_count {
    peak = peaks[Int((keys[at] >> 4) & 15)]
    place = if (keys[at] & 8) == 0 { peak - (keys[at] & 7) } else { peak + (keys[at] & 7) + 1 }
    places[at] = if u32(at) < sure { place } else { 0 }
  }

  var positions = [u32(0); 3 * key_count], size = 0
  for place in places[..count] {
    spot = rows.spots[place]
    positions[size] = spot.first
    positions[size + 1] = spot.second
    if spot.count <= 2 {
      size += spot.count
    } else if size < count {
      size += 2 + more_twins(layers, spot.second, edit positions[size + 2..max(count, size + 2)])
    }
  }

  // A list is also whole if all that's left is stops.
  if size < count and keys[(is_last | is_level).trailing_zeros()] < F32.infinity().bits() {
    return none
  }

  positions[..min(size, count)].map(at => layers.unsold_home(at))
}

// Fills `positions` with the unsold homes that follow this one in its run, and says how many fit.
fn more_twins(layers: Layers, after: Size, edit positions: [u32]) -> Size {
  var rest = layers.run_from(after).after(after)
  for size in 0..positions.size {
    at = layers.first_unsold(rest) else return size
    positions[size] = u32(at)
    rest = rest.after(at)
  }

  positions.size
}
