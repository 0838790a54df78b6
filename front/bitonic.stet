// Sorts short lists of keys in vectors, with no branches.
//
// A list is *bitonic* if it falls and then rises, or would once it's rotated. Batcher's network
// sorts one of 2^n keys in n steps.

pub const key_count = 16
pub type Keys = [u32; key_count]

// Sorts keys whose two halves are each bitonic.
pub inline fn sort_halves(keys: Keys) -> Keys {
  sort(exchange<1, 8>(exchange<2, 8>(exchange<4, 8>(keys))))
}

// The lower half of the keys of two sorted lists, in order.
pub inline fn least_of(a: Keys, b: Keys) -> Keys {
  var least = [u32(0); key_count]
  for at in 0..key_count { least[at] = min(a[at], b[key_count - 1 - at]) }
  sort(least)
}

pub inline fn sort(bitonic: Keys) -> Keys {
  exchange<1, 0>(exchange<2, 0>(exchange<4, 0>(exchange<8, 0>(bitonic))))
}

// Orders each pair of keys that are `distance` apart. Those whose index has the bit `falling` go
// into descending order, and the rest into ascending order.
inline fn exchange<distance, falling>(keys: Keys) -> Keys {
  var ordered = [u32(0); key_count]
  for at in 0..key_count {
    other = keys[at ^ distance]
    is_lower = ((at & distance) == 0) == ((at & falling) == 0)
    ordered[at] = if is_lower { min(keys[at], other) } else { max(keys[at], other) }
  }

  ordered
}
