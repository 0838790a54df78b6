// Remembers where the front's homes are, since those are the ones that sell. That saves a sale from
// a binary search by unit number, each of whose steps may miss the cache twice.

import ../scoring { Home }

// That's several times as many slots as the front of a million homes has homes.
const max_bits = 14

// Each unit number has one slot, which keeps the position that was last put in it.
pub type Hints { slots: List<u32>, shift: Int where 64 - max_bits <= it < 64 }

pub fn Hints.new(home_count: Size) -> Hints {
  bits = home_count.bit_width().clamp(1, max_bits)
  Hints { slots: List.filled(1 << bits, u32(0)), shift: 64 - bits }
}

pub inline fn Hints.add(edit self, homes: [Home], position: u32) {
  @slots[@slot_of(homes[position].unit)] = position
}

// The position of the home with this unit number, if it's remembered.
pub inline fn Hints.find(self, homes: [Home], unit: Int) -> Size? {
  position = @slots[@slot_of(unit)]
  if homes.get(position)?.unit == unit { position } else { none }
}

// This is Fibonacci hashing, which spreads numbers that follow a pattern.
inline fn Hints.slot_of(self, unit: Int) -> Size {
  Int((u64.wrap(unit) *% 0x9e37_79b9_7f4a_7c15) >> @shift)
}
