// Sorts the positions of homes, on several cores, with little more room than the answer takes.
//
// Positions are first dealt into buckets by the top bits of a key. Each bucket is then small enough
// to sort in the cache, as plain numbers that have the rest of the key above the position.

import parallel
import sorted/numbers
import ./scoring { Home }

// The least and the greatest of one of the homes' numbers.
pub data Range { low: Int = Int.max_value(), high: Int = Int.min_value() }

pub data Ranges { unit: Range = Range {}, price: Range = Range {}, area: Range = Range {} }

pub fn Ranges.of(homes: [Home]) -> Ranges {
  chunks = homes.size.ceil_div(chunk_size)
  var all = Ranges {}
  for part in parallel.filled_by(chunks, chunk => scan(homes.chunk_up_to(chunk, chunk_size))) {
    all = Ranges {
      unit: all.unit.joined(part.unit),
      price: all.price.joined(part.price),
      area: all.area.joined(part.area),
    }
  }

  all
}

fn scan(homes: [Home]) -> Ranges {
  var unit = Range {}, price = Range {}, area = Range {}
  for home in homes {
    unit = unit.joined(Range { low: home.unit, high: home.unit })
    price = price.joined(Range { low: home.price, high: home.price })
    area = area.joined(Range { low: home.area, high: home.area })
  }

  Ranges { unit, price, area }
}

inline fn Range.joined(self, other: Range) -> Range {
  Range { low: min(@low, other.low), high: max(@high, other.high) }
}

// One of a key's parts, which starts `offset` bits below the top. Bits that don't fit are dropped.
type Field { low: Int, up: Shift, down: Shift, mask: u64, width: Int }
type Shift = Int where 0 <= it < 64

fn Field.new(range: Range, offset: Int) -> Field {
  width = u64(max(i128(range.high) - range.low, 0)).bit_width()
  if width == 0 or offset >= 64 {
    return Field { low: range.low, up: 0, down: 0, mask: 0, width }
  }

  Field { low: range.low, up: 64 - width, down: offset, mask: u64.max_value(), width }
}

// The distance from `low` can be too large for an Int, but it always fits in a u64.
inline fn Field.of(self, n: Int) -> u64 { ((u64.wrap(n -% @low) <<% @up) >> @down) & @mask }

// The positions of the homes by area, then by price and then by unit number.
pub fn by_figures(homes: [Home], ranges: Ranges) -> List<u32> {
  area = Field(ranges.area, 0)
  price = Field(ranges.price, area.width)
  unit = Field(ranges.unit, area.width + price.width)
  sorted_positions(
    homes,
    home => area.of(home.area) | price.of(home.price) | unit.of(home.unit),
    (edit level) => level.sort_by(at => (homes[at].area, homes[at].price, homes[at].unit)),
  )
}

pub data Repeated { unit: Int }

// The positions of the homes by unit number. If some are repeated, it fails with the lowest.
pub fn by_unit(homes: [Home], ranges: Ranges) -> List<u32> fails Repeated {
  unit = Field(ranges.unit, 0)
  sorted_positions(
    homes,
    home => unit.of(home.unit),
    (edit level) => settle_units(homes, edit level),
  )
}

fn settle_units(homes: [Home], edit positions: [u32]) fails Repeated {
  positions.sort_by_int(at => homes[at].unit)
  for at in 1..positions.size {
    unit = homes[positions[at]].unit
    if unit == homes[positions[at - 1]].unit { fail Repeated { unit } }
  }
}

// A chunk is one core's share of the homes at a time, and a u16 can pick out any home in it.
const chunk_size = 1 << 16
const max_bucket_bits = 11

// Sorts by as many of the key's top bits as fit beside a position. `settle` then has to finish each
// range of positions in which those are level.
inline fn sorted_positions<E>(
  homes: [Home],
  key: pure fn(Home) -> u64,
  settle: pure fn(edit [u32]) fails E,
) -> List<u32> fails E {
  position_bits = homes.size.bit_width()
  bucket_bits = (position_bits - 9).clamp(1, max_bucket_bits)
  buckets = 1 << bucket_bits
  dealt = Dealt(homes, buckets, home => u16(key(home) >> (64 - bucket_bits)))

  // A part is a range of buckets that one core sorts. A single chunk isn't worth a second core.
  part_size = buckets.ceil_div(max(2 * dealt.chunks - 1, 1))
  parts = buckets.ceil_div(part_size)
  bounds = List.filled_by(parts + 1, part => dealt.count_before(min(part * part_size, buckets)))

  var sorted = List.filled(homes.size, u32(0))
  parallel.parts(edit sorted, bounds, (part, edit positions) => {
    var packed = List<u64>(), done = 0
    for bucket in part * part_size..min((part + 1) * part_size, buckets) {
      dealt.list(homes, bucket, edit packed)
      for edit item in packed {
        item |= (key(homes[Int(item)]) <<% bucket_bits) >> position_bits << position_bits
      }

      numbers.sort_u64s(edit packed)
      edit own = positions[done..done + packed.size]
      unpack(packed, position_bits, edit own, (edit level) => settle(edit level))
      done += packed.size
    }
  })

  sorted
}

// Each chunk lists the offsets of its own homes by bucket, and has a row of `starts` to say where
// in that list each bucket starts, and where the last one ends.
type Dealt { offsets: List<u16>, starts: List<u32>, chunks: Size, row_size: Size }

inline fn Dealt.new(homes: [Home], buckets: Size, bucket_of: pure fn(Home) -> u16) -> Dealt {
  (chunks, row_size) = (homes.size.ceil_div(chunk_size), buckets + 1)
  var offsets = List.filled(homes.size, u16(0)), starts = List.filled(chunks * row_size, u32(0))
  parallel.each_index(chunks, chunk => {
    edit own_offsets = offsets.chunk_up_to(chunk, chunk_size)
    edit own_starts = starts.chunk(chunk, row_size)
    own_buckets = homes.chunk_up_to(chunk, chunk_size).map(home => bucket_of(home))
    deal(own_buckets, edit own_offsets, edit own_starts)
  })

  Dealt { offsets, starts, chunks, row_size }
}

// A counting sort of the offsets in a chunk, given the bucket of each.
fn deal(buckets: [u16], edit offsets: [u16], edit starts: [u32]) {
  for bucket in buckets { starts[bucket] += 1 }
  for bucket in 1..starts.size { starts[bucket] += starts[bucket - 1] }
  for offset, bucket in reverse buckets {
    starts[bucket] -= 1
    offsets[starts[bucket]] = u16(offset)
  }
}

fn Dealt.count_before(self, bucket: Size) -> Int {
  var count = 0
  for chunk in 0..@chunks { count += @starts[chunk * @row_size + bucket] }
  count
}

// Replaces `positions` with those in a bucket, and starts to fetch their homes.
inline fn Dealt.list(self, homes: [Home], bucket: Size, edit positions: List<u64>) {
  positions.clear()
  for chunk in 0..@chunks {
    starts = @starts.chunk(chunk, @row_size)
    for offset in @offsets.chunk_up_to(chunk, chunk_size)[starts[bucket]..starts[bucket + 1]] {
      homes.prefetch(chunk * chunk_size + offset)
      positions.push(u64(chunk * chunk_size + offset))
    }
  }
}

// Writes out the positions of sorted items, and settles each range whose keys are level.
inline fn unpack<E>(
  packed: [u64],
  position_bits: Shift,
  edit positions: [u32],
  settle: fn(edit [u32]) fails E,
) fails E {
  mask = (u64(1) << position_bits) - 1
  for at, item in packed { positions[at] = u32(item & mask) }

  var at = 1
  while at < packed.size {
    if (packed[at] ^ packed[at - 1]) <= mask {
      start = at - 1
      while at < packed.size and (packed[at] ^ packed[start]) <= mask { at += 1 }
      settle(edit positions[start..at])
    }

    at += 1
  }
}
