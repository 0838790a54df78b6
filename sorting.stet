// Sorts the positions of homes, on several cores, with little more room than the answer takes.
//
// Positions are first dealt into buckets by the top bits of a key. Each bucket is then small enough
// to sort in the cache, as plain numbers that have the rest of the key above the position.

import parallel
import sorted/numbers
import ./scoring { Home }

// The least and the greatest of one of the homes' numbers.
pub data Range { low: Int = Int.max_value(), high: Int = Int.min_value() }

pub data Ranges { unit: Range = Range {}, price: Range = Range {}, area: Range = Range {} }

pub fn Ranges.of(homes: [Home]) -> Ranges {
  var all = Ranges {}
  for part in parallel.filled_by(
    homes.size.ceil_div(chunk_size),
    at => scan(homes.chunk_up_to(at, chunk_size)),
  ) {
    all = Ranges {
      unit: all.unit.joined(part.unit),
      price: all.price.joined(part.price),
      area: all.area.joined(part.area),
    }
  }

  all
}

fn scan(homes: [Home]) -> Ranges {
  var unit = Range {}, price = Range {}, area = Range {}
  for home in homes {
    unit = unit.joined(Range { low: home.unit, high: home.unit })
    price = price.joined(Range { low: home.price, high: home.price })
    area = area.joined(Range { low: home.area, high: home.area })
  }

  Ranges { unit, price, area }
}

inline fn Range.joined(self, other: Range) -> Range {
  Range { low: min(@low, other.low), high: max(@high, other.high) }
}

// One of a key's parts, which starts `offset` bits below the top. Bits that don't fit are dropped.
type Field { low: Int, up: Shift, down: Shift, mask: u64, width: Int }
type Shift = Int where 0 <= it < 64

fn Field.new(range: Range, offset: Int) -> Field {
  width = u64(max(i128(range.high) - range.low, 0)).bit_width()
  if width == 0 or offset >= 64 {
    return Field { low: range.low, up: 0, down: 0, mask: 0, width }
  }

  Field { low: range.low, up: 64 - width, down: offset, mask: u64.max_value(), width }
}

// The distance from `low` can be too large for an Int, but it always fits in a u64.
inline fn Field.of(self, n: Int) -> u64 { ((u64.wrap(n -% @low) <<% @up) >> @down) & @mask }

// The positions of the homes by area, then by price and then by unit number.
pub fn by_figures(homes: [Home], ranges: Ranges) -> List<u32> {
  area = Field(ranges.area, 0)
  price = Field(ranges.price, area.width)
  unit = Field(ranges.unit, area.width + price.width)
  sorted_positions(
    homes,
    home => area.of(home.area) | price.of(home.price) | unit.of(home.unit),
    (edit level) => level.sort_by(at => (homes[at].area, homes[at].price, homes[at].unit)),
  )
}

pub data Repeated { unit: Int }

// The positions of the homes by unit number. If some are repeated, it fails with the lowest.
pub fn by_unit(homes: [Home], ranges: Ranges) -> List<u32> fails Repeated {
  unit = Field(ranges.unit, 0)
  sorted_positions(
    homes,
    home => unit.of(home.unit),
    (edit level) => {
      level.sort_by_int(at => homes[at].unit)
      for at in 1..level.size {
        if homes[level[at]].unit == homes[level[at - 1]].unit {
          fail Repeated { unit: homes[level[at]].unit }
        }
      }
    },
  )
}

// A chunk is one core's share of the homes at a time, and a u16 can pick out any home in it.
const chunk_size = 1 << 16
const max_bucket_bits = 11

// Sorts by as many of the key's top bits as fit beside a position. `settle` then has to finish each
// stretch of positions in which those are level.
inline fn sorted_positions<E>(
  homes: [Home],
  key: pure fn(Home) -> u64,
  settle: pure fn(edit [u32]) fails E,
) -> List<u32> fails E {
  position_bits = homes.size.bit_width()
  bucket_bits = (position_bits - 9).clamp(1, max_bucket_bits)
  buckets = 1 << bucket_bits
  chunks = homes.size.ceil_div(chunk_size)

  // Each chunk lists its own homes by bucket, and says where in that list each bucket starts.
  var dealt = List.filled(homes.size, u16(0)), starts = List.filled(chunks * (buckets + 1), u32(0))
  parallel.each_index(chunks, chunk => {
    edit own_dealt = dealt.chunk_up_to(chunk, chunk_size)
    edit own_starts = starts.chunk(chunk, buckets + 1)
    own_buckets =
      homes.chunk_up_to(chunk, chunk_size).map(home => u16(key(home) >> (64 - bucket_bits)))
    deal(own_buckets, edit own_dealt, edit own_starts)
  })

  // A part is a set of buckets that one core sorts.
  part_size = buckets.ceil_div(max(2 * chunks - 1, 1))
  bounds = List.filled_by(buckets.ceil_div(part_size) + 1, part => {
    var before = 0
    for chunk in 0..chunks {
      before += starts[chunk * (buckets + 1) + min(part * part_size, buckets)]
    }

    before
  })

  var sorted = List.filled(homes.size, u32(0))
  parallel.parts(edit sorted, bounds, (part, edit positions) => {
    var packed = List<u64>(), done = 0
    for bucket in part * part_size..min((part + 1) * part_size, buckets) {
      packed.clear()
      for chunk in 0..chunks {
        own = starts.chunk(chunk, buckets + 1)
        for offset in dealt[
          chunk * chunk_size + own[bucket]..chunk * chunk_size + own[bucket + 1]
        ] {
          position = chunk * chunk_size + offset
          homes.prefetch(position)
          packed.push(u64(position))
        }
      }

      for edit item in packed {
        item |= (key(homes[Int(item)]) <<% bucket_bits) >> position_bits << position_bits
      }

      numbers.sort_u64s(edit packed)
      unpack(
        packed,
        position_bits,
        edit positions[done..done + packed.size],
        (edit level) => settle(edit level),
      )
      done += packed.size
    }
  })

  sorted
}

// A counting sort of the offsets in a chunk, given the bucket of each.
fn deal(buckets: [u16], edit dealt: [u16], edit starts: [u32]) {
  for bucket in buckets { starts[bucket] += 1 }
  for bucket in 1..starts.size { starts[bucket] += starts[bucket - 1] }
  for offset, bucket in reverse buckets {
    starts[bucket] -= 1
    dealt[starts[bucket]] = u16(offset)
  }
}

inline fn unpack<E>(
  packed: [u64],
  position_bits: Shift,
  edit positions: [u32],
  settle: fn(edit [u32]) fails E,
) fails E {
  mask = (u64(1) << position_bits) - 1
  for at, item in packed { positions[at] = u32(item & mask) }

  var at = 1
  while at < packed.size {
    if (packed[at] ^ packed[at - 1]) <= mask {
      start = at - 1
      while at < packed.size and (packed[at] ^ packed[start]) <= mask { at += 1 }
      settle(edit positions[start..at])
    }

    at += 1
  }
}
