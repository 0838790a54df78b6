// One bit for each position, with searches that pass over 64 marked positions at a time. (The
// library's BitSet can only search forward, for a bit that's set, and can't be told where to stop.)

pub type Marks { words: List<u64> }

// None of the positions is marked at first.
pub fn Marks.new(size: Size) -> Marks { Marks { words: List.filled(size.ceil_div(64), u64(0)) } }

pub fn Marks.capacity(self) -> Int { 64 * @words.size }

pub fn Marks.has(self, at: Size) -> Bool { (@words[at / 64] & bit_for(at)) != 0 }

pub fn Marks.add(edit self, at: Size) { @words[at / 64] |= bit_for(at) }

pub inline fn Marks.first_unmarked(self, start: Size, end: Size) -> Size? {
  require end <= @capacity()
  tested claim if result is some(found) { start <= found < end and not @has(found) }
  tested claim every skipped in start..(result else end) { @has(skipped) }

  var at = start
  while at < end {
    unmarked = ~@words[at / 64] >> (at % 64)
    if unmarked != 0 {
      found = at + unmarked.trailing_zeros()
      return if found < end { found } else { none }
    }

    at += 64 - at % 64
  }

  none
}

pub inline fn Marks.last_unmarked(self, start: Size, end: Size) -> Size? {
  require end <= @capacity()
  tested claim if result is some(found) { start <= found < end and not @has(found) }
  tested claim every skipped in (result else start - 1) + 1..end { @has(skipped) }

  var at = end - 1
  while at >= start {
    unmarked = ~@words[at / 64] <<% (63 - at % 64)
    if unmarked != 0 {
      found = at - unmarked.leading_zeros()
      return if found >= start { found } else { none }
    }

    at -= at % 64 + 1
  }

  none
}

fn bit_for(at: Size) -> u64 { u64(1) << (at % 64) }
