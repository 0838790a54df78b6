// One bit for each position, with searches that pass over 64 marked positions at a time. (The
// library's BitSet can only search forward, for a bit that's set, and can't be told where to stop.)

pub type Marks { words: List<u64> }

pub spec fn Marks.is_marked(self, at: Int) -> Bool {
  opaque

  0 <= at < 64 * @words.size and has_bit(@words[at / 64], at % 64)
}

pub fn Marks.new(size: Size) -> Marks {
  claim result.capacity() >= size
  claim every at: Int { not result.is_marked(at) }

  Marks { words: List.filled(size.ceil_div(64), u64(0)) }
}

pub fn Marks.capacity(self) -> Int { 64 * @words.size }

pub fn Marks.has(self, at: Size) -> Bool {
  claim result == @is_marked(at)

  (@words[at / 64] & bit_for(at)) != 0
}

pub fn Marks.add(edit self, at: Size) {
  claim @capacity() == (old self).capacity()
  claim every other: Int {
    @is_marked(other) == (other == at or (old self).is_marked(other))
  }

  @words[at / 64] |= bit_for(at)
}

pub inline fn Marks.first_unmarked(self, start: Size, end: Size) -> Size? {
  require end <= @capacity()
  claim if result is some(found) { start <= found < end and not @is_marked(found) }
  claim every skipped in start..(result else end) { @is_marked(skipped) }

  var at = start
  while at < end {
    invariant at >= start and every skipped in start..at { @is_marked(skipped) }

    unmarked = ~@words[at / 64] >> (at % 64)
    if unmarked != 0 {
      found = at + unmarked.trailing_zeros()
      return if found < end { found } else { none }
    }

    at += 64 - at % 64
  }

  none
}

pub inline fn Marks.last_unmarked(self, start: Size, end: Size) -> Size? {
  require end <= @capacity()
  claim if result is some(found) { start <= found < end and not @is_marked(found) }
  claim every skipped in (result else start - 1) + 1..end { @is_marked(skipped) }

  var at = end - 1
  while at >= start {
    invariant at < end and every skipped in at + 1..end { @is_marked(skipped) }

    unmarked = ~@words[at / 64] <<% (63 - at % 64)
    proof finds_last_clear_bit(@words[at / 64], at % 64)
    if unmarked != 0 {
      found = at - unmarked.leading_zeros()
      return if found >= start { found } else { none }
    }

    at -= at % 64 + 1
  }

  none
}

fn bit_for(at: Size) -> u64 { u64(1) << (at % 64) }

proof fn finds_last_clear_bit(word: u64, from: Int) {
  require 0 <= from < 64

  spec clear = ~word <<% (63 - from)
  claim if clear != 0 {
    clear.leading_zeros() <= from and not has_bit(word, from - clear.leading_zeros())
  }

  claim every bit in 0..64 {
    if from - clear.leading_zeros() < bit <= from { has_bit(word, bit) }
  }
}
