// One bit for each position, with searches that pass any number of marked positions in O(log n)
// steps. (The library's BitSet can only search forward, for a bit that's set, a word at a time.)

// `full` marks the words that have every bit set. A few words are as quick to search without it.
pub type Marks { words: List<u64>, full: Box<Marks>? }
  claim if @full is some(full) {
    full.capacity() >= @words.size and every word in 0..@words.size {
      if full.is_marked(word) { @words[word] == u64.max_value() }
    }
  }

const few_words = 64

pub spec fn Marks.is_marked(self, at: Int) -> Bool {
  opaque

  0 <= at < 64 * @words.size and has_bit(@words[at / 64], at % 64)
}

pub fn Marks.new(size: Size) -> Marks {
  claim result.capacity() >= size
  claim every at: Int { not result.is_marked(at) }

  decreases size

  count = size.ceil_div(64)
  full = if count > few_words { Box.of(Marks(count)) } else { none }
  Marks { words: List.filled(count, u64(0)), full }
}

pub fn Marks.capacity(self) -> Int { 64 * @words.size }

pub fn Marks.has(self, at: Size) -> Bool {
  claim result == @is_marked(at)

  (@words[at / 64] & bit_for(at)) != 0
}

pub fn Marks.add(edit self, at: Size) {
  claim @capacity() == (old self).capacity()
  claim every other: Int {
    @is_marked(other) == (other == at or (old self).is_marked(other))
  }

  @words[at / 64] |= bit_for(at)
  if @words[at / 64] == u64.max_value() and edit @full is some(full) { full.add(at / 64) }
}

pub inline fn Marks.first_unmarked(self, start: Size, end: Size) -> Size? {
  require end <= @capacity()
  claim if result is some(found) { start <= found < end and not @is_marked(found) }
  claim every skipped in start..(result else end) { @is_marked(skipped) }

  var at = start
  while at < end {
    invariant at >= start and every skipped in start..at { @is_marked(skipped) }

    unmarked = ~@words[at / 64] >> (at % 64)
    if unmarked != 0 {
      found = at + unmarked.trailing_zeros()
      return if found < end { found } else { none }
    }

    at += 64 - at % 64
    if end - at > 64 { at = 64 * @first_open_word(at / 64, end.ceil_div(64)) }
  }

  none
}

pub inline fn Marks.last_unmarked(self, start: Size, end: Size) -> Size? {
  require end <= @capacity()
  claim if result is some(found) { start <= found < end and not @is_marked(found) }
  claim every skipped in (result else start - 1) + 1..end { @is_marked(skipped) }

  var at = end - 1
  while at >= start {
    invariant at < end and every skipped in at + 1..end { @is_marked(skipped) }

    unmarked = ~@words[at / 64] <<% (63 - at % 64)
    proof finds_last_clear_bit(@words[at / 64], at % 64)
    if unmarked != 0 {
      found = at - unmarked.leading_zeros()
      return if found >= start { found } else { none }
    }

    at -= at % 64 + 1
    if at - start >= 64 { at = 64 * @open_words_end(start / 64, at / 64 + 1) - 1 }
  }

  none
}

// Where these words start once the full ones are passed over.
fn Marks.first_open_word(self, start: Size, end: Size) -> Size {
  require start <= end <= @words.size
  claim start <= result <= end and every at in 64 * start..64 * result { @is_marked(at) }

  full = @full else return start
  full.first_unmarked(start, end) else end
}

// Where they end once the full ones are passed over.
fn Marks.open_words_end(self, start: Size, end: Size) -> Size {
  require start <= end <= @words.size
  claim start <= result <= end and every at in 64 * result..64 * end { @is_marked(at) }

  full = @full else return end
  if full.last_unmarked(start, end) is some(word) { word + 1 } else { start }
}

fn bit_for(at: Size) -> u64 { u64(1) << (at % 64) }

proof fn finds_last_clear_bit(word: u64, from: Int) {
  require 0 <= from < 64

  spec clear = ~word <<% (63 - from)
  claim if clear != 0 {
    clear.leading_zeros() <= from and not has_bit(word, from - clear.leading_zeros())
  }

  claim every bit in 0..64 {
    if from - clear.leading_zeros() < bit <= from { has_bit(word, bit) }
  }
}
