import random { Rng }

test "both searches find a lone unmarked position, from any range around it" {
  edges = [0, 1, 63, 64, 65, 127, 128, 191, 192, 199]
  lone = edges[each(0..10)]
  var marks = Marks(200)
  for at in 0..200 {
    if at != lone { marks.add(at) }
  }

  for at in 0..200 { expect marks.has(at) == (at != lone) }

  for start in edges {
    for end in edges.map(edge => edge + 1) {
      expected: Size? = if start <= lone < end { lone } else { none }
      expect marks.first_unmarked(start, end) == expected
      expect marks.last_unmarked(start, end) == expected
    }
  }
}

test "both searches pass full words at every level, and stop where they're told" (seed: u64) {
  var rng = random.new(seed)
  size = rng.choice([4096, 4097, 9000, 262_145]) else panic("there are choices")
  open = List.filled_by(rng.below(5), _ => near_edge(edit rng, size - 1)).sorted()
  var marks = Marks(size)
  for at in 0..size {
    if not open.has(at) { marks.add(at) }
  }

  for _ in 0..40 {
    (start, end) = (near_edge(edit rng, size), near_edge(edit rng, size))
    expect marks.first_unmarked(start, end) == open.first_where(at => start <= at < end)
    expect marks.last_unmarked(start, end) == open.last_where(at => start <= at < end)
  }
}

// A position up to `most`, which is usually at or beside the start of a word at some level.
fn near_edge(edit rng: Rng, most: Size) -> Size {
  step = 1 << (6 * rng.below(4))
  (rng.below(most / step + 2) * step + rng.between(-1, 1)).clamp(0, most)
}
