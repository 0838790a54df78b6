test "both searches find a lone unmarked position, from any range around it" {
  edges = [0, 1, 63, 64, 65, 127, 128, 191, 192, 199]
  lone = edges[each(0..10)]
  var marks = Marks(200)
  for at in 0..200 {
    if at != lone { marks.add(at) }
  }

  for at in 0..200 { expect marks.has(at) == (at != lone) }

  for start in edges {
    for end in edges.map(edge => edge + 1) {
      expected: Size? = if start <= lone < end { lone } else { none }
      expect marks.first_unmarked(start, end) == expected
      expect marks.last_unmarked(start, end) == expected
    }
  }
}
