// Indexes for tests. Most tests have too few homes to be given a front, and have to try one anyway.

// An index whose front has all the room that it could use.
pub fn with_front(homes: [Home]) -> Index fails BuildError {
  var index = Index(homes)
  arranged = peeling.arrange(homes, Ranges.of(homes))
  index.front = Front.of(index.layers, arranged.runs, arranged.column_ends, room: Size.max_items())
  index
}

// Runs the test twice: on the index that a caller would get, and on one that has a front if it can.
pub fn either_index(homes: [Home]) -> Index fails BuildError {
  if each(false, true) { with_front(homes) } else { Index(homes) }
}
