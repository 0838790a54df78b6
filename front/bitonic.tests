// Each half falls to its fourth key and then rises, as a window's keys do.
fn valleys(keys: Keys) -> Keys {
  var shaped = keys
  for start in [0, 8] {
    shaped[start..start + 8].sort()
    shaped[start..start + 4].reverse()
  }

  shaped
}

test "two valleys are sorted" (keys: Keys) {
  expect sort_halves(valleys(keys)).list() == keys.list().sorted()
}

test "the least keys of two lists are kept, in order" (a: Keys, b: Keys) {
  least = least_of(sort_halves(valleys(a)), sort_halves(valleys(b)))
  expect least.list() == (a.list() + b.list()).sorted()[..key_count].list()
}
