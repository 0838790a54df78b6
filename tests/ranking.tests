import besthomes { Rate, either_index }
import random
import ./plain
import ./samples { Shape, any_rate, four_homes, generate, numbered, units }

test "the more that space is worth, the larger the best homes are" {
  index = either_index(four_homes)
  expect units(index.best(Rate(1000), 3)) == [101, 102, 202]
  expect units(index.best(Rate(5500), 3)) == [102, 202, 101]
  expect units(index.best(Rate(9000), 3)) == [301, 102, 202]
}

test "a tie goes to the lower unit number, even in another layer" {
  // Unit 1 is in the middle of a diamond, level in price with units 2 and 3.
  index = either_index(numbered([(5, 5), (9, 5), (1, 5), (5, 1), (5, 9)]))
  expect index.layer_count() == 2
  expect units(index.best(Rate(0), 2)) == [4, 1]
  expect units(index.best(Rate(0), 5)) == [4, 1, 2, 3, 5]
}

test "a tie along an edge can be won in its middle" {
  index = either_index(numbered([(60, 300), (80, 400), (40, 200), (60, 900)]))
  expect units(index.best(Rate(5), 1)) == [1]
}

test "a tower of identical homes is listed in order" {
  index = either_index(numbered(List.filled(100, (70, 300))).reversed())
  expect units(index.best(Rate(5), 3)) == [1, 2, 3]
  expect index.best(Rate(5), 1000).size == 100
}

test "asking for nothing, or of nothing, gives nothing" {
  expect either_index(numbered([(70, 300)])).best(Rate(5), 0) == []
  expect either_index([]).best(Rate(5), 3) == []
}

test "the ranking matches scoring every home" (seed: u64, shape: Shape) {
  var rng = random.new(seed)
  count = rng.below(150)
  homes = generate(edit rng, shape, count)
  index = either_index(homes)
  for _ in 0..10 {
    rate = any_rate(edit rng, homes)
    wanted = [1, rng.below(12), count + 1][rng.below(3)]
    expect index.best(rate, wanted) == plain.best(homes, rate, wanted)
  }
}
