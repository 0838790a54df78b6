import besthomes { BuildError, Index, Limits, Rate, SaleError, either_index }
import random
import ./plain
import ./samples { Shape, any_rate, generate, numbered, thousand_homes, units }
import ./suite { Suite }

test "a sold corner doesn't hide the home behind it" {
  var index = either_index(numbered([(5, 1), (1, 9), (9, 9), (5, 2)]))
  expect index.layer_count() == 2
  index.sell(1)
  expect units(index.best(Rate(0), 1)) == [4]
}

test "the search goes on through a layer that's sold out" {
  var index = either_index(numbered([(5, 1), (1, 9), (9, 9), (5, 2)]))
  for unit in 1..=3 { index.sell(unit) }
  expect units(index.best(Rate(3), 9)) == [4]
  index.sell(4)
  expect index.best(Rate(3), 9) == []
}

test "selling some identical homes leaves the others" {
  var index = either_index(numbered(List.filled(200, (70, 300))))
  for unit in 1..=199 {
    if unit != 70 { index.sell(unit) }
  }

  expect units(index.best(Rate(5), 9)) == [70, 200]
}

test "a sale is refused if the home is unknown or already sold" {
  var index = either_index(numbered([(40, 200), (70, 300)]))
  index.sell(2)
  expect index.sell(2) fails :already_sold(2)
  expect index.sell(0) fails :unknown_unit(0)
  expect index.sell(3) fails :unknown_unit(3)
  expect [0, 1, 2, 3].filter(unit => index.is_for_sale(unit)) == [1]
}

test "a sale in one copy of an index leaves the other as it was" {
  var original = Index(thousand_homes()), other = copy original
  for unit in 1..=500 { other.sell(unit) }
  for unit in [2, 502] { original.sell(unit) }
  expect units(original.best(Rate(0), 3)) == [1, 3, 4]
  expect units(other.best(Rate(0), 3)) == [501, 502, 503]

  limits = Limits(budget: 600_000)
  expect original.count_within(limits) == 598 and other.count_within(limits) == 100
}

test "the ranking matches scoring every unsold home, down to the last" (seed: u64, shape: Shape) {
  var rng = random.new(seed)
  count = rng.below(150)
  homes = generate(edit rng, shape, count)
  var suite = Suite(either_index(homes), homes)
  while not suite.is_sold_out() {
    rate = any_rate(edit rng, homes)
    wanted = [1, 1 + rng.below(12), count][rng.below(3)]
    best = suite.index.best(rate, wanted)
    expect best == plain.best(suite.for_sale, rate, wanted)

    suite.sell_one(edit rng, best[..1])
    expect suite.index.for_sale() == suite.for_sale
  }
}

test "a refusal names the unit" {
  expect "{SaleError.unknown_unit(7)}" == "no home has the unit number 7"
  expect "{SaleError.already_sold(7)}" == "unit 7 is already sold"
  expect "{BuildError.repeated_unit(7)}" == "more than one home has the unit number 7"
}

// A sale looks for its home in the front's hints first, and `is_for_sale` doesn't.
test "a sale works just when the home is for sale, and takes only it away" (
  seed: u64,
  shape: Shape,
) {
  var rng = random.new(seed)
  count = rng.below(50)
  var index = either_index(generate(edit rng, shape, count))
  tried = List.filled_by(3 * count + 3, at => at - 21)
  for _ in 0..2 * count {
    unit = if rng.chance(0.3) {
      index.best(Rate(1), 1).first()?.unit else 0
    } else {
      tried[rng.below(tried.size)]
    }

    before = tried.filter(each => index.is_for_sale(each))
    var is_sold = true
    index.sell(unit) catch _ { is_sold = false }
    expect is_sold == before.has(unit)
    expect tried.filter(each => index.is_for_sale(each)) == before.filter(each => each != unit)
  }
}
