import besthomes { Change, Favorite, Rate, either_index }
import random
import ./plain
import ./samples { Shape, any_rate, four_homes, generate, numbered }
import ./suite { Suite }

test "a favorite comes with the rates that would replace it" {
  (small, middle, large) = (four_homes[0], four_homes[1], four_homes[3])
  lower = Change { rate: Rate(4000), below: small, at: small, above: middle }
  upper = Change { rate: Rate(7000), below: middle, at: middle, above: large }
  index = either_index(four_homes)
  expect index.changes() == [lower, upper]
  expect index.favorite(Rate(5000)) == Favorite { home: middle, lower, upper }
  expect index.favorite(Rate(4000)) == Favorite { home: small, lower: none, upper: lower }
  expect index.favorite(Rate(7001)) == Favorite { home: large, lower: upper, upper: none }
}

test "a sale moves the changes to the home that was behind it" {
  var index = either_index(four_homes)
  index.sell(102)
  expect index.changes().map(change => change.rate) == [Rate(14_000, 3), Rate(19_000, 3)]
}

test "a home in the middle of an edge can be the favorite at just one rate" {
  homes = numbered([(60, 300), (40, 200), (80, 400)])
  change = Change { rate: Rate(5), below: homes[1], at: homes[0], above: homes[2] }
  expect either_index(homes).favorite(Rate(5))
    == Favorite { home: homes[0], lower: change, upper: change }
}

test "the steepest changes that the figures allow are found" {
  most = Int.max_value()
  index = either_index(numbered([(0, most), (1, 0), (2, most)]))
  expect index.changes().map(change => change.rate) == [Rate(-most), Rate(most)]
}

test "homes of one size have a favorite that never changes, until none is left" {
  homes = numbered([(70, 400), (70, 300)])
  var index = either_index(homes)
  expect index.favorite(Rate(5)) == Favorite { home: homes[1], lower: none, upper: none }
  for unit in 1..=2 { index.sell(unit) }
  expect index.favorite(Rate(5)) is none and index.changes() == []
}

test "the changes match trying every pair of unsold homes" (seed: u64, shape: Shape) {
  var rng = random.new(seed)
  count = rng.below(40)
  homes = generate(edit rng, shape, count)
  var suite = Suite(either_index(homes), homes)
  while not suite.is_sold_out() {
    changes = suite.index.changes()
    expect changes == plain.changes(suite.for_sale)
    expect changes == plain.changes_in_turn(suite.for_sale)

    at_a_change = rng.choice(changes)?.rate else Rate(0)
    for rate in [any_rate(edit rng, suite.for_sale), at_a_change] {
      expect suite.index.favorite(rate) == plain.favorite(suite.for_sale, rate)
    }

    suite.sell_one(edit rng, plain.best(suite.for_sale, at_a_change, 1))
  }
}

// This doesn't ask what a change should be, only that a buyer who relies on one isn't misled.
test "a buyer's favorite holds inside its rates, and not outside them" (seed: u64, shape: Shape) {
  var rng = random.new(seed)
  homes = generate(edit rng, shape, 60)
  favorite = either_index(homes).favorite(any_rate(edit rng, homes)) else panic("there are homes")
  for _ in 0..40 {
    rate = any_rate(edit rng, homes)
    winner = plain.best(homes, rate, 1)[0]
    if [favorite.lower, favorite.upper].first_where(end => end?.rate == rate) is some(end) {
      expect end?.at == winner
    } else {
      is_too_low = favorite.lower is some(lower) and rate.is_below(lower.rate)
      is_too_high = favorite.upper is some(upper) and upper.rate.is_below(rate)
      expect (winner == favorite.home) == (not is_too_low and not is_too_high)
    }
  }
}
