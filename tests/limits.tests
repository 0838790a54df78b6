import besthomes {
  Change, Favorite, Home, Index, Limits, Rate, ReversedAreas, Stretch, either_index,
}
import parallel
import random
import ./plain
import ./samples { Shape, any_rate, any_wishes, generate, limits_of, numbered, tower, units }
import ./suite { Suite }

const most = Int.max_value()

const extremes = [
  Home { unit: 1, price: most, area: most },
  Home { unit: 2, price: most - 1, area: most - 1 },
  Home { unit: 3, price: 0, area: 0 },
]

test "a home fits if it's unsold and within every limit, ends included" {
  var index = either_index(tower)
  expect index.count_within(Limits()) == 6
  expect index.count_within(Limits(budget: 340_000, least_area: 55)) == 3
  expect index.count_within(Limits(budget: 339_999, least_area: 55)) == 2
  expect index.count_within(Limits(least_area: 70, most_area: 70)) == 2
  expect index.count_within(Limits(budget: 250_000, least_area: 70)) == 0
  index.sell(102)
  expect index.count_within(Limits(budget: 450_000)) == 4
}

test "a least area above the most is refused, with both" {
  refusal = ReversedAreas { least_area: 71, most_area: 70 }
  expect Limits(least_area: 71, most_area: 70) fails ReversedAreas { least_area: 71, most_area: 70 }
  expect "{refusal}" == "the least area, 71, is above the most, 70"
}

fn best_ten(index: Index, limits: Limits, rate: Int) -> List<Int> {
  units(index.best_within(limits, Rate(rate), 10))
}

test "a list has only the homes that fit" {
  index = either_index(tower)
  expect best_ten(index, Limits(budget: 340_000, least_area: 55), 5500) == [102, 202, 203]
  expect best_ten(index, Limits(budget: 339_999, least_area: 55), 5500) == [102, 203]
  expect best_ten(index, Limits(), 5500) == [102, 202, 101, 204, 301, 203]
  expect best_ten(index, Limits(budget: 450_000), 8000) == [102, 202, 204, 203, 101]
  expect best_ten(index, Limits(least_area: 70, most_area: 70), 0) == [102, 202]
  expect best_ten(index, Limits(budget: 250_000, least_area: 70), 5500) == []
  expect best_ten(either_index(extremes), Limits(budget: most - 1), 2) == [2, 3]
}

test "a list can be asked for no homes, or for more than there could be" {
  index = either_index(tower)
  expect index.best_within(Limits(), Rate(0), 0) == []
  expect index.best_within(Limits(), Rate(0), Size.max_items()).size == 6
}

// A change's rate, and the unit numbers below, at and above it.
fn brief(change: Change) -> (Rate, Int, Int, Int) {
  (change.rate, change.below.unit, change.at.unit, change.above.unit)
}

test "a favorite's changes name only homes that fit" {
  index = either_index(tower)
  favorite = index.favorite_within(Limits(budget: 450_000), Rate(8000)) else panic("five fit")
  expect favorite.home.unit == 102
  expect favorite.lower.map(brief) == (Rate(4000), 101, 101, 102)
  expect favorite.upper.map(brief) == (Rate(10_000), 102, 102, 204)
}

test "a sale moves the changes within limits" {
  var index = either_index(tower)
  index.sell(102)
  expect index.changes_within(Limits(budget: 450_000)).map(brief)
    == [(Rate(14_000, 3), 101, 101, 202), (Rate(8000), 202, 202, 204)]
}

test "a home that's never anyone else's favorite can be one at every rate" {
  (index, limits) = (either_index(tower), Limits(least_area: 50, most_area: 60))
  expect index.favorite_within(limits, Rate(each(-1000, 0, 9000)))
    == Favorite { home: tower[4], lower: none, upper: none }
  expect index.changes_within(limits) == []
}

test "if nothing fits, there's no favorite and no change" {
  (index, limits) = (either_index(tower), Limits(budget: 250_000, least_area: 70))
  expect index.favorite_within(limits, Rate(5500)) is none and index.changes_within(limits) == []
}

test "the changes within limits are exact for the largest figures" {
  index = either_index(extremes)
  expect index.changes_within(Limits(budget: most - 1)).map(brief) == [(Rate(1), 3, 2, 2)]
  expect index.changes_within(Limits(budget: most)).map(brief) == [(Rate(1), 3, 1, 1)]
}

// The rise, and the unit number that it would get.
fn stretch(index: Index, limits: Limits, rate: Int) -> (Int, Int)? {
  found = try index.stretch(limits, Rate(rate))
  (found.rise, found.home.unit)
}

test "the stretch is to the cheapest home that would be the favorite" {
  index = either_index(tower)
  expect stretch(index, Limits(budget: 450_000), 8000) == (80_000, 301)

  // Unit 203 is cheaper, but scores below 101.
  expect index.favorite_within(Limits(budget: 250_000), Rate(5500))?.home.unit == 101
  expect stretch(index, Limits(budget: 250_000), 5500) == (70_000, 102)
}

test "there's no stretch without a budget, or if no rise would help" {
  index = either_index(tower)
  expect stretch(index, Limits(), 5500) is none
  expect stretch(index, Limits(budget: 250_000, most_area: 69), 5500) is none
  expect stretch(index, Limits(budget: 250_000, least_area: 101), 5500) is none
}

test "if nothing fits, the stretch is to the first home that would" {
  var index = either_index(tower)
  limits = Limits(budget: 250_000, least_area: 70)
  expect stretch(index, limits, 5500) == (70_000, 102)
  index.sell(102)
  expect stretch(index, limits, 5500) == (90_000, 202)
}

test "a dearer home that only ties is a stretch if its unit number is lower" {
  expect stretch(either_index(tower), Limits(budget: 450_000), 7000) is none

  var index = either_index([
    Home { unit: 5, price: 100, area: 10 },
    Home { unit: 3, price: 200, area: 20 },
    Home { unit: 4, price: 200, area: 20 },
  ])
  limits = Limits(budget: 150)
  expect index.favorite_within(limits, Rate(10))?.home.unit == 5
  expect stretch(index, limits, 10) == (50, 3) and stretch(index, limits, 9) is none
  index.sell(3)
  expect stretch(index, limits, 10) == (50, 4) and stretch(index, limits, 9) is none
}

test "the stretch is exact for the largest figures" {
  index = either_index(extremes)
  expect stretch(index, Limits(budget: most - 1), 2) == (1, 1)
  expect index.favorite_within(Limits(budget: 0), Rate(2))?.home.unit == 3
  expect stretch(index, Limits(budget: 0), 2) == (most - 1, 2)
  expect stretch(index, Limits(budget: most), 2) is none
}

test "free homes have changes and stretches at rates of 0 and below" {
  (index, limits) = (either_index(numbered([(0, 300), (30, 0), (50, 0)])), Limits(budget: 0))
  expect index.changes().map(brief) == [(Rate(-10), 1, 1, 2), (Rate(0), 2, 2, 3)]
  for rate in [-11, -10, -9] {
    expect index.favorite_within(limits, Rate(rate))?.home.unit == 2
  }

  expect stretch(index, limits, -11) == (300, 1) and stretch(index, limits, -10) == (300, 1)
  expect stretch(index, limits, -9) is none
}

test "an index with no homes has nothing within any limits" {
  (index, limits) = (either_index([]), Limits(budget: 100))
  expect index.count_within(limits) == 0 and best_ten(index, limits, 5) == []
  expect index.favorite_within(limits, Rate(5)) is none and index.changes_within(limits) == []
  expect stretch(index, limits, 5) is none
}

test "answers within limits match scoring every home that fits, down to the last" (
  seed: u64,
  shape: Shape,
) {
  var rng = random.new(seed)
  count = rng.below(80)
  homes = generate(edit rng, shape, count)
  var suite = Suite(either_index(homes), homes)
  loop {
    (wishes, rate) = (any_wishes(edit rng, homes), any_rate(edit rng, homes))
    (limits, fitting) = (limits_of(wishes), plain.fitting(suite.for_sale, wishes))
    expect suite.index.count_within(limits) == fitting.size

    wanted = [1, rng.below(12), count][rng.below(3)]
    expect suite.index.best_within(limits, rate, wanted) == plain.best(fitting, rate, wanted)

    changes = plain.changes_in_turn(fitting)
    expect suite.index.changes_within(limits) == changes
    for tried in [rate, rng.choice(changes)?.rate else Rate(0)] {
      expect suite.index.favorite_within(limits, tried)
        == plain.favorite_among(fitting, changes, tried)
      expect suite.index.stretch(limits, tried) == plain.stretch(suite.for_sale, wishes, tried)
    }

    if suite.is_sold_out() { break }
    suite.sell_one(edit rng, plain.best(fitting, rate, 1))
  }
}

test "answers within limits are those of a new index of the homes that fit" (
  seed: u64,
  shape: Shape,
) {
  var rng = random.new(seed)
  homes = generate(edit rng, shape, 150)
  (wishes, rate) = (any_wishes(edit rng, homes), any_rate(edit rng, homes))
  (index, limits) = (either_index(homes), limits_of(wishes))
  fresh = Index(plain.fitting(homes, wishes))
  expect index.best_within(limits, rate, 10) == fresh.best(rate, 10)
  expect index.favorite_within(limits, rate) == fresh.favorite(rate)
  expect index.changes_within(limits) == fresh.changes()
}

// This doesn't ask how a stretch is found, only that a buyer who acts on one isn't misled.
test "the stretch buys the home that it names, and any less buys nothing new" (
  seed: u64,
  shape: Shape,
) {
  var rng = random.new(seed)
  homes = generate(edit rng, shape, 60)
  (index, rate) = (either_index(homes), any_rate(edit rng, homes))
  var limits = limits_of(any_wishes(edit rng, homes)).with_budget(0)
  while index.stretch(limits, rate) is some(found) {
    raised = limits.with_budget(limits.budget + found.rise)
    just_short = limits.with_budget(raised.budget - 1)
    before = index.favorite_within(limits, rate)?.home
    expect index.favorite_within(just_short, rate)?.home == before
    expect index.favorite_within(raised, rate)?.home == found.home and found.home != before
    limits = raised
  }

  expect index.best_within(limits, rate, 1) == index.best_within(limits.with_budget(most), rate, 1)
}

type Advice { best: List<Home>, favorite: Favorite?, changes: List<Change>, stretch: Stretch? }

fn advise(index: Index, limits: Limits, rate: Rate) -> Advice {
  Advice {
    best: index.best_within(limits, rate, 10),
    favorite: index.favorite_within(limits, rate),
    changes: index.changes_within(limits),
    stretch: index.stretch(limits, rate),
  }
}

test "buyers who search at once each get what they would alone" (seed: u64, shape: Shape) {
  var rng = random.new(seed)
  homes = generate(edit rng, shape, 60)
  (index, rate) = (either_index(homes), any_rate(edit rng, homes))
  buyers = List.filled_by(8, _ => limits_of(any_wishes(edit rng, homes)))
  expect parallel.map(buyers, limits => advise(index, limits, rate))
    == buyers.map(limits => advise(Index(homes), limits, rate))
  expect index.best(rate, homes.size) == plain.best(homes, rate, homes.size)
}
