import besthomes { Home, Index, Limits, ReversedAreas, either_index }
import random
import ./plain { Wishes }
import ./samples { Shape, any_rate, any_wishes, generate }

const tower = [
  Home { unit: 101, price: 200_000, area: 40 },
  Home { unit: 102, price: 320_000, area: 70 },
  Home { unit: 202, price: 340_000, area: 70 },
  Home { unit: 203, price: 300_000, area: 55 },
  Home { unit: 204, price: 420_000, area: 80 },
  Home { unit: 301, price: 530_000, area: 100 },
]

test "a home fits if it's unsold and within every limit, ends included" {
  var index = either_index(tower)
  expect index.count_within(Limits()) == 6
  expect index.count_within(Limits(budget: 340_000, least_area: 55)) == 3
  expect index.count_within(Limits(budget: 339_999, least_area: 55)) == 2
  expect index.count_within(Limits(least_area: 70, most_area: 70)) == 2
  expect index.count_within(Limits(budget: 250_000, least_area: 70)) == 0
  index.sell(102)
  expect index.count_within(Limits(budget: 450_000)) == 4
}

test "a least area above the most is refused, with both" {
  refusal = ReversedAreas { least_area: 71, most_area: 70 }
  expect Limits(least_area: 71, most_area: 70) fails ReversedAreas { least_area: 71, most_area: 70 }
  expect "{refusal}" == "the least area, 71, is above the most, 70"
}

fn limits_of(wishes: Wishes) -> Limits {
  Limits(wishes.budget, wishes.least_area, wishes.most_area)
}

test "answers within limits match scoring every home that fits, down to the last" (
  seed: u64,
  shape: Shape,
) {
  var rng = random.new(seed)
  count = rng.below(80)
  homes = generate(edit rng, shape, count)
  var index = either_index(homes), for_sale = copy homes
  loop {
    (wishes, rate) = (any_wishes(edit rng, homes), any_rate(edit rng, homes))
    (limits, fitting) = (limits_of(wishes), plain.fitting(for_sale, wishes))
    expect index.count_within(limits) == fitting.size

    anyone = rng.choice(for_sale) else break
    sold = if rng.chance(0.7) { plain.best(fitting, rate, 1).first() else anyone } else { anyone }
    index.sell(sold.unit)
    for_sale.retain(home => home != sold)
  }
}
