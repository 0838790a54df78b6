// Inputs that are large enough to fill the front, widen it and outgrow it.

import besthomes { Amount, Home, Index, Rate, with_front }
import random { Rng }
import ./plain
import ./samples { any_rate, bowls, numbered, units }
import ./suite { Suite }

// Sells `count` homes, mostly from among the best, and checks every answer on the way.
fn sell_and_compare(edit rng: Rng, homes: [Home], count: Size) {
  var suite = Suite(with_front(homes), homes)
  for _ in 0..count {
    rate = any_rate(edit rng, suite.for_sale)
    best = plain.best(suite.for_sale, rate, 1 + rng.below(14))
    expect suite.index.best(rate, best.size) == best

    changes = plain.changes_in_turn(suite.for_sale)
    expect suite.index.changes() == changes
    for asked in [rate, rng.choice(changes)?.rate else rate] {
      expect suite.index.favorite(asked) == plain.favorite_among(suite.for_sale, changes, asked)
    }

    suite.sell_one(edit rng, best, chance: 0.8)
  }
}

test "the front is refilled as twenty bowls, one inside another, sell out" (seed: u64) {
  var rng = random.new(seed), figures = List<(Amount, Amount)>()
  for _ in 0..220 {
    area = rng.below(45)
    figures.push((area, (area - 15) * (area - 15) + 3 * rng.below(20) / (1 + rng.below(9))))
  }

  sell_and_compare(edit rng, numbered(figures), figures.size)
}

test "wide layers with straight edges and twins keep their changes as they sell" (seed: u64) {
  var rng = random.new(seed)
  homes = bowls(edit rng, 70, 200)
  sell_and_compare(edit rng, homes, 60)
}

test "a sale may uncover a layer that's too long for the front" {
  // The homes under the bowl hide it, ten layers deep or less.
  width = each(30, 31, 1022, 1023, 8191, 8192)
  var figures: List<(Amount, Amount)> = List.filled_by(width, at => (at + 1, 100 + at * at))
  for price in 0..each(0, 1, 10) { figures.extend([(0, price), (width + 1, price)]) }

  homes = numbered(figures)
  var index = with_front(homes)
  for home in homes[width..] { index.sell(home.unit) }
  expect index.changes().map(change => change.rate)
    == List.filled_by(width - 1, at => Rate(2 * at + 1))
  expect index.best(Rate(41), 10) == plain.best(homes[..width], Rate(41), 10)
}

test "rates that round to the same slope as an edge fall on the right side of it" {
  homes = numbered([(0, 0), (1, 1 << 30), (2, (1 << 31) + 1), (3, (3 << 30) + 3)])
  index = with_front(homes)
  rate = Rate((1 << 32) + each(-1..10), 4)
  expect index.favorite(rate) == plain.favorite(homes, rate)
  expect index.best(rate, 2) == plain.best(homes, rate, 2)
}

test "figures and rates on either side of the front's limits give the same answers" {
  // The figures multiply to about 2^52 or more, and each may be on either side of that itself.
  area = (1 << each(24, 52)) - each(0, 1)
  price = (1 << each(28, 38, 52)) - each(0, 1)
  homes = numbered([(0, 0), (0, price), (1, 1), (area - 1, 5), (area, price), (area, price - 1)])
  index = with_front(homes)
  expect index.changes() == plain.changes(homes)

  // The windows take rates up to 2^52 divided by the figures, and the edges up to 2^52.
  for size in [0, 1, 1 << 12, 1 << 24, (1 << 28) - 16, 1 << 28, 1 << 52, 1 << 53] {
    for rise in [size - 1, size, 1 - size, -size] {
      for run in [1, 3, (1 << 24) - 1, (1 << 52) - 1, (1 << 52) + 1, (1 << 53) + 1] {
        rate = Rate(rise, run)
        expect index.favorite(rate) == plain.favorite(homes, rate)
        expect index.best(rate, 5) == plain.best(homes, rate, 5)
      }
    }
  }
}

// The edge's slope is halfway between two F32s, so a rate whose figures were rounded to F64s could
// round to the wrong side of it.
test "a huge rate that's a hair from an edge falls on the right side of it" (seed: u64) {
  var rng = random.new(seed)
  (rise, run) = ((1 << 24) + 2 * rng.below(1000) + 1, 1 << 24)
  homes = numbered([(0, 0), (run, rise)])
  index = with_front(homes)
  for bits in 26..38 {
    scale = rng.between(1 << bits, 2 << bits)
    rate = Rate(scale * rise + rng.between(-9, 9), scale * run + rng.between(-9, 9))
    expect index.favorite(rate) == plain.favorite(homes, rate)
    expect index.best(rate, 1) == plain.best(homes, rate, 1)
  }
}

test "scores that round to the same float are still told apart" {
  // After the first, each home is a billion behind, and only one ahead of the next.
  var figures: List<(Amount, Amount)> = [(9, 0)]
  for at in 0..each(2, 9, 30) { figures.push(((7 * at) % 19, 1_000_000_000 - at)) }
  homes = numbered(figures)
  expect with_front(homes).best(Rate(0), 10) == plain.best(homes, Rate(0), 10)
}

test "a list may come from far along one layer, on either side of its peak" {
  homes = numbered(List.filled_by(40, at => (at, 7 * at * at + at % 2)))
  rate = Rate(each(-5, 30, 277, 530, 600))
  count = each(4, 5, 9, 10, 15, 16, 41, 65)
  expect with_front(homes).best(rate, count) == plain.best(homes, rate, count)
}

test "a long run of identical homes can be sold in any order" (seed: u64) {
  var rng = random.new(seed)
  sell_and_compare(edit rng, numbered(List.filled_by(140, at => (70 + at / 135, 300))), 140)
}

test "homes that cost nearly 10^15 are told apart by the last digit" {
  index = Index(List.filled_by(2000, at => {
    (unit, area) = (at + 1, 999_000 + (at + 1) % 20)
    Home { unit, area, price: 999_999_999 * area + unit % 101 }
  }))

  expect units(index.best(Rate(999_999_999), 3)) == [101, 202, 303]
  expect units(index.best(Rate(99_999_999_901, 100), 3)) == [1919, 1818, 1717]
}
