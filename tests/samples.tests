// Sets of homes for tests, most of them with shapes that convex layers find awkward.

import besthomes { Amount, Home, Limits, Rate }
import random { Rng }
import ./plain { Wishes }

pub type Shape =
  | scattered
  | tiny_grid
  | grid
  | one_line
  | one_size
  | parabola
  | nested
  | extreme
  | sliver

// The homes of README.md's example.
pub const four_homes: List<Home> = [
  Home { unit: 101, price: 200_000, area: 40 },
  Home { unit: 102, price: 320_000, area: 70 },
  Home { unit: 202, price: 340_000, area: 70 },
  Home { unit: 301, price: 530_000, area: 100 },
]

pub const tower: List<Home> = four_homes
  + [Home { unit: 203, price: 300_000, area: 55 }, Home { unit: 204, price: 420_000, area: 80 }]

// Units 1 to 1,000, from the cheapest up. That's enough homes for an index to have a front.
pub fn thousand_homes() -> List<Home> {
  numbered(List.filled_by(1000, at => (50 + (at + 1) % 7, 1000 * (at + 1))))
}

// Numbers the homes from 1, in the order of their (area, price) pairs.
pub fn numbered(figures: [(Amount, Amount)]) -> List<Home> {
  List.filled_by(figures.size, at => Home {
    unit: at + 1,
    area: figures[at].0,
    price: figures[at].1,
  })
}

pub fn units(homes: [Home]) -> List<Int> { homes.map(home => home.unit) }

// The unit numbers are shuffled, and include negative ones. A third of the time the figures are
// scaled up too far for a front or a sweep, so that each shape also tests the general code. Another
// third, they're scaled just so far that floats round their products.
pub fn generate(edit rng: Rng, shape: Shape, count: Size) -> List<Home> {
  var numbers = List.filled_by(count, at => 3 * at - 20), homes = List<Home>()
  rng.shuffle(edit numbers)
  scales = [1, rng.between(1 << 30, 1 << 42), 1 << 53]
  scale = if shape is :extreme | :sliver { 1 } else { scales[rng.below(3)] }

  // Floats round the slivers' products from 2^53 up, and the largest are too large for a front.
  lattice = any_lattice(edit rng, rng.between(47, [58, 110][rng.below(2)]))
  for unit in numbers {
    (area, price) = figures_of(edit rng, shape, lattice)
    homes.push(Home { unit, area: scale * area, price: scale * price })
  }

  homes
}

fn figures_of(edit rng: Rng, shape: Shape, lattice: Lattice) -> (Amount, Amount) {
  step = rng.below(21)
  match shape {
    :scattered => (rng.below(1000), rng.below(1000))
    :tiny_grid => (rng.below(3), rng.below(3))
    :grid => (rng.below(9), rng.below(9))
    :one_line => (2 * step, 3 * step)
    :one_size => (50, step)
    :parabola => (step, (step - 8) * (step - 8) + rng.below(2))
    :nested => [(20 - step, 20 + step), (20, 20 - step), (20 + step, 20 + step)][rng.below(3)]
    :extreme => (extreme_amount(edit rng), extreme_amount(edit rng))
    :sliver => lattice.point(rng.below(lattice_size), rng.below(lattice_size))
  }
}

// Two long steps that are as nearly parallel as whole numbers allow. Whether three of the points
// that they reach turn left or right depends on the last few bits of two huge products.
pub type Lattice { short: (Amount, Amount), long: (Amount, Amount) }

pub const lattice_size = 6

// Its farthest point's area times its price is a little over 2^bits, unless that would take a
// price over 2^56.
pub fn any_lattice(edit rng: Rng, bits: Int) -> Lattice {
  var lattice = Lattice { short: (0, 1), long: (1, rng.between(1, 1 << rng.between(1, 20))) }
  loop {
    (area, price) = lattice.point(lattice_size - 1, lattice_size - 1)
    if i128(area) * price >= i128(1) << bits or price >= 1 << 56 { return lattice }
    kept = if rng.chance(0.8) { lattice.long } else { lattice.short }
    lattice = Lattice { short: kept, long: lattice.point(1, 1) }
  }
}

pub fn Lattice.point(self, shorts: Int, longs: Int) -> (Amount, Amount) {
  (shorts * @short.0 + longs * @long.0, shorts * @short.1 + longs * @long.1)
}

// Bowls of up to `width` sizes, one inside another, which make the front's rows long. Their sides
// may be made of straight edges, and many of the homes have twins.
pub fn bowls(edit rng: Rng, width: Size, count: Size) -> List<Home> {
  (edge, depth, rim) = (rng.between(1, 5), 1 << rng.below(6), rng.below(2) * rng.below(12))
  var figures = List<(Amount, Amount)>()
  for _ in 0..count {
    area = rng.below(width)
    corner = area - area % edge
    side = corner * corner + (area - corner) * (2 * corner + edge) + width * (width - area)
    figures.push((area + 1, 20 + side + rng.below(depth)))
  }

  // Cheap homes at the rim hide the bowls, which their sale then uncovers all at once.
  for price in 0..rim { figures.extend([(0, price), (width + 1, price)]) }
  rng.shuffle(edit figures)
  numbered(figures)
}

fn extreme_amount(edit rng: Rng) -> Amount {
  most = Int.max_value()
  [0, most / 2, most - 2, rng.below(most - 2)][rng.below(4)] + rng.below(3)
}

// Half of these are rates at which two of the homes tie or very nearly do, since those are the hard
// ones.
pub fn any_rate(edit rng: Rng, homes: [Home]) -> Rate {
  if rng.chance(0.5)
      and rng.choice(homes) is some(a)
      and rng.choice(homes) is some(b)
      and a.area != b.area {
    tie = Rate((b.price - a.price) * (b.area - a.area).sign(), (b.area - a.area).abs())
    return if rng.chance(0.75) { tie } else { beside(edit rng, tie) }
  }

  match rng.below(8) {
    0 => Rate(0)
    1 => Rate(extreme_amount(edit rng), max(1, extreme_amount(edit rng)))
    2 => Rate([Int.min_value(), -Int.max_value(), Int.max_value()][rng.below(3)])
    else => Rate(rng.between(-20, 40), rng.between(1, 9))
  }
}

// A rate that's a hair above or below this one, if there's room for its figures.
pub fn beside(edit rng: Rng, rate: Rate) -> Rate {
  scale = 1 << rng.below(56)
  price = rate.price.checked_mul(scale)?.checked_add(2 * rng.below(2) - 1) else return rate
  Rate(price, rate.area.checked_mul(scale) else return rate)
}

// Each limit is left out, or is at or just beside one of the homes' own figures.
pub fn any_wishes(edit rng: Rng, homes: [Home]) -> Wishes {
  budget = any_limit(edit rng, homes.map(home => home.price))
  areas = homes.map(home => home.area)
  (one, other) = (any_limit(edit rng, areas), any_limit(edit rng, areas))
  if one is some(high) and other is some(low) and low < high {
    return Wishes { budget, least_area: low, most_area: high }
  }

  Wishes { budget, least_area: one, most_area: other }
}

pub fn limits_of(wishes: Wishes) -> Limits {
  Limits(wishes.budget, wishes.least_area, wishes.most_area)
}

fn any_limit(edit rng: Rng, figures: [Amount]) -> Amount? {
  if rng.chance(0.3) { return none }

  figure = rng.choice(figures) else 0
  Amount.of(try figure.checked_add(rng.between(-1, 1)))
}
