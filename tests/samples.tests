// Sets of homes for tests, most of them with shapes that convex layers find awkward.

import besthomes { Amount, Home, Rate }
import random { Rng }

pub type Shape = scattered | tiny_grid | grid | one_line | one_size | parabola | nested | extreme

// Numbers the homes from 1, in the order of their (area, price) pairs.
pub fn numbered(figures: [(Amount, Amount)]) -> List<Home> {
  List.filled_by(figures.size, at => Home {
    unit: at + 1,
    area: figures[at].0,
    price: figures[at].1,
  })
}

pub fn units(homes: [Home]) -> List<Int> { homes.map(home => home.unit) }

// The unit numbers are shuffled, and include negative ones. A third of the time the figures are
// scaled up, too far for a front or a sweep, so that each shape also tests the general code.
pub fn generate(edit rng: Rng, shape: Shape, count: Size) -> List<Home> {
  var numbers = List.filled_by(count, at => 3 * at - 20), homes = List<Home>()
  rng.shuffle(edit numbers)
  scale = if shape != :extreme and rng.below(3) == 0 { 1 << 30 } else { 1 }
  for unit in numbers {
    (area, price) = figures_of(edit rng, shape)
    homes.push(Home { unit, area: scale * area, price: scale * price })
  }

  homes
}

fn figures_of(edit rng: Rng, shape: Shape) -> (Amount, Amount) {
  step = rng.below(21)
  match shape {
    :scattered => (rng.below(1000), rng.below(1000))
    :tiny_grid => (rng.below(3), rng.below(3))
    :grid => (rng.below(9), rng.below(9))
    :one_line => (2 * step, 3 * step)
    :one_size => (50, step)
    :parabola => (step, (step - 8) * (step - 8) + rng.below(2))
    :nested => [(20 - step, 20 + step), (20, 20 - step), (20 + step, 20 + step)][rng.below(3)]
    :extreme => (extreme_amount(edit rng), extreme_amount(edit rng))
  }
}

fn extreme_amount(edit rng: Rng) -> Amount {
  most = Int.max_value()
  [0, most / 2, most - 2, rng.below(most - 2)][rng.below(4)] + rng.below(3)
}

// Half of these are rates at which two of the homes tie, since those are the hard ones.
pub fn any_rate(edit rng: Rng, homes: [Home]) -> Rate {
  if rng.chance(0.5)
      and rng.choice(homes) is some(a)
      and rng.choice(homes) is some(b)
      and a.area != b.area {
    return Rate((b.price - a.price) * (b.area - a.area).sign(), (b.area - a.area).abs())
  }

  match rng.below(8) {
    0 => Rate(0)
    1 => Rate(extreme_amount(edit rng), max(1, extreme_amount(edit rng)))
    2 => Rate([Int.min_value(), -Int.max_value(), Int.max_value()][rng.below(3)])
    else => Rate(rng.between(-20, 40), rng.between(1, 9))
  }
}
