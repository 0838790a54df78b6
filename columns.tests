import random
import ./tests/samples { any_lattice, lattice_size }

fn dot_at(point: (Amount, Amount)) -> Dot { Dot { area: F64(point.0), price: F64(point.1) } }

fn expect_exact(left: (Amount, Amount), point: (Amount, Amount), right: (Amount, Amount)) {
  exact = i128(point.1 - left.1) * (right.0 - left.0) <= i128(right.1 - left.1) * (point.0 - left.0)
  expect dot_at(point).reaches(dot_at(left), dot_at(right)) == exact
}

test can_be_dots {
  (1 << 52) - 1, (1 << 52) - 1     => true
  (1 << 26) - 1, 1 << 26           => true
  (1 << 52) - 1, 0                 => true
  1 << 52, 0                       => false
  0, 1 << 52                       => false
  Int.max_value(), Int.max_value() => false
}

// The sizes go well past the limit, so that this fails if it's ever raised too far.
test "points that can be dots are put on the right side of a line, however near" (seed: u64) {
  var rng = random.new(seed)
  for bits in 48..112 {
    lattice = any_lattice(edit rng, bits)
    (area, price) = lattice.point(lattice_size - 1, lattice_size - 1)
    if not can_be_dots(area, price) { continue }

    for _ in 0..40 {
      points =
        List.filled_by(3, _ => lattice.point(rng.below(lattice_size), rng.below(lattice_size)))
      expect_exact(points[0], points[1], points[2])
    }
  }
}

test "a point that misses a line by the least amount is told apart, at the very limit" {
  side = (1 << each(26, 27, 52)) - 1
  for area in side - 2..=side {
    for price in side - 3..=side {
      expect_exact((0, 0), (area, price), (side, side - 1))
      expect_exact((0, side), (area, side - price), (side, 1))
    }
  }
}
