// Tests that look inside an index, for what its answers alone wouldn't show.

import random
import ./tests/samples { Shape, generate, numbered }

// The searches' proofs take this for granted, so it's tried here in their own words.
fn peeled(homes: [Home]) -> Index {
  tested claim if succeeds { result.is_peeled() }

  Index(homes)
}

test "a new index's layers are convex and nested, as the proofs need" (seed: u64, shape: Shape) {
  var rng = random.new(seed)
  count = rng.below(50)
  expect peeled(generate(edit rng, shape, count)).for_sale().size == count
}

test "there's a front up to the limit on figures, and none beyond it" {
  area_bits = each(0, 1, 24, 26, 51, 52)
  (area, price) = ((1 << area_bits) - 1, (1 << (52 - area_bits)) - 1)
  expect Index(numbered([(0, 0), (area, price)])).front is not none
  expect Index(numbered([(0, 0), (area + 1, price)])).front is none
  expect Index(numbered([(0, 0), (area, price + 1)])).front is none
}
