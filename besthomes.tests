// Tests that look inside an index, for what its answers alone wouldn't show.

import random
import ./tests/samples { Shape, generate }

// The searches' proofs take this for granted, so it's tried here in their own words.
fn peeled(homes: [Home]) -> Index {
  tested claim if succeeds { result.is_peeled() }

  Index(homes)
}

test "a new index's layers are convex and nested, as the proofs need" (seed: u64, shape: Shape) {
  var rng = random.new(seed)
  count = rng.below(50)
  expect peeled(generate(edit rng, shape, count)).for_sale().size == count
}
