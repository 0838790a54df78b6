import random

test "sweeping gives the same layers as the bridges do" (seed: u64) {
  var rng = random.new(seed)
  sizes = rng.choice([1, 2, 3, 8, 40, 300]) else panic("there are choices")
  prices = rng.choice([1, 2, 5, 30, 1 << 40]) else panic("there are choices")
  (tilt, area_scale) = (rng.below(3), rng.choice([1, 999_999_937]) else panic("there are choices"))
  homes = List.filled_by(rng.below(500), unit => {
    area = area_scale * rng.below(sizes)
    Home { unit, area, price: tilt * area + rng.below(prices) }
  })

  plot = Plot(homes, Ranges.of(homes))
  expect sweeping.suits(plot)
  expect sweeping.peel(plot) == peel_by_bridges(plot)
}
