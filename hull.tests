import random

fn points_at(figures: [(Amount, Amount)]) -> List<Point> {
  figures.map(((area, price)) => Point { area, price })
}

test "each half keeps the points in the middle of its edges" {
  square = points_at([(0, 0), (0, 1), (0, 2), (1, 0), (1, 1), (1, 2), (2, 0), (2, 1), (2, 2)])
  expect HalfHull(square, :lower).outline() == [0, 3, 6, 7, 8]
  expect HalfHull(square, :upper).outline() == [0, 1, 2, 5, 8]
}

test "removing a corner uncovers the points behind it" {
  points = points_at([(0, 9), (2, 6), (3, 0), (4, 6), (6, 9)])
  var hull = HalfHull(points, :lower)
  expect hull.outline() == [0, 2, 4]
  hull.remove([2])
  expect hull.outline() == [0, 1, 3, 4]
  hull.remove([0, 1, 3, 4])
  expect hull.outline() == []
}

// Andrew's monotone chain, from scratch.
fn plain_outline(points: [Point], kept: [u32], half: Half) -> List<u32> {
  var chain = List<u32>()
  for at in kept {
    while chain.size >= 2 {
      (a, b, c) = (points[chain[chain.size - 2]], points[chain[chain.size - 1]], points[at])
      turn = (b.area - a.area) * (c.price - b.price) - (b.price - a.price) * (c.area - b.area)
      if (half == :lower and turn >= 0) or (half == :upper and turn <= 0) { break }
      _ = chain.pop()
    }

    chain.push(at)
  }

  chain
}

test "it matches a hull that's made anew after each removal" (seed: u64, half: Half) {
  var rng = random.new(seed)
  spread = rng.choice([2, 5, 12, 30, 1000]) else panic("there are choices")
  var figures = List<(Amount, Amount)>()
  for _ in 0..rng.below(400) { figures.push((rng.below(spread), rng.below(spread))) }
  figures.sort()
  figures.dedup()

  points = points_at(figures)
  var hull = HalfHull(points, half), kept = List.filled_by(points.size, at => u32(at))
  while not kept.is_empty() {
    expect hull.outline() == plain_outline(points, kept, half)

    candidates = if rng.chance(0.5) { hull.outline() } else { copy kept }
    removed = rng.sample(candidates, min(1 + rng.below(6), candidates.size)).sorted()
    hull.remove(removed)
    kept.retain(at => not removed.has(at))
  }

  expect hull.outline() == []
}
