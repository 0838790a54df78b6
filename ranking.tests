// A search has to move inward only as needed. These tests give it layers that end in a trap: a
// boundary that's out of range, so that opening one layer too many is a panic.

import random
import ./favorites
import ./peeling { layers_of }
import ./scoring { Amount }
import ./tests/samples { Shape, any_rate, generate, numbered }

// The same homes and sales, with the trap in place of every layer after the first `count`.
fn with_trap(layers: Layers, count: Size) -> Layers {
  ends = List.filled_by(layers.count(), depth => {
    if depth < count { u32(layers.span(depth).end) } else { u32.max_value() }
  })

  var trapped = Layers(copy layers.homes, ends)
  for at in 0..layers.homes.size {
    if layers.is_sold(at) { trapped.mark_sold(at) }
  }

  trapped
}

// How many layers have a home, sold or not, that scores more than this one.
fn layers_beating(layers: Layers, home: Home, rate: Rate) -> Size {
  var count = 0
  for depth in 0..layers.count() {
    span = layers.span(depth)
    count += Int(
      layers.homes[span.start..span.end].any(other => rate.score(other) > rate.score(home))
    )
  }

  count
}

test "a list opens the layers that beat its last home, and just one more" (
  seed: u64,
  shape: Shape,
) {
  var rng = random.new(seed)
  var layers = layers_of(generate(edit rng, shape, 150))
  for _ in 0..12 {
    (rate, count) = (any_rate(edit rng, layers.homes), rng.between(1, 8))
    list = best(layers, rate, count)
    expect best(with_trap(layers, layers_beating(layers, list[count - 1], rate) + 1), rate, count)
      == list

    for home in list[..rng.below(count + 1)] {
      layers.mark_sold(layers.homes.find(home) else panic("it's listed"))
    }
  }
}

test "until there's a sale, the favorites come from the outer layer" (seed: u64, shape: Shape) {
  var rng = random.new(seed)
  layers = layers_of(generate(edit rng, shape, 150))
  rate = any_rate(edit rng, layers.homes)
  changes = favorites.changes(layers, sold_count: 0)
  expect favorites.changes(with_trap(layers, 1), sold_count: 0) == changes
  expect favorites.search_favorite(with_trap(layers, 1), rate, _ => {})
    == favorites.favorite(layers, rate, unsold_count: 150)
}

test "a descent opens the next layer only once it has passed the last one's peak" {
  // Three triangles, one inside another, whose tips cost 0, 10 and 20.
  var figures = List<(Amount, Amount)>()
  for inset in [0, 10, 20] {
    figures.extend([(2 * inset, 100 - inset), (100, inset), (200 - 2 * inset, 100 - inset)])
  }

  layers = layers_of(numbered(figures))
  var descent = Descent(layers, Rate(0))
  for opened in 1..=3 {
    score = descent.top_score(_ => {}) else panic("there are homes")
    expect score == -10 * (opened - 1) and descent.opened == opened
    expect descent.next_run(score) is not none and descent.next_run(score) is none
  }
}
