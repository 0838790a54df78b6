import random { Rng }
import ./peeling { layers_of }
import ./tests/plain
import ./tests/samples { Shape, any_rate, generate }

fn any_layers(edit rng: Rng, shape: Shape) -> Layers {
  count = rng.below(40)
  layers_of(generate(edit rng, shape, count))
}

// Few small indexes have enough changes and sales for scanning to take over, so this calls it
// itself.
test "scanning finds the changes that trying every pair does" (seed: u64, shape: Shape) {
  var rng = random.new(seed)
  var layers = any_layers(edit rng, shape)
  var unsold = List.filled_by(layers.homes.size, at => at)
  rng.shuffle(edit unsold)
  loop {
    expect scan_changes(layers) == plain.changes(unsold.map(at => layers.homes[at]))
    layers.mark_sold(unsold.pop() else break)
  }
}

// In an index this small, `favorite` would nearly always scan.
test "searching and scanning each find the favorite that trying every pair does" (
  seed: u64,
  shape: Shape,
) {
  var rng = random.new(seed)
  var layers = any_layers(edit rng, shape)
  var unsold = List.filled_by(layers.homes.size, at => at)
  rng.shuffle(edit unsold)
  loop {
    rate = any_rate(edit rng, layers.homes)
    expected = plain.favorite(unsold.map(at => layers.homes[at]), rate)
    expect search_favorite(layers, rate, _ => {}) == expected
    expect scan_favorite(layers, rate) == expected
    layers.mark_sold(unsold.pop() else break)
  }
}
