import random
import ./peeling
import ./plot { Plot }
import ./sorting { Ranges }
import ./tests/plain
import ./tests/samples { Shape, generate }

// Few small indexes have enough changes and sales for scanning to take over, so this calls it
// itself.
test "scanning finds the changes that trying every pair does" (seed: u64, shape: Shape) {
  var rng = random.new(seed)
  count = rng.below(40)
  homes = generate(edit rng, shape, count)
  plot = Plot(homes, Ranges.of(homes))
  arranged = plot.arrange(peeling.peel(plot))
  var layers = Layers(arranged.homes, arranged.layer_ends)
  var unsold = List.filled_by(count, at => at)
  rng.shuffle(edit unsold)
  loop {
    expect scan_changes(layers) == plain.changes(unsold.map(at => layers.homes[at]))
    layers.mark_sold(unsold.pop() else break)
  }
}
