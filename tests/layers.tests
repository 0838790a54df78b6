import besthomes { Home, Index }
import random
import ./samples { Shape, four_homes, generate, numbered }

fn units_by_layer(index: Index) -> List<List<Int>> {
  List.filled_by(index.layer_count(), depth => index.layer(depth).map(home => home.unit))
}

test "a grid peels into two rings" {
  grid = numbered([(0, 0), (0, 1), (0, 2), (1, 0), (1, 1), (1, 2), (2, 0), (2, 1), (2, 2)])
  expect units_by_layer(Index(grid)) == [[1, 4, 7, 8, 9, 6, 3, 2], [5]]
}

test "identical homes are all kept, in order of unit number" {
  homes = numbered([(70, 300), (40, 200), (70, 300), (70, 300)])
  expect units_by_layer(Index(homes.reversed())) == [[2, 1, 3, 4]]
}

test "a sold home keeps its place in the layers, but isn't in a new index of the homes for sale" {
  var index = Index(four_homes)
  index.sell(102)
  expect units_by_layer(index) == [[101, 102, 301], [202]]
  expect index.sell(102) fails :already_sold(102)

  var rebuilt = Index(index.for_sale())
  expect units_by_layer(rebuilt) == [[101, 202, 301]]
  expect rebuilt.sell(102) fails :unknown_unit(102)
}

test "an index may be empty" { expect Index([]).layer_count() == 0 }

test "a unit number can't be used twice" {
  home = Home { unit: 7, price: 300, area: 70 }
  expect Index([home, Home { ..home, unit: 8 }, Home { ..home, area: 71 }]) fails :repeated_unit(7)
}

// It's positive if `home` is to the left of the line from `from` to `to`.
fn side_of(from: Home, to: Home, home: Home) -> i128 {
  i128(to.area - from.area) * (home.price - from.price)
    - i128(to.price - from.price) * (home.area - from.area)
}

test "every home is in one layer, and each layer surrounds the next" (seed: u64, shape: Shape) {
  var rng = random.new(seed)
  count = rng.below(90)
  homes = generate(edit rng, shape, count)
  index = Index(homes)

  var inner = List<Home>()
  for depth in reverse 0..index.layer_count() {
    layer = index.layer(depth)
    for at, from in layer {
      to = layer[(at + 1) % layer.size]
      if from.area == to.area and from.price == to.price { continue }
      expect layer.all(home => side_of(from, to, home) >= 0)
      expect inner.all(home => side_of(from, to, home) > 0)
    }

    inner.extend(layer)
  }

  expect inner.sorted_by(home => home.unit) == homes.sorted_by(home => home.unit)
}
