// Tests that look inside an index, for what its answers alone wouldn't show.

import random { Rng }
import ./bench/support/cities { any_city, any_flat_priced, buildings }
import ./front/front { bounds_of, catalog_of, rows_of }
import ./front/rows { Spot, depth_count }
import ./front/stock { Bounds, dot_of }
import ./front/windows
import ./tests/plain
import ./tests/samples { Shape, any_rate, beside, bowls, four_homes, generate, numbered, units }

// The searches' proofs take these two for granted, so they're tried here in their own words.
fn checked_for_layers(homes: [Home]) -> Index {
  tested claim if succeeds { result.is_peeled() }

  Index(homes)
}

fn checked_for_catalog(homes: [Home]) -> Index {
  tested claim if succeeds { result.is_cataloged() }

  with_front(homes)
}

test "a new index's catalog is in order, as the proofs need" (seed: u64, shape: Shape) {
  var rng = random.new(seed)
  count = rng.below(50)
  expect checked_for_catalog(generate(edit rng, shape, count)).for_sale().size == count
}

test "a new index's layers are convex and nested, as the proofs need" (seed: u64, shape: Shape) {
  var rng = random.new(seed)
  count = rng.below(50)
  expect checked_for_layers(generate(edit rng, shape, count)).for_sale().size == count
}

test "there's a front up to the limit on figures, and none beyond it" {
  (most, other) = ((1 << 52) - 1, (1 << each(0, 1, 24, 26, 51, 52)) - 1)
  expect with_front(numbered([(0, 0), (most, other), (other, most)])).front is not none
  expect with_front(numbered([(0, 0), (most + 1, other)])).front is none
  expect with_front(numbered([(0, 0), (other, most + 1)])).front is none
}

test "a development keeps its front in any units, and with any one home added" (seed: u64) {
  var rng = random.new(seed)
  homes = buildings(edit rng, 10)
  city = any_city(edit rng)
  var index = Index(city.scaled(homes) + city.added)
  for _ in 0..20 {
    expect index.front is not none
    index.sell(index.best(any_rate(edit rng, index.layers.homes), 1)[0].unit)
  }
}

test "the front holds a development that's priced by the square meter, as it sells" (seed: u64) {
  var rng = random.new(seed)
  homes = buildings(edit rng, 2) + any_flat_priced(edit rng)
  sell_and_inspect(edit rng, homes, 4, 3)
}

// The proof that scores fit in floats takes these bounds on trust.
test "a front's bounds are just above every home's figures" (seed: u64, shape: Shape) {
  var rng = random.new(seed)
  homes = generate(edit rng, shape, 20)
  area = homes.map(home => home.area).max() else panic("there are homes")
  price = homes.map(home => home.price).max() else panic("there are homes")
  if max(area, price) < 1 << 52 {
    expect with_front(homes).front.map(bounds_of) == Bounds { area: area + 1, price: price + 1 }
  } else {
    expect with_front(homes).front is none
  }
}

test "there's a front up to the limit on sizes, and none beyond it" {
  set_time_limit(120s)

  sizes = (1 << 15) + each(0, 1)
  var rng = random.new(1)
  index = Index(numbered(List.filled_by(sizes, area => (area, rng.below(1_000_000)))))
  expect (index.front is not none) == (sizes == 1 << 15)
}

test "the front lasts until a sale gives one of its layers 8,192 points" {
  width = each(1023, 1024, 8191, 8192)
  curve: List<(Amount, Amount)> = List.filled_by(width, at => (at + 1, 100 + at * at))
  var figures = List<(Amount, Amount)>()
  for price in 0..depth_count { figures.extend([(0, price), (width + 1, price)]) }

  var index = with_front(numbered(figures + curve))
  expect index.front is not none
  for unit in 1..=figures.size { index.sell(unit) }
  expect (index.front is not none) == (width < 8192)
}

test "there's a front just when its rows take no more room than the records" {
  (count, sizes) = each((744, 31), (1224, 63), (2184, 127))
  curve: List<(Amount, Amount)> = List.filled_by(count, at => (at % sizes, (at % sizes).pow(2)))
  expect Index(numbered(curve)).front is not none
  expect Index(numbered(curve[1..])).front is none
}

// Units 801 to 820 are cheap, and hide a curve that's too long for the narrowest rows.
fn curve_behind_bargains() -> List<Home> {
  var figures: List<(Amount, Amount)> =
    List.filled_by(800, at => (at % 40 + 1, 100 + (at % 40).pow(2)))
  for price in 0..depth_count { figures.extend([(0, price), (41, price)]) }
  numbered(figures)
}

test "an index goes on without its front when a sale would make that outgrow the records" {
  set_time_limit(120s)

  homes = curve_behind_bargains()
  var index = Index(homes)
  expect index.front is not none
  for home in homes[800..] { index.sell(home.unit) }
  expect index.front is none
  expect index.changes() == plain.changes_in_turn(homes[..800])
  expect index.best(Rate(41), 30) == plain.best(homes[..800], Rate(41), 30)
}

test "a buyer pages on after the index has given up its front" {
  var index = Index(curve_behind_bargains())
  (first, cheap) = (index.first_page(Rate(0), 22), List.filled_by(20, at => 801 + at))
  expect units(first.homes) == cheap + [1, 41] and index.front is not none
  for unit in cheap { index.sell(unit) }

  next = index.next_page(first)
  expect units(next.homes) == List.filled_by(18, at => 81 + 40 * at) + [2, 42, 82, 122]
  expect next.has_more and index.front is none
}

// A front that gave up would still give the right answers, only 100 times more slowly.
test "the front answers a season's buyers, nearly always from its windows" {
  set_time_limit(120s)

  var rng = random.new(1), from_windows = 0, from_hints = 0
  var index = Index(buildings(edit rng, 10))
  buyers = 1500
  for _ in 0..buyers {
    rate = Rate(rng.between(3000, 7000), 10)
    front = index.front else panic("the front has been given up")
    from_windows += Int(
      windows.best(rows_of(front), bounds_of(front), index.layers, rate, 10) is not none
    )
    best = front.best(index.layers, rate, 10) else panic("the front has no list")
    unit = best[rng.below(10)].unit
    from_hints += Int(front.position_of(index.layers, unit) is not none)
    index.sell(unit)
  }

  expect from_windows >= buyers * 9 / 10
  expect from_hints >= buyers * 3 / 4
}

// With no boundaries between its layers, the index's own search would find nothing.
test "an index that has a front takes its answers from it" {
  var index = with_front(four_homes)
  (best, favorite, changes) =
    (index.best(Rate(5000), 3), index.favorite(Rate(5000)), index.changes())
  index.layers = Layers(copy index.layers.homes, [])
  expect index.best(Rate(5000), 3) == best and best.size == 3
  expect index.favorite(Rate(5000)) == favorite
  expect index.changes() == changes and changes.size == 2
}

// Peels the cheap side off some points, which are runs in order of area and then of price.
fn take_cheap_side(homes: [Home], edit points: List<List<Size>>) -> List<List<Size>> {
  var side = List<List<Size>>()
  for column in points.chunks_by(run => homes[run[0]].area) {
    c = homes[column[0][0]]
    while side.size >= 2 {
      (a, b) = (homes[side[side.size - 2][0]], homes[side[side.size - 1][0]])
      if i128(b.area - a.area) * (c.price - a.price)
          >= i128(c.area - a.area) * (b.price - a.price) {
        break
      }

      _ = side.pop()
    }

    side.push(column[0])
  }

  taken = Set.of(side.map(run => run[0]))
  points.retain(run => not taken.has(run[0]))
  side
}

// A flaw deep in the front may not reach a buyer for hundreds of sales, so this looks at all of it.
fn expect_freshly_peeled(index: Index) {
  rows = rows_of(index.front else panic("these homes suit a front"))
  homes = index.layers.homes
  unsold = index.by_unit.map(at => Size(at)).filter(at => not index.layers.is_sold(at))
  var points = unsold
    .sorted_by(at => (homes[at].area, homes[at].price))
    .chunks_by(at => (homes[at].area, homes[at].price))
    .map(run => copy run)
  for depth in 0..depth_count {
    side = take_cheap_side(homes, edit points)
    start = rows.start(depth)
    expect rows.end(depth) == start + side.size
    expect rows.is_stop(start - 1) and rows.is_stop(start + side.size)
    for offset, run in side {
      spot = rows.spots[start + offset]
      expect rows.dot(start + offset) == dot_of(homes[run[0]])
      expect spot.first == run[0]
        and spot.second == run[min(1, run.size - 1)]
        and spot.count == run.size
    }
  }
}

// A catalog that kept its sold-out runs would give the same answers, ever more slowly.
fn expect_trimmed(index: Index) {
  catalog = catalog_of(index.front else panic("these homes suit a front"))
  for column in catalog.columns {
    expect column.start == column.end
      or index.layers.unsold_twin(catalog.runs[column.start]) is not none
  }
}

// Sells homes, mostly from among the best. The layers' own search, which is proved, is the judge.
fn sell_and_inspect(edit rng: Rng, homes: [Home], count: Size, inspect_every: Size) {
  var index = with_front(homes)
  for turn in 0..min(count, homes.size) {
    changes = index.changes()
    if turn % inspect_every == 0 {
      expect_freshly_peeled(index)
      expect_trimmed(index)
      expect changes == favorites.changes(index.layers, sold_count: turn)
    }

    edge = rng.choice(changes)?.rate else Rate(0)
    rates = [
      edge,
      beside(edit rng, edge),
      Rate(edge.price / edge.area * 2 + 1, 2),
      any_rate(edit rng, homes),
    ]
    for rate in rates {
      wanted = rng.between(1, [10, 16, 70][rng.below(3)])
      expect index.best(rate, wanted) == ranking.best(index.layers, rate, wanted)
      expect index.favorite(rate) == favorites.search_favorite(index.layers, rate, _ => {})
    }

    limits = Limits(homes[rng.below(homes.size)].price, homes[rng.below(homes.size)].area / 2)
    scanned = index.within(limits)
    expect index.best_within(limits, edge, 10) == scanned.best(edge, 10)
    expect index.changes_within(limits) == favorites.changes_among(scanned, scanned.positions())

    choices = if rng.chance(0.8) { index.best(rates[rng.below(4)], 12) } else { index.for_sale() }
    index.sell(choices[rng.below(choices.size)].unit)
  }
}

test "after each sale, the front is what peeling the unsold homes would give" (
  seed: u64,
  shape: Shape,
) {
  var rng = random.new(seed)
  homes = generate(edit rng, shape, 120)
  if with_front(homes).front is not none { sell_and_inspect(edit rng, homes, 120, 1) }
}

test "a wide front is mended rightly too" (seed: u64) {
  var rng = random.new(seed)
  width = rng.between(30, 300)
  sell_and_inspect(edit rng, bowls(edit rng, width, 4 * width), 80, 10)
}

test "a development's front is right until it sells out" {
  set_time_limit(120s)

  var rng = random.new(1)
  sell_and_inspect(edit rng, buildings(edit rng, 6), 1200, 40)
}
