import random { Rng }

// Numbers from a few values, a wide range, or clusters that are far apart.
fn any_number(edit rng: Rng, kind: Int) -> Int {
  match kind {
    0 => 7
    1 => rng.below(5)
    2 => rng.below(1 << 30)
    3 => rng.below(Int.max_value())
    else => rng.below(2) * (Int.max_value() - 2000) + rng.below(2000)
  }
}

fn any_homes(edit rng: Rng, count: Size) -> List<Home> {
  (units, areas, prices) = (rng.between(2, 4), rng.below(5), rng.below(5))
  sign = rng.below(2)
  List.filled_by(count, _ => Home {
    unit: any_number(edit rng, units) - sign * rng.below(2) * Int.max_value(),
    area: any_number(edit rng, areas),
    price: any_number(edit rng, prices),
  })
}

fn expect_sorted(homes: [Home]) {
  ranges = Ranges.of(homes)
  expect by_figures(homes, ranges).map(at => homes[at])
    == homes.sorted_by(home => (home.area, home.price, home.unit))

  sorted = homes.sorted_by(home => home.unit)
  if sorted.chunks_by(home => home.unit).first_where(same => same.size > 1) is some(same) {
    var named: Int? = none
    _ = by_unit(homes, ranges) catch e { named = e.unit }
    expect named == same[0].unit
  } else {
    expect by_unit(homes, ranges).map(at => homes[at]) == sorted
  }
}

test "both orders match a plain sort, and the lowest repeated unit is named" (seed: u64) {
  var rng = random.new(seed)
  count = rng.below(1 << rng.below(12))
  expect_sorted(any_homes(edit rng, count))
}

test "the least and greatest unit numbers can be sorted together" {
  units = [0, Int.max_value(), Int.min_value(), -1, Int.max_value() - 1, Int.min_value() + 1]
  expect_sorted(units.map(unit => Home { unit, area: 1, price: 1 }))
}

test "homes from more than one chunk are sorted together" {
  set_time_limit(120s)

  // The smaller range repeats unit numbers in every part.
  range = each(70_001, 60_001)
  var rng = random.new(1)
  expect_sorted(List.filled_by(chunk_size + 9, at => Home {
    unit: at * 7919 % range,
    area: rng.below(300),
    price: rng.below(300),
  }))
}
