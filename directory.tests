fn homes_numbered(units: [Int]) -> List<Home> {
  units.map(unit => Home { unit, area: 1, price: 1 })
}

test "the check accepts the right order, and no other list" {
  homes = homes_numbered([30, 10, 20])
  var positions = List<u32>()
  for _ in 0..each(0..5) { positions.push(u32(each(0..4))) }
  expect is_in_order(positions, homes) == (positions == [1, 2, 0])
}

test "the check refuses a repeated unit, even where two cores' shares meet" {
  var units = List.filled_by(share + 2, at => at)
  positions = List.filled_by(units.size, at => u32(at))
  expect is_in_order(positions, homes_numbered(units))
  units[share] = share - 1
  expect not is_in_order(positions, homes_numbered(units))
}
