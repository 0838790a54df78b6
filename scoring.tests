const most = Int.max_value()
const least = Int.min_value()

test "an amount is at least 0" { expect Amount.of(-1) is none and Amount.of(0) == 0 }

test "a rate is kept in lowest terms" {
  expect Rate(10_000, 2) == Rate(5000)
  expect Rate(0, 7) == Rate(0)
  expect "{Rate(-9, 6)} {Rate(12, 4)}" == "-3/2 3"
  expect Rate(least, 2) == Rate(least / 2)
}

test "rates are compared exactly" {
  expect Rate(most, most - 1).is_below(Rate(most - 1, most - 2))
  expect Rate(-1, 2).is_below(Rate(-1, 3))
  expect not Rate(2, 4).is_below(Rate(1, 2))
}

test "a score is the worth of the space less the price" {
  home = Home { unit: 101, price: 300_000, area: 70 }
  expect Rate(5000).score(home) == 50_000
  expect Rate(1, 2).score(home) == 70 - 600_000
}

test "the largest figures still give different scores" {
  rate = Rate(least, most)
  dearest = Home { unit: 1, price: most, area: most }
  expect rate.score(Home { ..dearest, price: most - 1 }) - rate.score(dearest) == most
}

test "two homes break even at the extra price of the extra space" {
  studio = Home { unit: 1, price: 200_000, area: 40 }
  loft = Home { unit: 2, price: 300_000, area: 70 }
  expect break_even(studio, loft) == Rate(10_000, 3)
  expect break_even(loft, studio) == Rate(10_000, 3)
}

test "small denominators are reduced just as large ones are" {
  for area in 1..=102 {
    for price in -area..2 * area { expect Rate(price, area) == Rate(1009 * price, 1009 * area) }
  }
}
