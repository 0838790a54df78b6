// A morning in a sales suite. Prices are in dollars, and areas in square meters.

import besthomes { Amount, Home, Index, Limits, Rate }

const tower = [
  Home { unit: 101, price: 210_000, area: 42 },
  Home { unit: 102, price: 318_000, area: 68 },
  Home { unit: 103, price: 455_000, area: 91 },
  Home { unit: 201, price: 216_000, area: 42 },
  Home { unit: 202, price: 318_000, area: 68 },
  Home { unit: 203, price: 470_000, area: 91 },
  Home { unit: 301, price: 289_000, area: 55 },
  Home { unit: 302, price: 372_000, area: 76 },
  Home { unit: 401, price: 790_000, area: 130 },
]

fn main() {
  var index = Index(tower)
  advise(index, "Ana", Rate(5000))

  for unit in [102, 202] { index.sell(unit) }
  Console.print("Units 102 and 202 are sold.\n")
  advise(index, "Ben", Rate(5000))

  advise_within(index, "Cho", Rate(6000), budget: 450_000, least_area: 50)
  browse(index, "Dev", Rate(4000), budget: 400_000)

  Console.print("The favorites of all buyers:")
  for change in index.changes() {
    Console.print(
      "  {change.below.unit} gives way to {change.above.unit} at {dollars(change.rate)}"
    )
  }
}

fn advise(index: Index, buyer: Str, rate: Rate) {
  Console.print("{buyer} would pay {dollars(rate)} for an extra square meter:")
  for home in index.best(rate, 3) { show(home) }

  favorite = index.favorite(rate) else return Console.print("  Everything is sold.\n")
  if favorite.lower is some(change) {
    Console.print("  Below {dollars(change.rate)}, unit {change.below.unit} would come first.")
  }

  if favorite.upper is some(change) {
    Console.print("  Above {dollars(change.rate)}, unit {change.above.unit} would come first.")
  }

  Console.print("")
}

fn advise_within(index: Index, buyer: Str, rate: Rate, budget: Amount, least_area: Amount) {
  limits = Limits(budget, least_area)
  fitting = index.count_within(limits).with_noun("home", "homes")
  Console.print(
    "{buyer} would pay {dollars(rate)} but has ${budget.with_commas()} "
      + "and needs {least_area} m². That leaves {fitting}:"
  )

  for home in index.best_within(limits, rate, 3) { show(home) }
  if index.favorite_within(limits, rate)?.lower is some(change) {
    Console.print("  Below {dollars(change.rate)}, unit {change.below.unit} would come first.")
  }

  if index.stretch(limits, rate) is some(more) {
    Console.print("  With ${more.rise.with_commas()} more, unit {more.home.unit} would come first.")
  }

  Console.print("")
}

fn browse(index: Index, buyer: Str, rate: Rate, budget: Amount) {
  Console.print("{buyer} would pay {dollars(rate)}, and browses up to ${budget.with_commas()}:")
  var page = index.first_page_within(Limits(budget), rate, 3)
  loop {
    for home in page.homes { show(home) }
    if not page.has_more { break }
    Console.print("  [Show more]")
    page = index.next_page(page)
  }

  Console.print("")
}

fn show(home: Home) {
  Console.print("  unit {home.unit}, {home.area} m² for ${home.price.with_commas()}")
}

// A rate is an exact fraction, and is only rounded here, to be shown.
fn dollars(rate: Rate) -> Text {
  whole = "${rate.price.floor_div(rate.area).with_commas()}"
  if rate.area == 1 { whole } else { "about {whole}" }
}
