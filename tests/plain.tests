// The spec's own words as slow code: score every home. It shares no logic with the package.

import besthomes { Home, Rate }

fn score(home: Home, rate: Rate) -> i128 {
  i128(rate.price) * home.area - i128(rate.area) * home.price
}

pub fn best(for_sale: [Home], rate: Rate, count: Size) -> List<Home> {
  var ranked = for_sale.sorted_by(home => (-score(home, rate), home.unit))
  ranked.truncate(count)
  ranked
}
