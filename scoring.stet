// Homes, the rates that buyers put on space, and the exact score that ranks one by the other.

must not panic

// A price or an area, as a whole number of any unit that the caller likes.
pub type Amount = Int where it >= 0
pub type PositiveAmount = Int where it >= 1

pub data Home { unit: Int, price: Amount, area: Amount }

// Whether two homes are the same point on the plot, so that they tie at every rate.
pub fn Home.has_figures_of(self, other: Home) -> Bool {
  @area == other.area and @price == other.price
}

// A buyer would pay `price` more for `area` more space. It's always in lowest terms.
pub type Rate { pub readonly price: Int, pub readonly area: PositiveAmount }

pub Rate is Equal

pub Rate is Shown {
  fn text(self) -> Text {
    if @area == 1 { "{@price}" } else { "{@price}/{@area}" }
  }
}

// Most rates are per unit, per tenth or per hundredth. Looking up their divisors saves a buyer from
// Euclid's loop, whose end is hard to predict.
const max_small = 100

const small_gcds =
  List.filled_by(max_small * max_small, at => u8((at / max_small + 1).gcd(at % max_small)))

// The greatest common divisor. The table's answer is checked, so that the claim needn't trust it.
inline fn divisor_of(price: Int, area: PositiveAmount) -> PositiveAmount {
  claim price % result == 0 and area % result == 0

  // The remainder comes first because gcd doesn't accept the least Int.
  rest = price % area
  if area <= max_small and rest >= 0 {
    divisor = Int(small_gcds[(area - 1) * max_small + rest])
    if divisor > 0 and price % divisor == 0 and area % divisor == 0 { return divisor }
  }

  area.gcd(rest)
}

pub fn Rate.new(price: Int, area: PositiveAmount = 1) -> Rate {
  claim result.price * area == price * result.area

  divisor = divisor_of(price, area)
  Rate { price: price / divisor, area: area / divisor }
}

// It's positive if this rate is the higher, negative if it's the lower, and otherwise 0.
pub spec fn Rate.lead_over(self, other: Rate) -> Int {
  opaque

  @price * other.area - other.price * @area
}

pub fn Rate.is_below(self, other: Rate) -> Bool {
  claim result == (@lead_over(other) < 0)

  i128(@price) * other.area < i128(other.price) * @area
}

// The score as claims know it, in arithmetic that has no limits.
pub spec fn Rate.worth(self, home: Home) -> Int {
  opaque

  home.area * @price - home.price * @area
}

// Whether `a` comes before `b` in a buyer's list.
pub spec fn Rate.prefers(self, a: Home, b: Home) -> Bool {
  @worth(a) > @worth(b) or (@worth(a) == @worth(b) and a.unit < b.unit)
}

// Whether each home comes before all those after it, which also means that none is there twice.
pub spec fn Rate.has_in_order(self, homes: [Home]) -> Bool {
  every j in 0..homes.size {
    every i in 0..j { @prefers(homes[i], homes[j]) }
  }
}

// Whether a list with room for `count` has this home, or else is full of better ones.
pub spec fn Rate.accounts_for(self, list: [Home], count: Int, home: Home) -> Bool {
  list.has(home) or (list.size == count and every listed in list { @prefers(listed, home) })
}

// What the home's space is worth at this rate, less its price. That's multiplied by the rate's
// `area` to keep it whole, so only compare scores that come from the same rate.
pub fn Rate.score(self, home: Home) -> i128 {
  claim result == @worth(home)

  i128(home.area) * @price - i128(home.price) * @area
}

// Whether `a` comes before `b` in a buyer's list.
internal inline fn Rate.ranks_above(self, a: Home, b: Home) -> Bool {
  claim result == @prefers(a, b)

  outranks(a, @score(a), b, @score(b))
}

// The same, for a caller that already has the scores.
internal inline fn outranks(a: Home, a_score: i128, b: Home, b_score: i128) -> Bool {
  a_score > b_score or (a_score == b_score and a.unit < b.unit)
}

// The one rate at which two homes of different sizes have the same score.
pub fn break_even(a: Home, b: Home) -> Rate {
  require a.area != b.area
  claim result.worth(a) == result.worth(b)

  (smaller, larger) = if a.area < b.area { (a, b) } else { (b, a) }
  Rate(larger.price - smaller.price, larger.area - smaller.area)
}
