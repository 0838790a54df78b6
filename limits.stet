// What one buyer can afford, and the sizes that would do.

must not panic

import ./scoring { Amount, Home }

// Each limit includes its own figure. One that wasn't given is as wide as an Amount can be.
pub type Limits {
  pub readonly budget: Amount,
  pub readonly least_area: Amount,
  pub readonly most_area: Amount,
}

pub Limits is Equal

pub const no_limits = Limits { budget: Int.max_value(), least_area: 0, most_area: Int.max_value() }

pub data ReversedAreas { least_area: Amount, most_area: Amount }

pub ReversedAreas is Shown {
  fn text(self) -> Text {
    "the least area, {@least_area}, is above the most, {@most_area}"
  }
}

pub fn Limits.new(
  budget: Amount? = none,
  least_area: Amount? = none,
  most_area: Amount? = none,
) -> Limits fails ReversedAreas {
  claim fails == (least_area is some(low) and most_area is some(high) and low > high)
  claim if fails ReversedAreas(given) {
    least_area == given.least_area and most_area == given.most_area
  }

  claim if succeeds { result.budget == (budget else Int.max_value()) }
  claim if succeeds {
    every home: Home {
      result.admit(home)
        == ((if budget is some(price) { home.price <= price })
          and (if least_area is some(area) { home.area >= area })
          and (if most_area is some(area) { home.area <= area }))
    }
  }

  (least, most) = (least_area else 0, most_area else Int.max_value())
  if least > most { fail ReversedAreas { least_area: least, most_area: most } }
  Limits { budget: budget else Int.max_value(), least_area: least, most_area: most }
}

// Whether the home's price and area are within the limits, sold or not.
pub fn Limits.admit(self, home: Home) -> Bool {
  home.price <= @budget and @least_area <= home.area <= @most_area
}

// The same limits on area, with another budget.
pub fn Limits.with_budget(self, budget: Amount) -> Limits {
  claim result.budget == budget
  claim result.least_area == @least_area and result.most_area == @most_area

  Limits { ..self, budget }
}
