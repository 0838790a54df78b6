// What one buyer can afford, and the sizes that would do.

must not panic

import ./scoring { Amount, Home }

// Each limit includes its own figure. One that wasn't given is as wide as an Amount can be.
pub type Limits {
  pub readonly budget: Amount,
  pub readonly least_area: Amount,
  pub readonly most_area: Amount,
}

pub Limits is Equal

pub data ReversedAreas { least_area: Amount, most_area: Amount }

pub ReversedAreas is Shown {
  fn text(self) -> Text {
    "the least area, {@least_area}, is above the most, {@most_area}"
  }
}

pub fn Limits.new(
  budget: Amount? = none,
  least_area: Amount? = none,
  most_area: Amount? = none,
) -> Limits fails ReversedAreas {
  (least, most) = (least_area else 0, most_area else Int.max_value())
  if least > most { fail ReversedAreas { least_area: least, most_area: most } }
  Limits { budget: budget else Int.max_value(), least_area: least, most_area: most }
}

// Whether the home's price and area are within the limits, sold or not.
pub fn Limits.admit(self, home: Home) -> Bool {
  home.price <= @budget and @least_area <= home.area <= @most_area
}

// The same limits on area, with another budget.
pub fn Limits.with_budget(self, budget: Amount) -> Limits { Limits { ..self, budget } }
