// The homes that fit one buyer: those that are unsold, and within the buyer's limits.

import ./convexity { stands_for }
import ./directory { has_distinct_units }
import ./layers { Layers }
import ./limits { Limits, no_limits }
import ./scoring { Amount, Home, Rate }
import ./shortlist { Shortlist }

pub data Selection { layers: read Layers, limits: Limits }

// What a buyer who has no limits can choose from.
pub fn unsold_in(layers: Layers) -> Selection {
  claim identical(result.layers, layers) and every home: Home { result.limits.admit(home) }

  Selection { layers, limits: no_limits }
}

// The same homes and sizes, with another budget.
pub fn Selection.with_budget(self, budget: Amount) -> Selection {
  claim identical(result.layers, @layers) and result.limits == @limits.with_budget(budget)

  Selection { layers: @layers, limits: @limits.with_budget(budget) }
}

// Whether the home at this position fits.
pub spec fn Selection.has(self, at: Int) -> Bool {
  @layers.is_unsold(at) and @limits.admit(@layers.homes[at])
}

pub spec fn Selection.offers(self, home: Home) -> Bool {
  @layers.offers(home) and @limits.admit(home)
}

pub spec fn Selection.offers_all(self, homes: [Home]) -> Bool {
  every home in homes { @offers(home) }
}

// Whether each home that fits is at one of these positions, or is behind one of its size that is.
pub spec fn Selection.is_led_by(self, rivals: [u32]) -> Bool {
  homes = @layers.homes
  every at in 0..homes.size {
    if @has(at) {
      any rival in rivals { rival < homes.size and stands_for(homes[rival], homes[at]) }
    }
  }
}

// Whether the list is in order, and any home that fits and is left out is worse than all in it.
pub spec fn Selection.is_best(self, list: [Home], rate: Rate, count: Int) -> Bool {
  rate.has_in_order(list) and list.size <= count and every at in 0..@layers.homes.size {
    if @has(at) { rate.accounts_for(list, count, @layers.homes[at]) }
  }
}

// The positions of all the homes that fit, found by looking at every home.
pub fn Selection.positions(self) -> List<u32> {
  claim every at in result { @has(at) }
  claim every at in 0..@layers.homes.size {
    if @has(at) {
      any each in result { each == at }
    }
  }

  claim every j in 0..result.size {
    every i in 0..j { result[i] < result[j] }
  }

  claim result.size == range_list(0, @layers.homes.size).count(at => @has(at))

  @layers.unsold_where(home => @limits.admit(home))
}

// The `count` best homes that fit, by score and then by unit number.
pub fn Selection.best(self, rate: Rate, count: Size) -> List<Home> {
  claim @offers_all(result)
  claim if has_distinct_units(@layers.homes) { @is_best(result, rate, count) }

  if count == 0 { return [] }

  var list = Shortlist(rate, count)
  (homes, positions) = (@layers.homes, @positions())
  for done, at in positions {
    invariant every home in list.homes {
      any i in 0..done { homes[positions[i]] == home }
    }

    invariant if has_distinct_units(homes) {
      list.is_valid() and every i in 0..done { list.settles(homes[positions[i]]) }
    }

    _ = list.offer(homes[at])
  }

  list.finish()
}
