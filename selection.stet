// The homes that fit one buyer: those that are unsold, and within the buyer's limits.

import ./layers { Layers }
import ./limits { Limits }
import ./scoring { Home, Rate }
import ./shortlist { Shortlist }

pub data Selection { layers: read Layers, limits: Limits }

// The positions of all the homes that fit, found by looking at every home.
pub fn Selection.positions(self) -> List<u32> {
  var found = List<u32>()
  for at, home in @layers.homes {
    if @limits.admit(home) and not @layers.is_sold(at) { found.push(u32(at)) }
  }

  found
}

// The `count` best homes that fit, by score and then by unit number.
pub fn Selection.best(self, rate: Rate, count: Size) -> List<Home> {
  if count == 0 { return [] }

  var list = Shortlist(rate, count)
  for at in @positions() { _ = list.offer(@layers.homes[at]) }
  list.finish()
}
