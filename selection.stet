// The homes that fit one buyer: those that are unsold, and within the buyer's limits.

import ./layers { Layers }
import ./limits { Limits }

pub data Selection { layers: read Layers, limits: Limits }

// The positions of all the homes that fit, found by looking at every home.
pub fn Selection.positions(self) -> List<u32> {
  var found = List<u32>()
  for at, home in @layers.homes {
    if @limits.admit(home) and not @layers.is_sold(at) { found.push(u32(at)) }
  }

  found
}
