// The unsold homes that are behind the front, in columns from which it's refilled.

import ./columns { Chain, Head, Link, are_in_range, no_price }
import ./layers { Layers }
import ./scoring { Home }

// With more columns than this, they'd take much room, and a sale could take long to scan them.
const max_columns = 1 << 15

pub type Stock {
  // Where each run starts in the layers, in order of area and then of price.
  runs: List<u32>,
  // The runs that are left in each column. The first of them always has an unsold home.
  rests: List<Rest>,
  heads: List<Head>,
  pub readonly max_area: Int,
  pub readonly max_price: Int,
  // This is scratch space, kept so that a sale needn't allocate.
  chain: Chain = Chain {},
}

type Rest { start: u32, end: u32 }

// The stock of all the homes, none of which may be sold yet. It's none if they don't suit columns.
pub fn Stock.of(layers: Layers, take runs: List<u32>, column_ends: [u32]) -> Stock? {
  if column_ends.size > max_columns { return none }

  var rests = List<Rest>(), heads = List<Head>(), max_area = 0, max_price = 0, start: u32 = 0
  for end in column_ends {
    dearest = layers.homes[runs[end - 1]]
    if not are_in_range(dearest.area, dearest.price) { return none }
    max_area = dearest.area
    max_price = max(max_price, dearest.price)
    rests.push(Rest { start, end })
    heads.push(Head { area: dearest.area, price: layers.homes[runs[start]].price })
    start = end
  }

  Stock { runs, rests, heads, max_area, max_price }
}

// Takes out the runs that join up `left` and `right` into the cheap side of a hull. If either is
// none, the hull goes to the last column on that side. `visit` gets each run's head and position.
pub inline fn Stock.take_between(
  edit self,
  layers: Layers,
  left: Link?,
  right: Link?,
  visit: fn(Link, Size),
) {
  var start = if left is some(link) { link.column + 1 } else { 0 }
  var end = right?.column else @heads.size
  while start < end and @heads[start].is_empty() { start += 1 }
  while start < end and @heads[end - 1].is_empty() { end -= 1 }
  if start == end { return }

  @chain.links.clear()
  @chain.links.push(left else Link { head: @heads[start], column: start })
  last = right else Link { head: @heads[end - 1], column: end - 1 }
  if last.column != @chain.links[0].column { @chain.extend_to(@heads, last) }

  for at in Int(left is not none)..@chain.links.size - Int(right is not none) {
    link = @chain.links[at]
    visit(link, @runs[@rests[link.column].start])
    @rests[link.column].start += 1
    @find_head(layers, link.column)
  }
}

// Call this once a home in the stock has been marked as sold.
pub fn Stock.note_sale(edit self, layers: Layers, home: Home) {
  @find_head(layers, @heads.partition_point(head => head.area < home.area))
}

fn Stock.find_head(edit self, layers: Layers, column: Size) {
  edit rest = @rests[column]
  while rest.start < rest.end and layers.unsold_twin(@runs[rest.start]) is none { rest.start += 1 }
  @heads[column].price = if rest.start < rest.end {
    layers.homes[@runs[rest.start]].price
  } else {
    no_price
  }
}
