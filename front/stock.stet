// The unsold homes that are behind the front, in columns from which it's refilled.
//
// The catalog lists each column's runs. The stock only keeps how far down each the front has taken.

import ../columns { Dot, Heads, Link, can_be_dots, exact_limit }
import ../layers { Layers, Span }
import ../scoring { Home }
import ./catalog { Catalog }

// A trace may need a link for each column that it crosses. Room for this many is worth keeping.
const max_spare_links = 64

pub type Stock {
  // The first of each column's runs that's left. Unless it's the column's end, it has an unsold
  // home.
  starts: List<u32>,
  heads: Heads,
  pub readonly bounds: Bounds,
}

// Figures that are above every home's.
pub data Bounds { area: Bound, price: Bound }
pub type Bound = Int where 1 <= it <= exact_limit

pub spec fn Bounds.has(self, home: Home) -> Bool { home.area < @area and home.price < @price }

// The stock of all the homes, none of which may be sold yet. It's none if a figure is too large.
pub fn Stock.of(layers: Layers, catalog: Catalog) -> Stock? {
  var max_area = 0, max_price = 0
  for column in catalog.columns {
    dearest = layers.homes[catalog.runs[column.end - 1]]
    max_area = dearest.area
    max_price = max(max_price, dearest.price)
  }

  if not can_be_dots(max_area, max_price) { return none }

  starts = catalog.columns.map(column => column.start)
  heads = Heads(starts.size, column => dot_of(layers.homes[catalog.runs[starts[column]]]))
  Stock { starts, heads, bounds: Bounds { area: max_area + 1, price: max_price + 1 } }
}

pub inline fn dot_of(home: Home) -> Dot { Dot { area: F64(home.area), price: F64(home.price) } }

// Finds the heads that join up `left` and `right` into the cheap side of a hull. If either is none,
// the hull goes to the last column on that side. Each number in the span is for `take_traced`.
pub inline fn Stock.trace(edit self, left: Link?, right: Link?) -> Span {
  var start = if left is some(link) { link.column + 1 } else { 0 }
  var end = right?.column else @heads.size
  while left is none and start < end and @heads.is_empty(start) { start += 1 }
  while right is none and start < end and @heads.is_empty(end - 1) { end -= 1 }
  if start == end { return Span { start: 0, end: 0 } }

  first = left else @heads.link(start)
  last = right else @heads.link(end - 1)
  @heads.trace_from(first)
  if last.column != first.column { @heads.trace_to(last) }
  if end - start > max_spare_links { @heads.trim_chain() }
  Span { start: Int(left is not none), end: @heads.chain.size - Int(right is not none) }
}

// Takes out a head that `trace` found, and returns it with the position of its run.
pub inline fn Stock.take_traced(
  edit self,
  layers: Layers,
  catalog: Catalog,
  number: Size,
) -> (Link, Size) {
  link = @heads.chain[number]
  position = catalog.runs[@starts[link.column]]
  @starts[link.column] += 1
  @find_head(layers, catalog, link.column)
  (link, position)
}

pub inline fn Stock.column_of(self, home: Home) -> Size {
  @heads.areas[..@heads.size].partition_point(area => area < F64(home.area))
}

// Whether the stock has all that the catalog still lists of a column.
pub inline fn Stock.has_all_of(self, catalog: Catalog, column: Size) -> Bool {
  @starts[column] == catalog.columns[column].start
}

// Moves a column's head past any runs that have sold out.
pub inline fn Stock.find_head(edit self, layers: Layers, catalog: Catalog, column: Size) {
  (runs, end) = (catalog.runs[..], catalog.columns[column].end)
  edit start = @starts[column]
  while start < end and layers.unsold_twin(runs[start]) is none { start += 1 }
  if start < end {
    @heads.set_price(column, F64(layers.homes[runs[start]].price))
  } else {
    @heads.set_price(column, F64.infinity())
  }
}
