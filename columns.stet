// Finds the cheap side of a hull from one point for each size of home.
//
// Real homes come in far fewer sizes than there are homes. All those of one size stand in a
// *column* on the plot, and only the column's *head*, its cheapest home, can be on the cheap side.

import ./scoring { Amount }

// Figures in these ranges can be multiplied in 64 bits. Larger ones take slower paths.
const area_limit = 1 << 24
const price_limit = 1 << 38

pub type Area = Int where 0 <= it < area_limit
pub type Price = Int where 0 <= it <= price_limit

// The price of an empty column's head, which puts it above every line between two homes.
pub const no_price: Price = price_limit

pub fn are_in_range(area: Amount, price: Amount) -> Bool { area < area_limit and price < no_price }

pub data Head { area: Area, price: Price }

pub fn Head.is_empty(self) -> Bool { @price == no_price }

// Whether this is strictly dearer than the line through two others, of which `left` is the smaller.
pub inline fn Head.is_above(self, left: Head, right: Head) -> Bool {
  claim never panics

  (@price - left.price) * (right.area - left.area)
    > (right.price - left.price) * (@area - left.area)
}

// The cheap side of a hull, which is built from left to right by Andrew's monotone chain. It
// includes the points in the middle of an edge.
pub type Chain { pub links: List<Link> = [] }

pub data Link { head: Head, column: Size }

// Extends the chain to `end`, by way of the columns in between. Those above the straight line there
// are passed over, so it's quickest if `end` is near the hull.
pub fn Chain.extend_to(edit self, heads: [Head], end: Link) {
  if @links.last() is some(start) {
    from = start.head
    first = start.column + 1
    for offset, head in heads[first..end.column] {
      if not head.is_above(from, end.head) { @add(Link { head, column: first + offset }) }
    }
  }

  @add(end)
}

inline fn Chain.add(edit self, link: Link) {
  var size = @links.size
  while size >= 2 and @links[size - 1].head.is_above(@links[size - 2].head, link.head) { size -= 1 }
  @links.truncate(size)
  @links.push(link)
}
