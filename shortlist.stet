// Keeps the best few of the homes that it's shown, in any order.

import ./scoring { Home, PositiveAmount, Rate }

// Homes pile up unsorted until there are twice as many as are wanted, and then the worse half is
// dropped. So a long list costs about as much as a sort, and a short one little more than a scan.
pub type Shortlist {
  rate: Rate,
  count: PositiveAmount,
  homes: List<Home>,
  // The worst home that was kept at the last cut. Only a better one can still get in.
  bar: Home?,
}

pub fn Shortlist.new(rate: Rate, count: PositiveAmount) -> Shortlist {
  Shortlist { rate, count, homes: [], bar: none }
}

// Whether a home is sure not to be among the best.
pub inline fn Shortlist.rules_out(self, home: Home) -> Bool {
  @bar is some(bar) and @rate.ranks_above(bar, home)
}

// It's false if the home is ruled out. No home may be offered twice.
pub inline fn Shortlist.offer(edit self, home: Home) -> Bool {
  if @rules_out(home) { return false }

  @homes.push(home)
  if @homes.size / 2 >= @count { @cut() }
  true
}

// The best homes, in order.
pub fn Shortlist.finish(take self) -> List<Home> {
  @cut()
  take @homes
}

// Drops all but the best homes so far, and raises the bar to the last of them.
pub fn Shortlist.cut(edit self) {
  rate = @rate
  @homes.sort_with((a, b) => rate.ranks_above(a, b))
  if @homes.size >= @count {
    @homes.truncate(@count)
    @bar = @homes[@count - 1]
  }
}
