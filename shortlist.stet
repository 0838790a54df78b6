// Keeps the best few of the homes that it's shown, in any order.

import ./scoring { Home, PositiveAmount, Rate }

// Homes pile up unsorted until there are twice as many as are wanted, and then the worse half is
// dropped. So a long list costs about as much as a sort, and a short one little more than a scan.
pub type Shortlist {
  pub readonly rate: Rate,
  pub readonly count: PositiveAmount,
  pub readonly homes: List<Home>,
  // The worst home that was kept at the last cut. Only a better one can still get in.
  bar: Home?,
}

// No home is in the list twice, and if there's a bar, then enough homes are at or above it.
pub spec fn Shortlist.is_valid(self) -> Bool {
  @homes.all_distinct(home => home.unit)
    and if @bar is some(bar) {
      @homes.size >= @count and every home in @homes { not @rate.prefers(bar, home) }
    }
}

pub spec fn Shortlist.is_above(self, home: Home) -> Bool {
  @bar is some(bar) and @rate.prefers(bar, home)
}

// A home that's been offered is either kept or ruled out.
pub spec fn Shortlist.settles(self, home: Home) -> Bool { @homes.has(home) or @is_above(home) }

pub spec fn Shortlist.keeps_up(self, before: Shortlist) -> Bool {
  @is_valid() and every home: Home {
    if before.settles(home) { @settles(home) }
  }
}

pub fn Shortlist.new(rate: Rate, count: PositiveAmount) -> Shortlist {
  Shortlist { rate, count, homes: [], bar: none }
}

// Whether a home is sure not to be among the best.
pub inline fn Shortlist.rules_out(self, home: Home) -> Bool {
  claim result == @is_above(home)

  @bar is some(bar) and @rate.ranks_above(bar, home)
}

// It's false if the home is ruled out. No home may be offered twice.
pub inline fn Shortlist.offer(edit self, home: Home) -> Bool {
  spec is_new = (old self).is_valid() and every kept in old @homes { kept.unit != home.unit }
  claim @rate == old @rate and @count == old @count
  claim every kept in @homes { kept == home or (old @homes).has(kept) }
  claim if is_new { @keeps_up(old self) and @settles(home) }
  claim result or @is_above(home)

  if @rules_out(home) { return false }

  @homes.push(home)
  if @homes.size / 2 >= @count { @cut() }
  true
}

// The best homes, in order.
pub fn Shortlist.finish(take self) -> List<Home> {
  spec list = old self
  claim every home in result { list.homes.has(home) }
  claim if list.is_valid() {
    list.rate.has_in_order(result) and result.size <= list.count and every home: Home {
      if list.settles(home) { list.rate.accounts_for(result, list.count, home) }
    }
  }

  @cut()
  take @homes
}

// Drops all but the best homes so far, and raises the bar to the last of them.
pub fn Shortlist.cut(edit self) {
  claim @rate == old @rate and @count == old @count and @homes.size <= @count
  claim every kept in @homes { (old @homes).has(kept) }
  claim if (old self).is_valid() { @keeps_up(old self) and @rate.has_in_order(@homes) }

  rate = @rate
  @homes.sort_with((a, b) => rate.ranks_above(a, b))
  if @homes.size >= @count {
    @homes.truncate(@count)
    @bar = @homes[@count - 1]
  }
}
