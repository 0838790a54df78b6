// Cuts a buyer's list into pages.
//
// A page starts after the last home of the page before, and not at a numbered place. A sale moves
// every home behind it up the list, so counting places would skip one. The page has that home's
// figures as they were shown, so it has a place in any index's list.

must not panic

import ./limits { Limits }
import ./scoring { Home, Rate }

pub type PageSize = Size where it >= 1

// A page holds all that's needed to find the next one, so an index keeps nothing about a buyer.
pub type Page {
  pub readonly homes: List<Home>,
  // Whether any unsold home came after these, when the page was made.
  pub readonly has_more: Bool,
  pub readonly limits: Limits?,
  pub readonly rate: Rate,
  pub readonly full_size: PageSize,
  // How long the list was, down to the last of these homes. It only says how far to look first.
  end: Size,
}

pub spec fn Page.is_for(self, limits: Limits?, rate: Rate, size: Int) -> Bool {
  @limits == limits and @rate == rate and @full_size == size
}

pub spec fn Page.admits(self, home: Home) -> Bool {
  if @limits is some(limits) { limits.admit(home) }
}

// Whether a home is within the buyer's limits, and comes after `last` if there is one.
pub spec fn Page.has_after(self, last: Home?, home: Home) -> Bool {
  @admits(home) and if last is some(seen) { @rate.prefers(seen, home) }
}

// Whether a home belongs on a later page, for as long as it's unsold.
pub spec fn Page.leads_to(self, home: Home) -> Bool {
  @has_more and @has_after(@homes.last(), home)
}

// An empty page that the whole list follows.
internal fn before_first(limits: Limits?, rate: Rate, size: PageSize) -> Page {
  Page { homes: [], has_more: true, limits, rate, full_size: size, end: 0 }
}

// In the index that gave this page, a list of this length reaches the end of the next one.
internal fn Page.reach(self) -> Int { @end + @full_size }

// Cuts the next page from the top of the buyer's list. `is_whole` says that the list has no more.
// It's none if `top` stops before the page does.
internal fn Page.next_from(self, top: [Home], is_whole: Bool) -> Page? {
  claim if is_whole { result is not none }
  claim if result is some(next) {
    next.is_for(@limits, @rate, @full_size)
      and next.homes.size <= @full_size
      and (is_whole or (next.has_more and next.homes.size == @full_size))
      and every home in next.homes { top.has(home) }
  }

  claim if @rate.has_in_order(top) and result is some(next) {
    @rate.has_in_order(next.homes)
      and (every home in next.homes { not @has_passed(home) })
      and (every home in top {
        @has_passed(home) or @rate.accounts_for(next.homes, @full_size, home)
      })
      and next.has_more
        == (not is_whole or any home in top { not @has_passed(home) and not next.homes.has(home) })
  }

  start = top.partition_point(home => @has_passed(home))
  if start + @full_size > top.size and not is_whole { return none }

  end = min(start + @full_size, top.size)
  Page { ..self, homes: copy top[start..end], has_more: end < top.size or not is_whole, end }
}

// The page after the last.
internal fn Page.emptied(self) -> Page { Page { ..self, homes: [], has_more: false } }

fn Page.has_passed(self, home: Home) -> Bool {
  @homes.last() is some(last) and not @rate.ranks_above(last, home)
}
