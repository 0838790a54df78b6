// Cuts a buyer's list into pages.
//
// A page starts after the last home of the page before, and not at a numbered place. A sale moves
// every home behind it up the list, so counting places would skip one.

must not panic

import ./limits { Limits }
import ./scoring { Home, Rate }

pub type PageSize = Size where it >= 1

// A page holds all that's needed to find the next one, so an index keeps nothing about a buyer.
pub type Page {
  pub readonly homes: List<Home>,
  // Whether any unsold home came after these, when the page was made.
  pub readonly has_more: Bool,
  pub readonly limits: Limits?,
  pub readonly rate: Rate,
  pub readonly full_size: PageSize,
  // How long the list was, down to the last of these homes. Sales can only make that shorter.
  end: Size,
}

pub spec fn Page.is_for(self, limits: Limits?, rate: Rate, size: Int) -> Bool {
  @limits == limits and @rate == rate and @full_size == size
}

pub spec fn Page.admits(self, home: Home) -> Bool {
  if @limits is some(limits) { limits.admit(home) }
}

// Whether a home is within the buyer's limits, and comes after `last` if there is one.
pub spec fn Page.has_after(self, last: Home?, home: Home) -> Bool {
  @admits(home) and if last is some(seen) { @rate.prefers(seen, home) }
}

// Whether a home belongs on a later page, for as long as it's unsold.
pub spec fn Page.leads_to(self, home: Home) -> Bool {
  @has_more and @has_after(@homes.last(), home)
}

// An empty page that the whole list follows.
internal fn before_first(limits: Limits?, rate: Rate, size: PageSize) -> Page {
  Page { homes: [], has_more: true, limits, rate, full_size: size, end: 0 }
}

// A list of this length is sure to reach the end of the next page.
internal fn Page.reach(self) -> Int { @end + @full_size }

// Cuts the next page from the top of the buyer's list. `is_whole` says that the list has no more.
internal fn Page.next_from(self, top: [Home], is_whole: Bool) -> Page {
  claim result.is_for(@limits, @rate, @full_size) and result.homes.size <= @full_size
  claim every home in result.homes { top.has(home) }
  claim if @rate.has_in_order(top) {
    @rate.has_in_order(result.homes)
      and (every home in result.homes { not @has_passed(home) })
      and (every home in top {
        @has_passed(home) or @rate.accounts_for(result.homes, @full_size, home)
      })
      and (top.size < @reach() or result.homes.size == @full_size)
      and result.has_more
        == (not is_whole
          or any home in top { not @has_passed(home) and not result.homes.has(home) })
  }

  claim top.size <= @reach() or result.has_more

  start = top.partition_point(home => @has_passed(home))
  if start > @end { panic("the page came from another index") }

  end = min(start + @full_size, top.size)
  Page { ..self, homes: copy top[start..end], has_more: end < top.size or not is_whole, end }
}

// The page after the last.
internal fn Page.emptied(self) -> Page { Page { ..self, homes: [], has_more: false } }

fn Page.has_passed(self, home: Home) -> Bool {
  @homes.last() is some(last) and not @rate.ranks_above(last, home)
}
