// Lists the best homes for any tradeoff between price and space.
//
// The homes are plotted by area and price, and peeled into nested convex layers. The index is
// little more than the records themselves, in the order of those layers.
//
// This file has every call, with what's proved of it. Their private helpers are in workings.stet.

pub module

part workings, proofs/besthomes

import ./directory { has_distinct_units, is_directory }
import ./favorites
import ./front/front { Front }
import ./layers { Layers }
import ./limits as buyer
import ./paging
import ./peeling
import ./ranking
import ./scoring
import ./selection { Selection, unsold_in }
import ./sorting { Ranges }
import ./stretching

pub type Amount = scoring.Amount
pub type PositiveAmount = scoring.PositiveAmount
pub type Home = scoring.Home
pub type Rate = scoring.Rate
pub type Change = favorites.Change
pub type Favorite = favorites.Favorite
pub type Limits = buyer.Limits
pub type ReversedAreas = buyer.ReversedAreas
pub type Stretch = stretching.Stretch
pub type Page = paging.Page
pub type PageSize = paging.PageSize

// Positions are kept in 32 bits, so an index holds fewer than 2^32 homes.
pub type BuildError = repeated_unit(Int) | too_many_homes

BuildError is Shown {
  fn text(self) -> Text {
    match self {
      :repeated_unit(unit) => "more than one home has the unit number {unit}"
      :too_many_homes => "an index can't hold more than {u32.max_value()} homes"
    }
  }
}

pub type SaleError = unknown_unit(Int) | already_sold(Int)

SaleError is Shown {
  fn text(self) -> Text {
    match self {
      :unknown_unit(unit) => "no home has the unit number {unit}"
      :already_sold(unit) => "unit {unit} is already sold"
    }
  }
}

// `by_unit` has the position of each home, in order of unit number, so that a sale can find it.
// `front` is a shortcut to the best unsold homes. If the homes don't suit one, the layers alone
// give the same answers.
pub type Index { layers: Layers, by_unit: List<u32>, unsold_count: Size, front: Front? }
  claim is_directory(@by_unit, @layers.homes)
  claim @unsold_count == @offer_count()

// Takes O(n log n) time, however many layers there are.
pub fn Index.new(homes: [Home]) -> Index fails BuildError {
  // No home is lost, changed or made up, and no unit number is taken twice.
  claim if succeeds {
    every home: Home { result.offers(home) == homes.has(home) }
  }

  claim if succeeds {
    every unit: Int {
      result.knows(unit) == any home in homes { home.unit == unit }
    }
  }

  claim succeeds == (homes.size < 1 << 32 and has_distinct_units(homes))

  // A refusal gives the true reason.
  claim (fails :too_many_homes) == (homes.size >= 1 << 32)
  claim if fails :repeated_unit(unit) { directory.repeats(homes, unit) }

  if homes.size > u32.max_value() { fail :too_many_homes }

  ranges = Ranges.of(homes)
  arranged = peeling.arrange(homes, ranges)
  by_unit = directory.of(arranged.homes, ranges) catch e {
    // Sorting and peeling aren't proved, and a slip of theirs mustn't be blamed on the caller.
    if not directory.repeats(homes, e.unit) { panic("the layers have a home twice") }
    fail :repeated_unit(e.unit)
  }

  proof directory.none_is_lost(arranged.homes, homes)
  layers = Layers(take arranged.homes, take arranged.layer_ends)
  front = Front.of(layers, take arranged.runs, arranged.column_ends, room_for_front(homes.size))
  Index { layers, by_unit, unsold_count: homes.size, front }
}

// The `count` unsold homes that score highest at this rate, best first, or all of them if there are
// fewer. Of homes with the same score, the one with the lower unit number comes first.
pub inline fn Index.best(self, rate: Rate, count: Size) -> List<Home> {
  claim every home in result { @offers(home) }
  claim result.size == min(count, @offer_count())

  // The list is in order, and any home that's left out is worse than all those in it.
  claim if @is_peeled() and not @may_list_from_front(count) {
    rate.has_in_order(result) and every home: Home {
      if @offers(home) { rate.accounts_for(result, count, home) }
    }
  }

  best = @search(rate, count)
  if best.size != min(count, @unsold_count) { panic("the search has lost a home") }
  best
}

// The best unsold home at this rate, with the nearest lower and higher rates at which another would
// take its place. It's none if no home is for sale.
pub inline fn Index.favorite(self, rate: Rate) -> Favorite? {
  claim if result is some(found) { found.is_of(unsold_in(@layers)) }
  claim (result is none) == (@offer_count() == 0)
  claim if @is_peeled() and not @has_front() and result is some(found) {
    favorites.is_right(unsold_in(@layers), found, rate)
  }

  if @unsold_count == 0 { return none }

  found = if @front is some(front) {
    front.favorite(@layers, rate)
  } else {
    favorites.favorite(@layers, rate, @unsold_count)
  }

  if found is none { panic("the search has lost a home") }
  found
}

// Every rate at which the favorite changes, from the lowest to the highest.
pub fn Index.changes(self) -> List<Change> {
  claim every change in result { change.is_of(unsold_in(@layers)) }
  claim if @is_peeled() and not @has_front() {
    favorites.are_all_changes(unsold_in(@layers), result)
  }

  if @front is some(front) { return front.changes(@layers) }
  favorites.changes(@layers, @layers.homes.size - @unsold_count)
}

// What `best` would give in a new index of just the unsold homes that are within a buyer's limits.
pub fn Index.best_within(self, limits: Limits, rate: Rate, count: Size) -> List<Home> {
  claim every home in result { @offers(home) and limits.admit(home) }
  claim if @is_cataloged() {
    rate.has_in_order(result) and result.size <= count and every home: Home {
      if @offers(home) and limits.admit(home) { rate.accounts_for(result, count, home) }
    }
  }

  if @front is some(front) { return front.best_within(@within(limits), rate, count) }

  @within(limits).best(rate, count)
}

// The same for `favorite`. It's none if no home fits.
pub fn Index.favorite_within(self, limits: Limits, rate: Rate) -> Favorite? {
  claim if result is some(found) { found.is_of(@within(limits)) }
  claim if @is_cataloged() {
    (result is none) == every home: Home { not @within(limits).offers(home) }
  }

  claim if @is_cataloged() and result is some(found) {
    favorites.is_right(@within(limits), found, rate)
  }

  favorites.favorite_among(@within(limits), @rivals(limits), rate)
}

// The same for `changes`.
pub fn Index.changes_within(self, limits: Limits) -> List<Change> {
  claim every change in result { change.is_of(@within(limits)) }
  claim if @is_cataloged() { favorites.are_all_changes(@within(limits), result) }

  favorites.changes_among(@within(limits), @rivals(limits))
}

// How many unsold homes are within a buyer's limits.
pub fn Index.count_within(self, limits: Limits) -> Size {
  claim result == range_list(0, @layers.homes.size).count(at => @within(limits).has(at))

  @within(limits).positions().size
}

// The least rise in the budget that would change the favorite within these limits, and the home
// that would then be the favorite. It's none if no rise would, as when there's no budget.
pub fn Index.stretch(self, limits: Limits, rate: Rate) -> Stretch? {
  claim if result is some(found) {
    found.home.price == limits.budget + found.rise
      and @within(limits).with_budget(found.home.price).offers(found.home)
  }

  claim if @is_cataloged() { stretching.is_right(@within(limits), result, rate) }

  stretching.stretch(@within(limits), @rivals(limits.with_budget(Int.max_value())), rate)
}

// The first `size` homes that `best` would list. `next_page` gives those that follow.
pub fn Index.first_page(self, rate: Rate, size: PageSize) -> Page {
  claim result.is_for(none, rate, size) and result.homes.size <= size
  claim every home in result.homes { @offers(home) }
  claim if @lists_exactly(none) { @is_page_after(none, result) }

  @next_page(paging.before_first(none, rate, size))
}

// The same for `best_within`. The later pages keep these limits.
pub fn Index.first_page_within(self, limits: Limits, rate: Rate, size: PageSize) -> Page {
  claim result.is_for(limits, rate, size) and result.homes.size <= size
  claim every home in result.homes { @offers(home) and limits.admit(home) }
  claim if @lists_exactly(limits) { @is_page_after(none, result) }

  @next_page(paging.before_first(limits, rate, size))
}

// The best unsold homes that rank after a page's last, at the price and area that it was shown
// with. It's empty if there are none, or if the page said that none follow. The page may be from
// another index, and then a home that's new or repriced here can be missed, or shown again.
pub fn Index.next_page(self, page: Page) -> Page {
  claim result.is_for(page.limits, page.rate, page.full_size)
  claim result.homes.size <= page.full_size
  claim every home in result.homes { @offers(home) and page.admits(home) }
  claim page.has_more or (result.homes.is_empty() and not result.has_more)
  claim if page.has_more and @lists_exactly(page.limits) {
    @is_page_after(page.homes.last(), result)
  }

  // Whatever has sold since, no home that's still to come is skipped, and none comes round again.
  claim every home: Home {
    if @lists_exactly(page.limits) and @offers(home) {
      Int(page.leads_to(home)) == Int(result.homes.has(home)) + Int(result.leads_to(home))
    }
  }

  if not page.has_more { return page.emptied() }
  @page_after(page)
}

// Leaves a home out of every later answer.
pub fn Index.sell(edit self, unit: Int) fails SaleError {
  claim succeeds == (old self).is_for_sale(unit)
  claim not @is_for_sale(unit)
  claim every other: Int {
    other == unit or @is_for_sale(other) == (old self).is_for_sale(other)
  }

  // A sale takes away that home, and hides no other.
  claim every home: Home {
    @offers(home) == (home.unit != unit and (old self).offers(home))
  }

  claim @is_peeled() == (old self).is_peeled()
  claim if (old self).is_cataloged() { @is_cataloged() }
  claim if fails { identical(self, old self) }

  // A refusal gives the true reason, and a home that's sold is still known.
  claim if fails :unknown_unit(named) { named == unit and not @knows(unit) }
  claim if fails :already_sold(named) { named == unit and @knows(unit) }
  claim every other: Int { @knows(other) == (old self).knows(other) }

  at = @quick_position_of(unit) else fail :unknown_unit(unit)
  if @layers.is_sold(at) { fail :already_sold(unit) }
  @layers.mark_sold(at)

  // Just one of the positions has been sold. Saying so makes the proof of the count quick.
  prove @by_unit.count(each => each == at) == 1
  prove @by_unit.count(each => @layers.is_unsold(each)) + @by_unit.count(each => each == at)
    == (old self).offer_count()
  @unsold_count -= 1
  if edit @front is some(front) and not front.note_sale(@layers, at) { @front = none }
}

pub fn Index.is_for_sale(self, unit: Int) -> Bool {
  claim result == any home: Home { @offers(home) and home.unit == unit }

  @position_of(unit) is some(at) and not @layers.is_sold(at)
}

// The unsold homes, in order of unit number.
pub fn Index.for_sale(self) -> List<Home> {
  claim every home: Home { result.has(home) == @offers(home) }
  claim every j in 0..result.size {
    every i in 0..j { result[i].unit < result[j].unit }
  }

  claim result.size == @offer_count()

  @by_unit.filter(at => not @layers.is_sold(at)).map(at => @layers.homes[at])
}

pub fn Index.layer_count(self) -> Size { @layers.count() }

// The homes of a layer, sold or not, counterclockwise on a plot with area across and price upward.
// The outermost layer has a depth of 0.
pub fn Index.layer(self, depth: Size) -> [Home] {
  require depth < @layer_count()

  span = @layers.span(depth)
  @layers.homes[span.start..span.end]
}

// The rest of this file defines the terms that the claims above use. None of it is compiled.

// Whether this very home is in the index, and hasn't been sold.
pub spec fn Index.offers(self, home: Home) -> Bool { @layers.offers(home) }

// Whether a home in the index has this unit number, sold or not.
pub spec fn Index.knows(self, unit: Int) -> Bool {
  any home in @layers.homes { home.unit == unit }
}

pub spec fn Index.offer_count(self) -> Int { @by_unit.count(at => @layers.is_unsold(at)) }

// Whether the layers are convex and nested. That a new index's are is only tested.
pub spec fn Index.is_peeled(self) -> Bool { @layers.is_peeled() }

// Whether the catalog, if there is one, is in order. For a new index that's only tested.
pub spec fn Index.is_cataloged(self) -> Bool {
  if @front is some(front) { front.is_cataloged(@layers) }
}

// The front's answers are only proved to be homes that are on offer, and not to be the best.
pub spec fn Index.has_front(self) -> Bool { @front is not none }

pub spec fn Index.may_list_from_front(self, count: Size) -> Bool {
  @front is some(front) and front.may_list(count)
}

// Whether a list of any length is proved to be right, with these limits or with none.
pub spec fn Index.lists_exactly(self, limits: Limits?) -> Bool {
  if limits is none { @is_peeled() and not @has_front() } else { @is_cataloged() }
}

// Whether a page has the best unsold homes after `last`, in order, and rightly says if more follow.
pub spec fn Index.is_page_after(self, last: Home?, page: Page) -> Bool {
  page.rate.has_in_order(page.homes)
    and (every home in page.homes { page.has_after(last, home) })
    and (every home: Home {
      if @offers(home) and page.has_after(last, home) {
        page.rate.accounts_for(page.homes, page.full_size, home)
      }
    })
    and page.has_more == any home: Home {
      @offers(home) and page.has_after(last, home) and not page.homes.has(home)
    }
}
