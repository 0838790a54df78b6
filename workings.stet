// The index's private helpers, which choose between its front and its layers, and fill its pages.

part of besthomes

const home_bytes = 24

// The index has to stay in proportion to its records, so a front's rows may not outgrow them.
fn room_for_front(home_count: Size) -> Size { home_bytes * home_count }

inline fn Index.search(self, rate: Rate, count: Size) -> List<Home> {
  if @front is some(front) and front.best(@layers, rate, count) is some(best) { return best }

  ranking.best(@layers, rate, count)
}

fn Index.within(self, limits: Limits) -> Selection {
  claim every home: Home {
    result.offers(home) == (@offers(home) and limits.admit(home))
  }

  Selection { layers: @layers, limits }
}

// The positions of homes that fit, including all that could be the favorite at any rate.
fn Index.rivals(self, limits: Limits) -> List<u32> {
  claim every at in result { @within(limits).has(at) }
  claim if @is_cataloged() { @within(limits).is_led_by(result) }

  if @front is some(front) { return front.rivals(@within(limits)) }
  @within(limits).positions()
}

fn Index.position_of(self, unit: Int) -> Size? { directory.find(@by_unit, @layers.homes, unit) }

// The same, but it tries the front's hints first.
fn Index.quick_position_of(self, unit: Int) -> Size? {
  if @front is some(front) and front.position_of(@layers, unit) is some(at) { return at }
  @position_of(unit)
}

// When a list stops short of a page's end, the next try is this many times longer. A smaller figure
// would take more tries, and a larger one would overshoot further.
const list_growth = 4

// Cuts the next page from the top of its buyer's list. In the index that gave `page`, the first try
// is long enough. In another, more homes may come before the page than did.
inline fn Index.page_after(self, page: Page) -> Page {
  var reach = page.reach()
  loop {
    count = min(reach, @unsold_count)
    (top, is_whole) = @top_of_list(page, count)
    if page.next_from(top, is_whole) is some(next) { return next }
    reach = list_growth * count
  }
}

// The first `count` homes in the list of a page's buyer, and whether that's all of it.
fn Index.top_of_list(self, page: Page, count: Size) -> (List<Home>, Bool) {
  proved require count <= @unsold_count

  claim every home in result.0 { @offers(home) and page.admits(home) }
  claim if @lists_exactly(page.limits) {
    page.rate.has_in_order(result.0)
      and (every home: Home {
        if @offers(home) and page.admits(home) { page.rate.accounts_for(result.0, count, home) }
      })
      and result.1 == every home: Home {
        if @offers(home) and page.admits(home) { result.0.has(home) }
      }
  }

  // Counting the homes that fit takes a scan, so this asks for one more to see if any follow.
  if page.limits is some(limits) {
    var top = @best_within(limits, page.rate, count + 1)
    is_whole = top.size <= count
    top.truncate(count)
    return (top, is_whole)
  }

  // Here the count is known, and one more home could be deeper than the front, which is far slower.
  top = @best(page.rate, count)
  proof whole_by_count(self, page.rate, top)
  (top, count == @unsold_count)
}
