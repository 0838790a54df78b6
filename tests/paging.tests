import besthomes { Amount, Home, Index, Limits, Page, PageSize, Rate, either_index, with_front }
import parallel
import random { Rng }
import ./plain { Wishes }
import ./samples {
  Shape, any_rate, any_wishes, four_homes, generate, limits_of, thousand_homes, tower, units,
}
import ./suite { Suite }

// The unit numbers on each page, down to the first that says that no more follow.
fn pages_from(index: Index, first: Page) -> List<List<Int>> {
  var page = first, pages: List<List<Int>> = [units(first.homes)]
  while page.has_more {
    page = index.next_page(page)
    pages.push(units(page.homes))
  }

  pages
}

fn is_blank(page: Page) -> Bool { page.homes.is_empty() and not page.has_more }

test "pages go down the list, and the last says that no more follow" {
  index = either_index(tower)
  expect pages_from(index, index.first_page(Rate(5500), 2)) == [[102, 202], [101, 204], [301, 203]]
  expect pages_from(index, index.first_page(Rate(5500), 4)) == [[102, 202, 101, 204], [301, 203]]
}

test "the page after the last is empty, and so is the one after that" {
  index = either_index(tower)
  last = index.next_page(index.next_page(index.first_page(Rate(5500), 2)))
  expect is_blank(index.next_page(last)) and is_blank(index.next_page(index.next_page(last)))
}

test "one page can hold the whole list" {
  index = either_index(tower)
  (rate, size) = (Rate(5500), each(6, Size.max_items(), Size.largest()))
  first = each(index.first_page(rate, size), index.first_page_within(Limits(), rate, size))
  expect pages_from(index, first) == [[102, 202, 101, 204, 301, 203]]
  expect is_blank(index.next_page(first))
}

test "with no homes for sale, the first page is empty" {
  expect is_blank(either_index([]).first_page(Rate(5500), 2))
}

test "every page keeps the buyer's limits" {
  index = either_index(tower)
  first = index.first_page_within(Limits(budget: 450_000), Rate(8000), 2)
  expect pages_from(index, first) == [[102, 202], [204, 203], [101]]
}

test "if nothing fits, the first page is empty" {
  limits = Limits(budget: 250_000, least_area: 70)
  expect is_blank(either_index(tower).first_page_within(limits, Rate(8000), 2))
}

test "a home that sold before the buyer came is on no page" {
  var index = either_index(tower)
  index.sell(102)
  expect pages_from(index, index.first_page(Rate(5500), 2)) == [[202, 101], [204, 301], [203]]
}

test "buyers can take turns, and hand a page back twice" {
  index = either_index(tower)
  (one, other) = (index.first_page(Rate(5500), 2), index.first_page(Rate(0), 3))
  expect units(one.homes) == [102, 202] and units(other.homes) == [101, 203, 102]
  expect units(index.next_page(one).homes) == [101, 204]
  expect units(index.next_page(other).homes) == [202, 204, 301]
  expect units(index.next_page(one).homes) == [101, 204]
}

test "a tie can run across pages" {
  twins = [7, 3, 9, 5].map(unit => Home { unit, price: 100, area: 10 })
  index = either_index(twins + [Home { unit: 4, price: 200, area: 20 }])
  expect pages_from(index, index.first_page(Rate(10), 2)) == [[3, 4], [5, 7], [9]]
}

test "a thousand homes make 34 pages of 30" {
  (index, numbers) = (Index(thousand_homes()), units(thousand_homes()))
  pages = pages_from(index, index.first_page(Rate(0), 30))
  expect pages.size == 34 and pages[2] == numbers[60..90] and pages[33] == numbers[990..]
}

test "a sale from an earlier page hides no home from the next" {
  var index = either_index(tower)
  first = index.first_page(Rate(5500), 2)
  sold: List<Int> = each([102], [202], [102, 202])
  for unit in sold { index.sell(unit) }
  expect pages_from(index, first) == [[102, 202], [101, 204], [301, 203]]
}

test "a home that sells before its page is reached is left out" {
  var index = either_index(tower)
  first = index.first_page(Rate(5500), 2)
  index.sell(101)
  expect pages_from(index, first) == [[102, 202], [204, 301], [203]]
  index.sell(203)
  expect pages_from(index, first) == [[102, 202], [204, 301]]
  for unit in [204, 301] { index.sell(unit) }
  expect is_blank(index.next_page(first))
}

fn repriced(unit: Int, price: Amount) -> List<Home> {
  four_homes.map(home => if home.unit == unit { Home { ..home, price } } else { home })
}

test "after a price cut, the next page goes on from the last home shown" {
  index = either_index(four_homes)
  first = index.first_page(Rate(5500), 2)
  expect pages_from(either_index(repriced(101, 150_000)), first) == [[102, 202], [301]]
  expect is_blank(Index([]).next_page(first))
  expect pages_from(index, first) == [[102, 202], [101, 301]]
}

test "after a price rise, a home can be shown again" {
  first = Index(four_homes).first_page(Rate(5500), 2)
  expect pages_from(either_index(repriced(102, 400_000)), first) == [[102, 202], [101, 301], [102]]
}

test "new homes that rank before the last one shown are passed over" {
  first = Index(four_homes).first_page_within(Limits(budget: 330_000), Rate(5500), 1)
  bargains = List.filled_by(50, at => Home { unit: at + 1, price: 100_000, area: 50 })
  index = either_index(four_homes + bargains + [Home { unit: 400, price: 300_000, area: 60 }])
  expect pages_from(index, first) == [[102], [400], [101]]
}

test "after the last page, the next is empty even in an index that has a worse home" {
  first = either_index(four_homes).first_page(Rate(5500), 4)
  expect units(first.homes) == [102, 202, 101, 301] and not first.has_more
  index = either_index(four_homes + [Home { unit: 400, price: 900_000, area: 50 }])
  expect is_blank(index.next_page(first))
}

test "new twins of the last home shown come after it only if their unit numbers are higher" {
  first = either_index(four_homes).first_page(Rate(5500), 3)
  twins = [100, 150].map(unit => Home { ..four_homes[0], unit })
  expect pages_from(either_index(four_homes[1..] + twins), first) == [[102, 202, 101], [150, 301]]
}

test "a page's size is at least 1" { expect PageSize.of(0) is none and PageSize.of(1) == 1 }

data Buyer { wishes: Wishes?, rate: Rate, size: PageSize }

fn any_buyer(edit rng: Rng, homes: [Home]) -> Buyer {
  Buyer {
    wishes: if rng.chance(0.5) { any_wishes(edit rng, homes) } else { none },
    rate: any_rate(edit rng, homes),
    size: [1, 2, 10, 1 + rng.below(homes.size + 1)][rng.below(4)],
  }
}

fn first_page(index: Index, buyer: Buyer) -> Page {
  wishes = buyer.wishes else return index.first_page(buyer.rate, buyer.size)
  index.first_page_within(limits_of(wishes), buyer.rate, buyer.size)
}

fn whole_list(for_sale: [Home], buyer: Buyer) -> List<Home> {
  plain.best(plain.fitting(for_sale, buyer.wishes else Wishes {}), buyer.rate, for_sale.size)
}

test "buyers who page at once each get their own list, in even parts" (seed: u64, shape: Shape) {
  var rng = random.new(seed)
  homes = generate(edit rng, shape, 60)
  index = either_index(homes)
  buyers = List.filled_by(8, _ => any_buyer(edit rng, homes))
  paged = parallel.map(buyers, buyer => pages_from(index, first_page(index, buyer)))
  for at, buyer in buyers {
    list = units(whole_list(homes, buyer))
    parts = list.chunks(buyer.size).map(part => copy part)
    expect paged[at] == if list.is_empty() { [list] } else { parts }
  }
}

// This doesn't ask where a page starts, only that the buyer misses nothing and sees nothing twice.
test "whatever sells between pages, each has the best homes not yet seen" (
  seed: u64,
  shape: Shape,
) {
  var rng = random.new(seed)
  count = rng.below(120)
  homes = generate(edit rng, shape, count)
  buyer = any_buyer(edit rng, homes)
  var suite = Suite(either_index(homes), homes), seen = List<Home>()
  var page = first_page(suite.index, buyer)
  loop {
    unseen = whole_list(suite.for_sale, buyer).filter(home => not seen.has(home))
    expect page.homes == unseen.first_items(buyer.size)
    expect page.has_more == (unseen.size > buyer.size)
    if unseen.is_empty() { break }

    seen.extend(page.homes)
    for _ in 0..rng.below(5) {
      sold = rng.choice([page.homes[..], seen[..], suite.for_sale[..]][rng.below(3)]) else continue
      expect suite.index.is_for_sale(sold.unit) == suite.for_sale.has(sold)
      if suite.for_sale.has(sold) { suite.sell(sold) }
    }

    page = suite.index.next_page(page)
  }
}

// Some of the homes are withdrawn, some are repriced or remeasured, and others are new.
fn relisted(edit rng: Rng, shape: Shape, homes: [Home]) -> List<Home> {
  count = rng.below(120)
  (others, share) = (generate(edit rng, shape, count), rng.float())
  var listed = homes.filter(_ => not rng.chance(share))
  listed.extend(others.filter(other => not listed.any(home => home.unit == other.unit)))
  listed
}

test "any index takes any page, and goes on from the last home as it was shown" (
  seed: u64,
  shape: Shape,
) {
  var rng = random.new(seed)
  var for_sale = relisted(edit rng, shape, [])
  buyer = any_buyer(edit rng, for_sale)
  var page = first_page(Index(for_sale), buyer)
  for _ in 0..8 {
    for_sale = relisted(edit rng, shape, for_sale)
    var index = if rng.chance(0.5) { with_front(for_sale) } else { Index(for_sale) }
    for home in whole_list(for_sale, buyer).filter(_ => rng.chance(0.1)) { index.sell(home.unit) }

    last = if page.has_more { page.homes.last() } else { none }
    rest = whole_list(index.for_sale(), buyer).filter(home => {
      last is some(shown) and plain.ranks_after(home, shown, buyer.rate)
    })

    page = index.next_page(page)
    expect page.homes == rest.first_items(buyer.size) and page.has_more == (rest.size > buyer.size)
  }
}
