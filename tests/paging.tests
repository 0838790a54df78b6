import besthomes { Home, Index, Page, Rate, either_index }
import ./samples { tower, units }

// The unit numbers on each page, down to the first that says that no more follow.
fn pages_from(index: Index, first: Page) -> List<List<Int>> {
  var page = first, pages: List<List<Int>> = [units(first.homes)]
  while page.has_more {
    page = index.next_page(page)
    pages.push(units(page.homes))
  }

  pages
}

fn is_blank(page: Page) -> Bool { page.homes.is_empty() and not page.has_more }

test "pages go down the list, and the last says that no more follow" {
  index = either_index(tower)
  expect pages_from(index, index.first_page(Rate(5500), 2)) == [[102, 202], [101, 204], [301, 203]]
  expect pages_from(index, index.first_page(Rate(5500), 4)) == [[102, 202, 101, 204], [301, 203]]
}

test "the page after the last is empty, and so is the one after that" {
  index = either_index(tower)
  last = index.next_page(index.next_page(index.first_page(Rate(5500), 2)))
  expect is_blank(index.next_page(last)) and is_blank(index.next_page(index.next_page(last)))
}

test "one page can hold the whole list" {
  index = either_index(tower)
  first = index.first_page(Rate(5500), each(6, Size.max_items(), Size.largest()))
  expect pages_from(index, first) == [[102, 202, 101, 204, 301, 203]]
  expect is_blank(index.next_page(first))
}

test "with no homes for sale, the first page is empty" {
  expect is_blank(either_index([]).first_page(Rate(5500), 2))
}

test "a home that sold before the buyer came is on no page" {
  var index = either_index(tower)
  index.sell(102)
  expect pages_from(index, index.first_page(Rate(5500), 2)) == [[202, 101], [204, 301], [203]]
}

test "buyers can take turns, and hand a page back twice" {
  index = either_index(tower)
  (one, other) = (index.first_page(Rate(5500), 2), index.first_page(Rate(0), 3))
  expect units(one.homes) == [102, 202] and units(other.homes) == [101, 203, 102]
  expect units(index.next_page(one).homes) == [101, 204]
  expect units(index.next_page(other).homes) == [202, 204, 301]
  expect units(index.next_page(one).homes) == [101, 204]
}

test "a tie can run across pages" {
  twins = [7, 3, 9, 5].map(unit => Home { unit, price: 100, area: 10 })
  index = either_index(twins + [Home { unit: 4, price: 200, area: 20 }])
  expect pages_from(index, index.first_page(Rate(10), 2)) == [[3, 4], [5, 7], [9]]
}

test "a thousand homes make 34 pages of 30" {
  numbers = List.filled_by(1000, at => at + 1)
  index = Index(numbers.map(unit => Home { unit, price: 1000 * unit, area: 50 + unit % 7 }))
  pages = pages_from(index, index.first_page(Rate(0), 30))
  expect pages.size == 34 and pages[2] == numbers[60..90] and pages[33] == numbers[990..]
}

test "a sale from an earlier page hides no home from the next" {
  var index = either_index(tower)
  first = index.first_page(Rate(5500), 2)
  sold: List<Int> = each([102], [202], [102, 202])
  for unit in sold { index.sell(unit) }
  expect pages_from(index, first) == [[102, 202], [101, 204], [301, 203]]
}

test "a home that sells before its page is reached is left out" {
  var index = either_index(tower)
  first = index.first_page(Rate(5500), 2)
  index.sell(101)
  expect pages_from(index, first) == [[102, 202], [204, 301], [203]]
  index.sell(203)
  expect pages_from(index, first) == [[102, 202], [204, 301]]
  for unit in [204, 301] { index.sell(unit) }
  expect is_blank(index.next_page(first))
}
