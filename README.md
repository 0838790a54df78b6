# besthomes
This Stet package lists the best apartments for any tradeoff between price and space. It's for a sales suite, where each buyer puts a different value on an extra square meter. Given that *rate*, it finds the best unsold homes, and the rates at which the favorite would change. The answers are the ones that scoring every home would give, in a small part of the time.

It plots the homes by area and price, and peels them into convex *layers*, like the rings of an onion. A search starts at the outer layer, and moves inward only as needed. Most indexes of 744 homes or more also keep a *front*, which is a shortcut to the best homes that are still for sale. **Ordinary answers from the front are tested, but not proved to be the best.** [What's proved](#whats-proved) has the details.

## Try it
Make a program, and add the package to it:

```sh
stet new shop tool empty
cd shop
stet add PATH/TO/THIS/FOLDER suite/besthomes
```

Put this in src/main.stet, and run it with `stet run`. The comments show what it prints.

```stet
import suite/besthomes { Home, Index, Limits, Rate }

fn main() {
  var index = Index([
    Home { unit: 101, price: 200_000, area: 40 },
    Home { unit: 102, price: 320_000, area: 70 },
    Home { unit: 202, price: 340_000, area: 70 },
    Home { unit: 301, price: 530_000, area: 100 },
  ])

  rate = Rate(5500)  // This buyer would pay 5,500 for an extra square meter.
  Console.print("{index.best(rate, 3).map(home => home.unit)}")  // [102, 202, 101]

  // Another has 330,000 to spend, and needs at least 55 square meters.
  limits = Limits(budget: 330_000, least_area: 55)
  Console.print("{index.best_within(limits, Rate(8000), 3).map(home => home.unit)}")  // [102]
  if index.stretch(limits, Rate(8000)) is some(more) {
    Console.print("{more.rise} more would get {more.home.unit}")  // 200000 more would get 301
  }

  // A third looks through the homes two at a time.
  first = index.first_page(rate, 2)
  Console.print("{first.homes.map(home => home.unit)} {first.has_more}")  // [102, 202] true
  second = index.next_page(first)
  Console.print("{second.homes.map(home => home.unit)} {second.has_more}")  // [101, 301] false

  index.sell(102)
  if index.favorite(rate) is some(favorite) and favorite.upper is some(change) {
    // 202 until 19000/3, and then 301
    Console.print("{favorite.home.unit} until {change.rate}, and then {change.above.unit}")
  }
}
```

For a longer example, run `stet run demo/main.stet` in this folder.

## The calls
A home's score is `rate × area − price`. The highest score wins, and a tie goes to the lower unit number. A price or an area is any Int from 0 up, in whatever unit you like, and `Amount.of(n)` checks one that comes from outside. A rate is an exact fraction, and may be negative. If areas are in hundredths of a square meter, then 5,050 a square meter is `Rate(5050, 100)`.

| Call | What it does |
|-|-|
| `Index(homes)` | It builds the index, and fails if a unit number is repeated or there are 2^32 homes or more. |
| `best(rate, count)` | It lists the best unsold homes, in order. |
| `favorite(rate)` | It gives the best unsold `home`, and the `lower` and `upper` changes that would replace it. |
| `changes()` | It lists every change of favorite, from the lowest rate to the highest. |
| `sell(unit)` | It leaves a home out from now on, and fails if the home is unknown or already sold. |
| `is_for_sale(unit)`, `for_sale()` | They say what's still unsold. |
| `layer_count()`, `layer(depth)` | They give the layers, with their sold homes too, for drawing. |
| `rate.score(home)` | It gives the score, multiplied by `rate.area` to keep it whole. |

A change has its `rate`, and the favorites just `below` it, exactly `at` it and just `above` it. Those all tie at that rate, so `at` can be a third home, whose size is in between.

A sale is final. To relist a home, add one or change a price, build a new index.

### Within a buyer's limits
`Limits(budget, least_area, most_area)` takes any of the three, and fails with `ReversedAreas`, which has both areas, if the least is above the most. A home *fits* if it's unsold, costs no more than the budget, and its area is from the least to the most, both included. Limits belong to one search, and change nothing in the index.

| Call | What it does |
|-|-|
| `best_within(limits, rate, count)`, `favorite_within(limits, rate)`, `changes_within(limits)` | They give what `best`, `favorite` and `changes` would in a new index of just the homes that fit. |
| `count_within(limits)` | It counts the homes that fit. |
| `stretch(limits, rate)` | It gives the least `rise` in the budget that would change the favorite, and the `home` that would then be the favorite. |
| `limits.with_budget(budget)` | It gives the same limits on area, with another budget. |

The stretch keeps the limits on area. A dearer home that only ties with the favorite counts if its unit number is lower. If nothing fits, the stretch is the least rise at which something does. It's none if there's no budget, or if no rise would change the favorite.

### A page at a time
| Call | What it does |
|-|-|
| `first_page(rate, size)`, `first_page_within(limits, rate, size)` | They give the first `size` homes that `best` or `best_within` would list. The size is at least 1, and `PageSize.of(n)` checks one that comes from outside. |
| `next_page(page)` | It gives the page after this one, with the same rate, limits and size. |

A page has its `homes`, and `has_more` says whether any followed when it was made. The last page may be short. If nothing fits, the first page is empty, and so is any page after the last, in any index. The index keeps nothing about a buyer, so any number can page at once, and a page can be handed back more than once.

Homes may sell while a buyer is reading. The next page has the best homes that are then unsold and come after the last one shown, so none is skipped or shown twice. If all of those have sold, it's empty, although the page before said that more followed.

Any index takes any page, such as the new one that you build to change a price. The next page has that index's best homes that fit and rank after the last one shown, at the price and area that it was shown with. **So a home that's new or repriced can be missed, or shown again.**

## Size and speed
An index is little more than the records themselves, in the order of their layers. A million homes take 24 MB as records and 30 MB as an index, and no index takes much more than 2 KB plus four times its records. Building takes O(n log n) time, which is about 0.2 s for a million homes.

Among a million realistic homes, the best ten or the favorite takes under a microsecond, and a sale takes about two. A search within limits takes about 20 µs, and counting the homes that fit takes about a millisecond. A page takes about as long as the list down to its end.

An index has no front if it's small, has more than 32,768 sizes or a figure of 2^52 or more, or has very many sizes along one line or curve. Its answers are the same, but can be hundreds of times slower as homes sell, and `changes()` can take seconds. [PERFORMANCE.md](PERFORMANCE.md) has the timings and the slow cases.

## What's proved
The proofs are about calls that return. Only the arithmetic and the cutting of pages named below are proved never to panic, and no search is proved to finish. `stet prove --list-claims` lists the claims.

### That the answers are the best ones
These rules are proved for some searches, and only tested for others. For a buyer with limits, they're about the homes that fit.
- **The list** is exactly what scoring every unsold home would give, with no home twice.
- **The favorite** is the first of that list, and there's none just when the list is empty. It stays the favorite at every rate between its two changes, and at none beyond them.
- **The changes** are all there, in order, with no false ones, and each names the right homes.
- **The stretch** makes its home the favorite, and any smaller rise leaves the favorite as it is. If there's no stretch, no rise changes the favorite.
- **Pages** start at the top of the list, and each goes on from the last home shown, whatever has sold in between. A page is full unless it's the last, and says that more follow just when they do.

| The buyer | In an index with no front | In an index with a front |
|-|-|-|
| Has limits | Proved | Proved, if the front's catalog of homes by size and price is in order |
| Has no limits | Proved, if the layers are convex and nested | **Only tested**, except that `best` for more than 64 homes is proved as if there were no front |

**Most indexes of 744 homes or more have a front. So in those, that an ordinary `best`, `favorite`, `changes` or page gives the best homes, in order and with none twice, is only tested.** That a new index meets the table's two conditions is only tested too, though a sale is proved to keep them.

### In every index
- `for_sale` lists each unsold home once, in order of unit number, and `is_for_sale` agrees with it.
- `sell` succeeds just when the home is for sale, and takes away that home and no other. A refused sale changes nothing, and gives the true reason.
- `Limits` keeps the limits that it's given, and is refused just when the least area is above the most.
- A buyer with limits is only offered homes that fit, and `count_within` is how many do. A stretch's home fits once the budget has risen by that much.
- A page has no more homes than its size, and keeps the rate, limits and size of the page before. After the last page, the next is empty. Cutting a page from a list never panics.
- Scores, comparisons of rates and the rate at which two homes break even are exact for all figures, and never overflow.

One buyer's limits or paging can't affect another's answers, since the compiler doesn't let a search change the index.

## What's checked as it runs
These rules hold because each call tests its own work, and would panic rather than break them.
- A new index has exactly the homes that it was given, identical ones included. A build is refused just when it has too many homes or a unit number is repeated, and gives the true reason.
- No search or page offers a home that's sold or isn't in the index. That's checked for the front's ordinary answers, and proved for the rest.
- `best` gives as many homes as were asked for, or as are left, and `favorite` is none only when none is left.
- Any list index or sum that isn't proved to be in range is checked too.

## What's only tested
- **The front's ordinary answers and pages** are compared with a plain version that scores every home, as homes sell down to the last. The inputs include identical homes, homes in a line, rates that cause or just miss a tie, and figures up to the largest Int.
- **Sorting and peeling** are tested to leave the layers convex and nested, and the catalog in order, in the sense that the proofs need. That a rate is in lowest terms is only tested too.
- **Floats** speed up the front and the build. Tests check that rounding never reverses an order, and that every close call goes to exact arithmetic.
- **Time and memory** are held to limits by the scripts in test/.

## Finding your way
Read these files first, in this order:
1. besthomes.stet has every call, with what's proved of it. Its private helpers are in workings.stet.
2. scoring.stet has homes, rates and the order of a buyer's list.
3. layers.stet has the layers, which peeling.stet builds. ranking.stet searches them for a list, and favorites.stet for the favorite and its changes.
4. front/front.stet explains the front, and names its parts.
5. selection.stet, stretching.stet and paging.stet serve a buyer who has limits or reads pages.

NOTES.md has the rules that any change has to keep. The lemmas are in convexity.stet and the folders named proofs/, and you can skip them at first.

| Where | What's there | How to run it |
|-|-|-|
| tests/ | These test the calls as a user sees them, mostly against the plain version in tests/plain.tests. | `stet test` |
| NAME.tests | These test the insides of NAME.stet. Helpers that need a module's private parts are in NAME.fakes. | `stet test` |
| test/ | These are programs that check large inputs, time and memory. They take a few minutes. | `stet test --scripts` |
| bench/ | Each file is a benchmark: main.stet for ordinary searches, season.stet for a season of sales, limits.stet and paging.stet. What they share with test/ is in bench/support/. | `stet build bench/season.stet -o tmp/season && tmp/season` |

A change has to pass `stet prove --thorough`, and then `stet test --thorough --scripts`.
