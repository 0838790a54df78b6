# besthomes
A Stet package that lists the best apartments for any tradeoff between price and space. It plots the homes by area and price, and peels them into convex layers, like the rings of an onion. Given what a buyer would pay for extra space, it searches the outer layer and moves inward only as needed.

Add it to a program with `stet add PATH/TO/THIS/FOLDER suite/besthomes`, and then:

```stet
import suite/besthomes { Home, Index, Limits, Rate }

fn main() {
  var index = Index([
    Home { unit: 101, price: 200_000, area: 40 },
    Home { unit: 102, price: 320_000, area: 70 },
    Home { unit: 202, price: 340_000, area: 70 },
    Home { unit: 301, price: 530_000, area: 100 },
  ])

  rate = Rate(5500)  // This buyer would pay 5,500 for an extra square meter.
  Console.print("{index.best(rate, 3).map(home => home.unit)}")  // [102, 202, 101]

  // Another has 330,000 to spend, and needs at least 55 square meters.
  limits = Limits(budget: 330_000, least_area: 55)
  Console.print("{index.best_within(limits, Rate(8000), 3).map(home => home.unit)}")  // [102]
  if index.stretch(limits, Rate(8000)) is some(more) {
    Console.print("{more.rise} more would get {more.home.unit}")  // 200000 more would get 301
  }

  // A third looks through the homes two at a time.
  first = index.first_page(rate, 2)
  Console.print("{first.homes.map(home => home.unit)} {first.has_more}")  // [102, 202] true
  second = index.next_page(first)
  Console.print("{second.homes.map(home => home.unit)} {second.has_more}")  // [101, 301] false

  index.sell(102)
  if index.favorite(rate) is some(favorite) and favorite.upper is some(change) {
    // 202 until 19000/3, and then 301
    Console.print("{favorite.home.unit} until {change.rate}, and then {change.above.unit}")
  }
}
```

demo/main.stet is a longer example, which `stet run demo/main.stet` runs.

## The calls
A home's score is `rate × area − price`. The highest score wins, and a tie goes to the lower unit number. A price or an area is any Int from 0 up, in whatever unit you like, and `Amount.of(n)` checks one that comes from outside. A rate is an exact fraction: if areas are in hundredths of a square meter, then 5,050 a square meter is `Rate(5050, 100)`.

| Call | What it does |
|-|-|
| `Index(homes)` | Builds the index. It fails if a unit number is repeated, or there are 2^32 homes or more. |
| `best(rate, count)` | The best unsold homes, in order. |
| `favorite(rate)` | The best unsold `home`, and the `lower` and `upper` changes that would replace it. |
| `changes()` | Every change of favorite, from the lowest rate to the highest. |
| `sell(unit)` | Leaves a home out from now on. It fails if the home is unknown or already sold. |
| `is_for_sale(unit)`, `for_sale()` | What's still unsold. |
| `layer_count()`, `layer(depth)` | The layers, for drawing them. |
| `rate.score(home)` | The score, multiplied by `rate.area` to keep it whole. |

A change has its `rate`, and the favorites just `below` it, exactly `at` it and just `above` it. Those all tie at that rate, so `at` can be a third home, whose size is in between.

### Within a buyer's limits
`Limits(budget, least_area, most_area)` takes any of the three, in the homes' own units. It fails with `ReversedAreas`, which has both areas, if the least is above the most. A home *fits* if it's unsold, costs no more than the budget, and its area is from the least to the most, both included. Limits belong to one search, and change nothing in the index.

| Call | What it does |
|-|-|
| `best_within(limits, rate, count)`, `favorite_within(limits, rate)`, `changes_within(limits)` | What `best`, `favorite` and `changes` would give in a new index of just the homes that fit. |
| `count_within(limits)` | How many homes fit. |
| `stretch(limits, rate)` | The least `rise` in the budget that would change the favorite, and the `home` that would then be the favorite. |
| `limits.with_budget(budget)` | The same limits on area, with another budget. |

The stretch keeps the limits on area. A dearer home that only ties with the favorite counts if its unit number is lower. If nothing fits, it's the least rise at which something does. It's none if there's no budget, or if no rise would change the favorite.

### A page at a time
| Call | What it does |
|-|-|
| `first_page(rate, size)`, `first_page_within(limits, rate, size)` | The first `size` homes that `best` or `best_within` would list. The size is any count from 1 up, and `PageSize.of(n)` checks one that comes from outside. |
| `next_page(page)` | The page after this one, with the same rate, limits and size. |

A page has its `homes`, and `has_more` says whether any follow. The last may be short. If nothing fits, the first page is empty, and so is any page after the last.

Homes may sell while a buyer is reading. The next page has the best homes that are then unsold and come after the last one shown, so none is skipped or shown twice. If all of those have sold, it's empty, although the page before said that more followed.

The index keeps nothing about a buyer, so any number can page at once, and a page can be handed back more than once.

Any index takes any page, such as the new one that you build to change a price. The next page has that index's best unsold homes that are within the page's limits, and that rank after the last home shown, at the price and area that it was shown with. **So a home that's new or repriced can be missed, or shown again.** If it now ranks before that last home, it's on no later page, and if it now ranks after, it's on one even if the buyer has seen it. After a page that said no more follow, the next is empty in any index.

## Size and speed
The index is the records themselves, in the order of their layers. Beside them it keeps 4 bytes for each layer's boundary, just over a bit for each home to mark it sold, and 4 bytes for each home to find it by unit number.

Buyers take the best homes first, so sales soon eat through hundreds of layers. The index therefore also keeps a *front*: the cheap side of the ten outer layers of the homes that are still for sale. A search starts there, and each sale mends it. It takes 4 bytes for each distinct pair of price and area, 28 for each distinct area, up to 64 KB to find its homes by unit number, and from 18 KB up for the rows that hold its layers: 375 KB if the longest layer has 1,000 points, and at most 3 MB. Those rows may never take more than the records do, so a small index has no front, and none takes much more than 2 KB plus four times its records.

| Homes | Their records | The whole index |
|-:|-:|-:|
| 10 | 0.24 KB | under 2 KB |
| 200 | 4.8 KB | 7 KB |
| 2,000 | 48 KB | 91 KB |
| 100,000 | 2.4 MB | 3.1 MB |
| 1,000,000 | 24 MB | 30 MB |

Building takes O(n log n) time, and uses every core from about 30,000 homes up. It needs about 35 bytes a home while it runs if the homes come in few sizes, and about 100 otherwise. A million homes in 1,600 sizes build in 35 ms on four cores.

bench/season.stet runs a season of sales in a city of a million homes and then in 50 developments. That's 600,000 buyers and 120,000 sales, and takes about 0.2 s and 60 MB, of which 24 MB is the caller's own list. To repeat it, run `stet build bench/season.stet -o tmp/season && tmp/season`.

These rough times are for a realistic spread of homes in up to 16,000 sizes. To repeat them, run `stet build bench/main.stet -o tmp/bench && tmp/bench 1000000`.

| Homes | Build | Best 10 | Favorite | Sale | Best 10, with the best tenth sold | Scoring every home |
|-:|-:|-:|-:|-:|-:|-:|
| 1,000 | 1 ms | 0.3 µs | 0.1 µs | 2 µs | 0.2 µs | 6 µs |
| 100,000 | 0.15 s | 0.5 µs | 0.1 µs | 1.5 µs | 0.4 µs | 400 µs |
| 1,000,000 | 0.2 s | 0.5 µs | 0.1 µs | 2 µs | 0.5 µs | 4,000 µs |

Identical homes don't slow each other's sales, and a million of them sell in 0.2 s. At its worst a sale scans one home of every size, or moves or rereads a whole layer of the front. That takes 20 µs if the cheapest homes of 8,000 sizes are in a line, and the slowest found is 300 µs, where one size is far cheaper than 32,000 others.

With a front, the units of price and area matter little, and nor does one very dear home. These are the times in the city for 100,000 buyers who each ask for the best ten and the favorite, of whom every fifth buys one. To repeat them, run `stet build test/cities.stet -o tmp/cities && tmp/cities`.

| The city | The buyers | Best 10 within limits |
|-|-:|-:|
| As it is, with one home at 10^13, or in dong with a villa | 0.03 s | 22 µs |
| Where the rate's two figures, times the largest price and area, pass 2^52 | 0.08 s | 22 µs |
| With 5,000 more sizes at one price per square meter | 0.08 s | 32 µs |

A list at a rate where many sizes tie looks at each of them, and a search within limits takes time in proportion to the number of sizes. The limits past which an index has no front are [below](#without-the-front).

### Searching within limits
A buyer's favorite may then be in any layer, so these searches don't use the layers. Homes of one size rank in the same order at every rate, and the front keeps a *catalog* of them, from the cheapest up. A search looks at the first unsold home of each size, and a list goes further down only the best few sizes. That takes longer than a search without limits does, even if `Limits()` rules nothing out.

These are the mean times in the city, for buyers with budgets of 250,000 to 700,000 and least areas of 40 to 70 square meters. To repeat them, run `stet build bench/limits.stet -o tmp/limits && tmp/limits`.

| The city | Best 10 | Favorite | Stretch | Changes | Count | Scoring every home |
|-|-:|-:|-:|-:|-:|-:|
| None sold | 21 µs | 15 µs | 12 µs | 10 µs | 700 µs | 1,150 µs |
| The best tenth sold | 18 µs | 13 µs | 10 µs | 9 µs | 700 µs | 1,050 µs |

The count always scans every home, and so do the other calls in an index that has no front. For a million homes that nearly all fit, the best 10, the favorite and the stretch then take 3 to 14 ms, the changes 13 to 45 ms, and a list of all the homes up to 70 ms. Sorting the homes takes about 80 ms. The slowest case found is a million changes among figures near the largest Int, whose rates have to be reduced: that takes 120 ms.

The catalog adds 4 bytes for each size, which is 0.02% of the city's index and at most about 7% of any.

### Paging
A page is cut from the list down to its end, and takes about as long as that list, so later pages take longer. Homes that have sold or gone since the page before still count toward that length. These are the mean times for pages of ten in the city, with none sold, and each list's time is in brackets. To repeat them, run `stet build bench/paging.stet -o tmp/paging && tmp/paging`.

| The buyer | Page 1 | Page 2 | Page 10 |
|-|-:|-:|-:|
| No limits | 0.13 µs (0.10) | 0.9 µs (0.9) | 2.6 µs (2.6) |
| With limits | 25 µs (20) | 32 µs (30) | 47 µs (47) |

In another index, more homes may come before a page than did. The first page after the switch then tries lists that are each four times longer. That takes up to about six times as long as its own list, and 0.2 s at the end of a million homes.

### Without the front
The answers to searches without limits are the same, but come from the index's own layers, if:
- there are fewer than 744 homes
- the homes come in more than 32,768 sizes, or any home's price or area is 2^52 or more, which is about 4.5 × 10^15
- a layer of the front has ever been too long for its rows, as when homes of many sizes lie along one curve, or all cost the same for each square meter. The limit is 31 points at 744 homes, 63 at 1,224 and 1,023 at 15,624, and rises to 8,191 from 123,144 homes up
- a list goes deeper than the front, which can happen above 10 homes and always does above 64

A search then takes a microsecond or two in a new index, but the city's buyers take 200 times as long without its front. Two things slow a search.
- **Sales.** It looks into each layer that has a better home that's sold, which takes 500 µs for the best 10 of a million with the best tenth sold. `Index(index.for_sale())` brings back the full speed.
- **Long ties.** If many homes of different sizes tie exactly, at the buyer's rate or at a change, it compares all their unit numbers. Identical homes don't have this cost.

`favorite` scans the homes instead once its search has taken about as long as that would. So on any market it takes at worst about three times as long as such a scan, which is what `favorite_within(Limits(), rate)` does in an index with no front. That's up to about 30 ms for a million homes. `best` has no such limit, and the slowest best 10 found among a million homes takes 25 ms, which is up to 20 times as long as scoring them all.

`changes` takes a search for each change. If sales make that too slow, it scans the homes instead, which takes 0.2 s for half a million changes among a million homes.

## What's proved
The proofs are about calls that return. Only the arithmetic and the cutting of pages named below are proved never to panic, and no search is proved to finish. `stet prove --list-claims` lists the claims, and the main ones are in besthomes.stet, limits.stet and scoring.stet.

### In every index
Where a rule says *checked*, it holds because each call tests its own work, and would panic rather than break it.
- A new index offers exactly the homes that it was given, identical ones included, and their unit numbers all differ (checked).
- A build is refused just when it has too many homes or a unit number is repeated, and the refusal gives the true reason (checked).
- `for_sale` lists each unsold home once, in order of unit number, and `is_for_sale` agrees with it.
- `sell` succeeds just when the home is for sale, and takes away that home and no other. A refused sale changes nothing, and gives the true reason.
- No search or page ever offers a home that's sold, or isn't in the index (checked, for answers from the front).
- `best` gives as many homes as were asked for, or as are left, and `favorite` is none only when none is left (checked).
- `Limits` keeps the limits that it's given. It's refused just when the least area is above the most, and the refusal gives both.
- A buyer with limits is only offered homes that fit, and `count_within` is how many do. A stretch's home fits once the budget has risen by that much.
- A page has no more homes than its size, and keeps the rate, limits and size of the page before. After a page that says no more follow, the next is empty and says so too.
- Cutting a page from a list never panics, whichever index gave the page before.
- Scores, comparisons of rates and the rate at which two homes break even are exact for all figures, and never overflow. Reducing a rate doesn't change its value.

One buyer's limits or paging can't affect another's answers, since the compiler doesn't let a search change the index.

### That the answers are the best ones
These rules are proved for some searches, and only tested for others. The table below says which. For a buyer with limits, they're about the homes that fit.
- **The list** is exactly what scoring every unsold home would give, with ties going to the lower unit number, and no home twice.
- **The favorite** is the first of that list, and there's none just when the list is empty. It stays the favorite at every rate between its two changes, and at none beyond them.
- **The changes** are all there, in order, with no false ones. Each names the right homes `below`, `at` and `above` its rate.
- **The stretch** makes its home the favorite, and any smaller rise leaves the favorite as it is. If there's no stretch, no rise changes the favorite.
- **Pages** start at the top of the list. Each goes on from the last home shown, whatever has sold in between and whichever index showed it. So within one index, no unsold home is skipped or shown twice. A page is full unless it's the last, and says that more follow just when they do.

| The buyer | In an index with no front | In an index with a front |
|-|-|-|
| Has limits | Proved | Proved, if the catalog is in order |
| Has no limits | Proved, if the layers are convex and nested | **Only tested**, unless `best` is asked for more than 64 homes, which is proved as if there were no front |

**Most indexes of 744 homes or more have a front.** So in those, that an ordinary `best`, `favorite`, `changes` or page gives the best homes, in order and with none twice, is only tested.

That building an index meets the table's two conditions is only tested too. A sale is proved to keep them.

## What's checked at run time
These parts aren't proved, so the proofs above rest on checks, which panic if the package has a bug. Together they cost about 7% of the season's time.
- Each build checks that it has copied as many homes as it was given, and that its list by unit number is in strictly rising order. Before it refuses a repeated unit number, it checks that the caller's list really has it twice.
- Each search checks that every home that the front picks is unsold, that a list has the right length, and that there's a favorite if a home is left.
- List indexes and sums that aren't proved to be in range are checked too.

## What's only tested
- **The front's answers.** They're compared with a plain version that scores every home (tests/plain.tests) and with the proved search, as homes are sold down to the last. besthomes.tests also compares all ten of its layers with a fresh peeling as sales mend them. Small test inputs are given a front by besthomes.fakes. The inputs include identical homes, homes in a line, wide layers, rates that cause or just miss a tie, and figures up to the largest Int.
- **Pages from the front.** tests/paging.tests compares pages with the plain version, with and without limits, as homes sell between them, as several buyers page at once, and as a page goes from one index to another.
- **Sorting and peeling,** including that the layers are convex and nested, and the catalog in order, in the sense that the proofs need. That a rate is in lowest terms is only tested too.
- **Floats,** in the front and in the build for few sizes. It's proved that the limit on figures lets through all prices under 10^15 and areas under a million, and none of 2^52 or more, and that a rate that passes its own limit keeps the scores within 2^53. That the code applies those limits, that rounding never reverses an order, and that every close call goes to exact arithmetic are tested, on both sides of each limit and on points that miss a line by the least amount.
- **Work and size.** ranking.tests checks that a search opens no more of the index's layers than it needs, besthomes.tests that the front is kept and used and its catalog trimmed, test/size.stet the memory of 1 to 124,000 homes, and test/work.stet that building, selling and each search stay within a limit on CPU time, for 100,000 homes of awkward shapes. test/twins.stet checks that millions of identical homes sell within such a limit, in several orders. test/favorites.stet checks that the favorite takes at most three times as long as a scan, on markets of many shapes as they sell out. test/limits.stet checks that in the city, the best 10, the favorite and the stretch within limits each take under a twentieth of the time of scoring every home, test/paging.stet that a page there takes under four times as long as its list, and test/cities.stet that the city takes at most five times as long in other units, or with homes added.
- **Large inputs.** test/large.stet checks the rankings and changes of 100,000 homes, test/limits.stet the answers within limits for those and for the city, test/paging.stet the pages of 100,000, and test/season.stet checks that the season's answers are the ones that the layers alone gave.
