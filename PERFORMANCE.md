# Size and speed
This page has the detailed timings, and the inputs that are known to be slow. [README.md](README.md) explains the calls, and NOTES.md has the limits on speed that the package has to keep. The *city* is a million made-up homes in 5,000 buildings.

## Size
The index is the records themselves, in the order of their layers. Beside them it keeps 4 bytes for each layer's boundary, just over a bit for each home to mark it sold, and 4 bytes for each home to find it by unit number.

Buyers take the best homes first, so sales soon eat through hundreds of layers. The index therefore also keeps a *front*: the cheap side of the ten outer layers of the homes that are still for sale. A search starts there, and each sale mends it. It takes 4 bytes for each distinct pair of price and area, 28 for each distinct area, up to 64 KB to find its homes by unit number, and from 18 KB up for the rows that hold its layers: 375 KB if the longest layer has 1,000 points, and at most 3 MB. Those rows may never take more than the records do, so a small index has no front, and none takes much more than 2 KB plus four times its records.

| Homes | Their records | The whole index |
|-:|-:|-:|
| 10 | 0.24 KB | under 2 KB |
| 200 | 4.8 KB | 7 KB |
| 2,000 | 48 KB | 91 KB |
| 100,000 | 2.4 MB | 3.1 MB |
| 1,000,000 | 24 MB | 30 MB |

Building takes O(n log n) time, and uses every core from about 30,000 homes up. It needs about 35 bytes a home while it runs if the homes come in few sizes, and about 100 otherwise. A million homes in 1,600 sizes build in 35 ms on four cores.

## Searches and sales
bench/season.stet runs a season of sales in a city of a million homes and then in 50 developments. That's 600,000 buyers and 120,000 sales, and takes about 0.2 s and 60 MB, of which 24 MB is the caller's own list. To repeat it, run `stet build bench/season.stet -o tmp/season && tmp/season`.

These rough times are for a realistic spread of homes in up to 16,000 sizes. To repeat them, run `stet build bench/main.stet -o tmp/bench && tmp/bench 1000000`.

| Homes | Build | Best 10 | Favorite | Sale | Best 10, with the best tenth sold | Scoring every home |
|-:|-:|-:|-:|-:|-:|-:|
| 1,000 | 1 ms | 0.3 µs | 0.1 µs | 2 µs | 0.2 µs | 6 µs |
| 100,000 | 0.15 s | 0.5 µs | 0.1 µs | 1.5 µs | 0.4 µs | 400 µs |
| 1,000,000 | 0.2 s | 0.5 µs | 0.1 µs | 2 µs | 0.5 µs | 4,000 µs |

The checks that each call makes of its own work cost about 7% of the season's time.

Identical homes don't slow each other's sales, and a million of them sell in 0.2 s. At its worst a sale scans one home of every size, or moves or rereads a whole layer of the front. That takes 20 µs if the cheapest homes of 8,000 sizes are in a line, and the slowest found is 300 µs, where one size is far cheaper than 32,000 others.

With a front, the units of price and area matter little, and nor does one very dear home. These are the times in the city for 100,000 buyers who each ask for the best ten and the favorite, of whom every fifth buys one. To repeat them, run `stet build test/cities.stet -o tmp/cities && tmp/cities`.

| The city | The buyers | Best 10 within limits |
|-|-:|-:|
| As it is, with one home at 10^13, or in dong with a villa | 0.03 s | 22 µs |
| Where the rate's two figures, times the largest price and area, pass 2^52 | 0.08 s | 22 µs |
| With 5,000 more sizes at one price per square meter | 0.08 s | 32 µs |

A list at a rate where many sizes tie looks at each of them, and a search within limits takes time in proportion to the number of sizes. The limits past which an index has no front are [below](#without-the-front).

## Searching within limits
A buyer's favorite may then be in any layer, so these searches don't use the layers. Homes of one size rank in the same order at every rate, and the front keeps a *catalog* of them, from the cheapest up. A search looks at the first unsold home of each size, and a list goes further down only the best few sizes. That takes longer than a search without limits does, even if `Limits()` rules nothing out.

These are the mean times in the city, for buyers with budgets of 250,000 to 700,000 and least areas of 40 to 70 square meters. To repeat them, run `stet build bench/limits.stet -o tmp/limits && tmp/limits`.

| The city | Best 10 | Favorite | Stretch | Changes | Count | Scoring every home |
|-|-:|-:|-:|-:|-:|-:|
| None sold | 21 µs | 15 µs | 12 µs | 10 µs | 700 µs | 1,150 µs |
| The best tenth sold | 18 µs | 13 µs | 10 µs | 9 µs | 700 µs | 1,050 µs |

The count always scans every home, and so do the other calls in an index that has no front. For a million homes that nearly all fit, the best 10, the favorite and the stretch then take 3 to 14 ms, the changes 13 to 45 ms, and a list of all the homes up to 70 ms. Sorting the homes takes about 80 ms. The slowest case found is a million changes among figures near the largest Int, whose rates have to be reduced: that takes 120 ms.

The catalog adds 4 bytes for each size, which is 0.02% of the city's index and at most about 7% of any.

## Paging
A page is cut from the list down to its end, and takes about as long as that list, so later pages take longer. Homes that have sold or gone since the page before still count toward that length. These are the mean times for pages of ten in the city, with none sold, and each list's time is in brackets. To repeat them, run `stet build bench/paging.stet -o tmp/paging && tmp/paging`.

| The buyer | Page 1 | Page 2 | Page 10 |
|-|-:|-:|-:|
| No limits | 0.13 µs (0.10) | 0.9 µs (0.9) | 2.6 µs (2.6) |
| With limits | 25 µs (20) | 32 µs (30) | 47 µs (47) |

In another index, more homes may come before a page than did. The first page after the switch then tries lists that are each four times longer. That takes up to about six times as long as its own list, and 0.2 s at the end of a million homes.

## Without the front
The answers to searches without limits are the same, but come from the index's own layers, if:
- there are fewer than 744 homes
- the homes come in more than 32,768 sizes, or any home's price or area is 2^52 or more, which is about 4.5 × 10^15
- a layer of the front has ever been too long for its rows, as when homes of many sizes lie along one curve, or all cost the same for each square meter. The limit is 31 points at 744 homes, 63 at 1,224 and 1,023 at 15,624, and rises to 8,191 from 123,144 homes up
- a list goes deeper than the front, which can happen above 10 homes and always does above 64

A search then takes a microsecond or two in a new index, but the city's buyers take 200 times as long without its front. Two things slow a search.
- **Sales.** It looks into each layer that has a better home that's sold, which takes 500 µs for the best 10 of a million with the best tenth sold. `Index(index.for_sale())` brings back the full speed.
- **Long ties.** If many homes of different sizes tie exactly, at the buyer's rate or at a change, it compares all their unit numbers. Identical homes don't have this cost.

`favorite` scans the homes instead once its search has taken about as long as that would. So on any market it takes at worst about three times as long as such a scan, which is what `favorite_within(Limits(), rate)` does in an index with no front. That's up to about 30 ms for a million homes. `best` has no such limit, and the slowest best 10 found among a million homes takes 25 ms, which is up to 20 times as long as scoring them all.

`changes` takes a search for each change. If sales make that too slow, it scans the homes instead, which takes 0.2 s for half a million changes among a million homes. **But it never scans if nothing is sold.** With a million unsold homes of area n and price n², `changes()` takes over 5 s, where `changes_within(Limits())` gives the same answer in 0.1 s.
