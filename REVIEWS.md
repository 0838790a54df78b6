# Reviews

## 2027-01-09, at 94c2e14
**No bug found.** Four gaps that README.md or NOTES.md already name are below, for the owner to decide.

### What I tried
All of it was through a separate program that imports the package, and compares it with a model of my own.
- About 24,000 markets of up to 200,000 homes, most large enough for a front, each sold down to its last home in one of several orders. Between sales I compared lists, favorites, changes, searches within limits, stretches and up to three buyers' pages. The markets mixed lines, grids, curves, nested triangles and identical homes, with figures around the limit on floats and up to the largest Int, unit numbers at both ends of Int, and rates that cause or just miss a tie.
- The layers of 5,000 markets against a plain peeling, repeated unit numbers among 2 to a million homes, extreme rates, the largest page size, the README's example and the demo.
- The time of building, selling and searching on 18 shapes of a million homes, new and at three stages of selling out. The slowest build took 1.4 s, and the slowest search 1.5 s, for `changes()` along a curve.

### For the owner to decide
1. **A price change can make a buyer's next page panic.** Take the README's four homes and `first_page(Rate(5500), 2)`. Cut unit 101 to 150,000 by building a new index, as NOTES.md says to, and hand it that page. It panics with "the page came from another index". The ticket allows this, but a suite that changes a price while buyers browse has to remember which index gave each page, since a page can't tell it. A page did work in `Index(index.for_sale())`. Should this be a failure that a caller can catch, or just give the next page?
2. **One cheap size can make sales a thousand times slower.** Of a million homes, let unit i below 200,000 have area 18,500 and price 50,000 + i. Let the rest have area a = 2,500 + i % 32,000 and price 40a + a²/1,000 + (7,919i % 50,000). Selling units 0 to 199,999 in order takes 23 s, or 59 s if the other homes' sizes and the last term of their prices are drawn at random. With 16,000 sizes it takes 12 s. With 33,000, where there's no front, it takes 10 ms. README.md says "tens of microseconds or more" a sale, and this is up to 300.
3. **The worst search without a front is slower than README.md says,** which is "several times slower than scoring every home". For n = 1,000,000 and k = i / 3, give unit i the area and price (n − k, n + k), (n, n − k) or (n + k, n + k) in turn, and sell the best half at rate 0. `favorite(Rate(0))` takes 75 to 85 ms. That's about 20 times the README's 4 ms for scoring a million, and 60 times my own scan with the unit numbers shuffled.
4. **A page can take hundreds of times as long as the list down to its end,** though it's still quick. In a realistic million with the best tenth sold, read ten pages of ten, and sell those 100 homes. The next page is now just the best ten, but takes 270 µs where that list takes 0.5. NOTES.md allows this, and the ticket's "not much longer" may not.
