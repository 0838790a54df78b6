# Reviews

## 2027-01-09, at 94c2e14
**No bug found.** Four gaps that README.md or NOTES.md already name are below, for the owner to decide.

### What I tried
All of it was through a separate program that imports the package, and compares it with a model of my own.
- About 24,000 markets of up to 200,000 homes, most large enough for a front, each sold down to its last home in one of several orders. Between sales I compared lists, favorites, changes, searches within limits, stretches and up to three buyers' pages. The markets mixed lines, grids, curves, nested triangles and identical homes, with figures around the limit on floats and up to the largest Int, unit numbers at both ends of Int, and rates that cause or just miss a tie.
- The layers of 5,000 markets against a plain peeling, repeated unit numbers among 2 to a million homes, extreme rates, the largest page size, the README's example and the demo.
- The time of building, selling and searching on 18 shapes of a million homes, new and at three stages of selling out. The slowest build took 1.4 s, and the slowest search 1.5 s, for `changes()` along a curve.

### For the owner to decide
1. **A price change can make a buyer's next page panic.** Take the README's four homes and `first_page(Rate(5500), 2)`. Cut unit 101 to 150,000 by building a new index, as NOTES.md says to, and hand it that page. It panics with "the page came from another index". The ticket allows this, but a suite that changes a price while buyers browse has to remember which index gave each page, since a page can't tell it. A page did work in `Index(index.for_sale())`. Should this be a failure that a caller can catch, or just give the next page?
2. **One cheap size can make sales a thousand times slower.** Of a million homes, let unit i below 200,000 have area 18,500 and price 50,000 + i. Let the rest have area a = 2,500 + i % 32,000 and price 40a + a²/1,000 + (7,919i % 50,000). Selling units 0 to 199,999 in order takes 23 s, or 59 s if the other homes' sizes and the last term of their prices are drawn at random. With 16,000 sizes it takes 12 s. With 33,000, where there's no front, it takes 10 ms. README.md says "tens of microseconds or more" a sale, and this is up to 300.
3. **The worst search without a front is slower than README.md says,** which is "several times slower than scoring every home". For n = 1,000,000 and k = i / 3, give unit i the area and price (n − k, n + k), (n, n − k) or (n + k, n + k) in turn, and sell the best half at rate 0. `favorite(Rate(0))` takes 75 to 85 ms. That's about 20 times the README's 4 ms for scoring a million, and 60 times my own scan with the unit numbers shuffled.
4. **A page can take hundreds of times as long as the list down to its end,** though it's still quick. In a realistic million with the best tenth sold, read ten pages of ten, and sell those 100 homes. The next page is now just the best ten, but takes 270 µs where that list takes 0.5. NOTES.md allows this, and the ticket's "not much longer" may not.

## 2027-01-09, at e0df14e
**No bug found.** I looked where the review above didn't, and have three more gaps for the owner. Its four are still open.

### What I tried
All of it was from a separate project, which installed the package by `stet add` as README.md says.
- **Other builds.** I compared lists, favorites, changes, pages and searches within limits with a model of my own, on 1,500 markets as they sold out. Those were spread over a plain build, a development build, a release, a build without AVX-512, JavaScript and Wasm. `stet prove deps` passes in that project too. I couldn't try an ARM machine.
- **Markets aimed at the front.** They had slopes and scores that differ too little for its floats to tell, layers that outgrow their rows as bargains sell, 743 to 745 and 1,223 to 1,224 homes, free homes, homes of no area, and prices that fall with size. I asked for every count from 0 to 17, and for 63 to 65.
- **Copies and cores.** I copied an index in mid-season, sold from both and went back to the copy. I also had 2,000 buyers page through one index on four cores, and built eight indexes at once. None affected another.
- **Whole seasons.** I sold bench/seasons.stet's city to its last home, to five million buyers, in 11 ways: with mixed, round or equal rates, coarser prices and finer areas. None stalled. They took from 2 s with mixed rates to 55 s when every buyer had the same one.
- **README.md's figures.** I ran its four benchmarks. The tables' times were within about twice what it says, and the season took its 60 MB.

### For the owner to decide
The city is `buildings(edit rng, 5000)` from bench/seasons.stet, with seed 1. Each buyer asks for the best ten and the favorite, at a rate from `Rate(3000, 10)` to `Rate(7000, 10)`, and every fifth buys one of the ten.

1. **One very dear home can turn a season of 0.2 s into over two minutes.** Add one home of area 1,000 to the city, priced at 9,999,999,999,999 to mean "on request". It's never offered and the answers are the same, but 500,000 buyers take 136 s, against 0.16 s without it. The best ten within limits take 1,600 µs, against 20. README.md names the limit, that the largest area times the largest price is under about 2^52, but nothing tells a caller that an index has passed it. Real prices can pass it too. With the city in dong and hundredths of a square meter (prices × 25,000, areas × 10, rates to match), 100,000 buyers take 0.05 s. Add one villa of 500 m² for 100 billion, and they take 12 s.
2. **So can one cheap development that's priced by the square meter.** Add homes of areas 400, 401 and so on to the city, each costing 340 times its area. With 1,000 of them, 100,000 buyers take 0.04 s, and with 1,024 they take 10 s. README.md's example of a layer that's too long is a curve, and a reader may not see that a flat price per square meter makes one. For both of these, should a caller be able to ask whether an index has its front?
3. **Selling identical homes can take time that grows with the square of their number.** Give n homes an area of 50, and a price of 100, except that units 0 to 9 cost 0 to 9. Selling unit 10 and up in order takes 0.06 s for n = 100,000, and 7.6 s for a million. If all the million cost 100, it takes 0.03 s. README.md says that a sale at its worst "scans one home of every size", and here there's one size. No real market is likely to have so many identical homes.
