# Notes

## Open questions
- **May a rate be negative?** The spec says "any tradeoff", so it may: a buyer can prefer less space. The rates at which the favorite changes then include negative ones, which a caller may not want to show.
- **Which unit number wins a tie?** The lower one. Unit numbers are whole numbers, so a label such as "12B" is the caller's to number.
- **Is the front still "little more than the order of the records"?** It's taken to be, though that's only plain for a large index. It adds about 6% to a city's index and two thirds to one of 2,000 homes, and at its worst makes an index about four times its records. Without it, a season of sales takes some 100 times as long. An index of fewer than 744 homes does without, so a buyer there takes 1 to 3 µs and not 0.2.
- **Should a caller be able to do without the front?** None can today. Its answers are only tested to be the best, where the layers' own are proved to be if the layers are right. It's kept for speed. Checking the order of each of its lists would cost 6 to 9% more, and still wouldn't show that no home is missing.

## Rules that must always hold
1. My list is exactly what I'd get by scoring every home that's for sale, with no rounding and no overflow.
2. Of homes with the same score, the lower unit number comes first, whatever order they were entered in.
3. No home is lost or listed twice, even if others have the same price and area.
4. I'm never offered a sold home, and a sale never hides another home from me.
5. My favorite changes at the rates that I'm told, and at no others.

## Other rules
- A sale is final. To relist a home, add one or change a price, build a new index.
