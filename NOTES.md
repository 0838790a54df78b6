# Notes

## Rules that must always hold
1. My list, my favorite and its changes are exactly what I'd get by scoring every unsold home that's within my limits, if I have any, however large the figures are and however many homes tie. So my favorite changes at the rates that I'm told, and at no others.
2. Of homes with the same score, the lower unit number comes first, whatever order they were entered in.
3. No home is lost or listed twice, even if others have the same price and area, and a sale never hides another home from me.
4. I'm never offered a home that's sold or outside my limits, by a search or on a page.
5. If I raise my budget by the stretch, the home that I was told of is my favorite. Any smaller rise leaves my favorite as it is.
6. My pages are in the order of my list. Handing one back never crashes, and the next has the best homes that come after the last one that I saw.
7. One buyer's limits or paging never affect another's answers.

## Other rules
- Unit numbers are whole numbers, so a label such as "12B" is the caller's to number.
- In the city of a million homes, the best ten, the favorite and the stretch within limits each average under a twentieth of the time of scoring every home, also once the best tenth has sold.
- On any market, no call with limits takes much longer than sorting all the homes, though the first page after a switch of index may take three times as long.
- The city's buyers, and the best ten within limits, take at most five times as long in any units, or with any one home added, while prices are under 10^15 and areas under a million. So they do with up to 5,000 homes added at one price per square meter.
- On any market, the favorite takes at worst about three times as long as finding it by a scan of every home.
- The time to sell identical homes grows only with the sales, and is under a second for a million.
- In the index that gave the page before, a page doesn't take much longer than the list down to its end. Homes that have sold since still count toward that list's length.
- What's kept for searches within limits adds at most a tenth to any index.
