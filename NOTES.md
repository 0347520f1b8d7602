# Notes

## Open questions about the spec
- **What is the tolerance measured against?** The spec doesn't say. It's a fraction of each cell's own target, so that a small cell is as accurate as a large one.
- **Are cells that meet at a point neighbors?** Here they aren't. Neighbors share a border of some length.
- **What is a cell's center?** Here it's the center of its area (the centroid).
- **May a fit succeed while a site with a share has no cell?** Here it may, but only with a tolerance of 1 or more, which an empty cell is within. The alternative is to refuse such a tolerance.
- **How many sides may a cell or a boundary have?** The spec gives no sizes. Here tens of thousands take seconds, as README.md says. The alternative is a faster way to cut cells, which is harder to keep right when lines nearly coincide.

## Rules that must always hold
1. The cells cover the boundary, with no gaps and no overlaps, up to rounding.
2. A point belongs to the site whose squared distance minus weight is least there, up to rounding.
3. Every cell is convex.
4. Every site gets exactly one result, even if its cell is empty.
5. If my cell lists yours as a neighbor, yours lists mine.
6. I'm told that a fit succeeded only when every area is within the tolerance of its target.

## Other rules that a user would notice
- Labels are only carried along, so they may repeat. Neighbors are listed by index, in rising order.
- If `divide` or `relax` is given several sites at one position, the heaviest gets the cell, or the first of those that tie.
- A cell that's no wider on average than the boundary's resolution is empty, and the cells around it close the gap. Where such cells are side by side, they go a few at a time, and one that has grown wide enough by then stays. So does the largest cell, if they're all too thin.
- A shared border shorter than four times the resolution counts as a point.
- A boundary drops repeated corners, corners along a side, and dents within the resolution. It's refused if it's no wider than the resolution, or if its area is under 1e-200.
- A share of 0 gets an empty cell, and a weight low enough to keep it empty. That site may be on top of another.
- A share above 0 never has a target area of 0. One that would round to 0 is given as 2.2e-308, which no cell can meet with a tolerance under 1.
- A site whose cell is empty doesn't move when sites are centered.
- Centering runs for exactly the number of rounds asked for. The weights are tuned after the last move, so sites end near their centers and not exactly on them.
- Passing a fit's sites to `divide` gives exactly the fit's cells. Only the differences between weights mean anything.
- A tolerance that's negative or isn't finite is the caller's mistake, and panics. `Tolerance.of(x)` tests one first.
- The same input always gives the same result.
