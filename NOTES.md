# Notes

## Open questions about the spec
Should a distant site keep a cell that only just misses? The ticket leaves a site empty when it's "too far away to be given a cell". Without centering, one that's 1e10 to 1e16 times the boundary's width away can get a cell, but too coarsely for it and its neighbors to meet the tolerance. For now it's left empty, so that the others keep their proportions (rule 13).

## Rules that must always hold
1. The cells cover the boundary, with no gaps and no overlaps, up to rounding.
2. A point belongs to the site whose squared distance minus weight is least there, up to rounding.
3. Every cell is convex.
4. Every site gets exactly one result, even if its cell is empty.
5. If my cell lists yours as a neighbor, yours lists mine.
6. I'm told that a fit succeeded only when every area is within the tolerance of its target.
7. In a tree, a group's children cover its cell without overlap, and the leaves cover the boundary, up to rounding.
8. I'm told that a tree succeeded only when every node is within the tolerance of its share of the whole boundary.
9. Every node gets exactly one result, and both kinds of neighbors are mutual.
10. The least border changes only the lists of neighbors, and at 0 it leaves none out.
11. A cell never loses a neighbor whose border is at least the least border's fraction of its perimeter, up to rounding.
12. A share that's too small to draw takes no visible area, and doesn't spoil the other cells' proportions.
13. Nor does a site that's too far away to get a cell. Errors and the verdict still go by the targets that I asked for.

## Other rules that a user would notice
- The tolerance is a fraction of each cell's own target, so a small cell is as accurate as a large one.
- A fit with a tighter tolerance than the default first tunes to the default, and only judges there which sites to leave out. If going on from there leaves an area outside the default, it returns the default's cells. All of those steps count.
- A tolerance of 1 or more admits an empty cell, so a fit may then succeed while a site or a node with a share has none.
- Cells that meet at a point aren't neighbors. Neighbors share a border of some length.
- Neighbors are always mutual, so a pair stays when its border is at least the least border's fraction of either cell's perimeter. A perimeter includes any sides on the boundary. A cell may be left with no neighbors.
- A border of exactly that fraction counts. So that rounding can't break a tie, so does one that's short by no more than the resolution.
- A cell's center is the center of its area (the centroid).
- A cell or a boundary may have any number of sides. It's accepted that tens of thousands take seconds.
- Labels are only carried along, so they may repeat. Neighbors are listed by index, in rising order.
- If `divide` or `relax` is given several sites at one position, the heaviest gets the cell, or the first of those that tie.
- A cell that's no wider on average than the boundary's resolution is empty, and the cells around it close the gap. Where such cells are side by side, they go a few at a time, and one that has grown wide enough by then stays. So does the largest cell, if they're all too thin.
- A shared border shorter than four times the resolution counts as a point.
- A boundary drops repeated corners, corners along a side, and dents within the resolution. It's refused if it's no wider than the resolution, or if its area is under 1e-200.
- A share of 0 gets an empty cell, and a weight low enough to keep it empty. That site may be on top of another.
- A share that's too small to draw, or a site that's too far away, is treated in the same way, but keeps its target area and its given position.
- A distant site is only left out if a share of at least 1e-9 misses. Those that are over a tenth as far away as the farthest go together, unless that's all of the sites.
- A tuning also counts as stalled after 100 steps in which floats were too coarse to change some weight.
- A site that's over 1e18 times the boundary's length away is left out before centering, and its share doesn't make the others too small to draw. But if rounding happens to give such a site a cell, centering brings it in.
- A share above 0 never has a target area of 0. One that would round to 0 is given as 2.2e-308, which no cell can meet with a tolerance under 1.
- A site whose cell is empty doesn't move when sites are centered. In a fit, one that would land exactly on it goes a little way aside.
- Centering runs for exactly the number of rounds asked for. The weights are tuned after the last move, so sites end near their centers and not exactly on them.
- Passing a fit's sites to `divide`, with the same least border, gives exactly the fit's cells. Only the differences between weights mean anything.
- A tolerance that's negative or isn't finite is the caller's mistake, and panics. `Tolerance.of(x)` tests one first.
- So is a least border that's below 0, above 1 or not a number. `LeastBorder.of(x)` tests one first.
- The same input always gives the same result.

In a tree:
- A leaf's target is its share of all the leaves' shares, times the whole boundary's area. A group's is that of its leaves together.
- Siblings are the power cells of their parent's cell, or of the boundary, and an only child gets all of it. A group that misses its area is still divided.
- The options apply within each group, and centering defaults to 20 rounds. Depth alone doesn't make an ordinary tree miss.
- A tree that misses is out of steps if any group ran out, and otherwise stalled. Each group aims closer than the tolerance, and runs out if its last tuning uses all of its steps short of that aim.
- If a tree has a tighter tolerance than the default, and misses even the default without running out, it's laid out again with the default. That layout is used if it meets the default. The steps of both count.
- A node lists the siblings that it borders, and a leaf also lists all the leaves that it borders. Short borders are judged at the whole boundary's resolution.
- The least border applies to both lists, by the perimeters of the two nodes' own cells. Two leaves may stay neighbors though their groups don't.
- A leaf with share 0 is empty, as is a group with no share above 0 inside it, and everything inside an empty cell. Empty nodes have no neighbors.
- A leaf that's too small to draw still counts toward its groups' targets, but not toward their cells. So a group that's tiny itself can miss by that much.
- If a group's cell is too thin to divide, its largest child gets it, or the first of those that tie. A cell is too thin when dividing it would leave that child nothing, or when its children's starting positions round to the same point.
- Any other child whose part of its parent's cell is no more than the resolution squared is empty, even with no steps allowed.
- An empty top-level list is refused, as is a tree with no share above 0, and a share that's negative or isn't finite. The first such leaf is named by its path of child indexes.
