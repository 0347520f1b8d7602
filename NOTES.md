# Notes

## Open questions about the spec
Should centering treat a coordinate of -0 as 0? Everything else does. In the square from (-1, -1) to (1, 1), fit a share of 1 at (0, 0) and a share of 3 at (3e16, 1e16), with one round of centering, and it succeeds. With the first site at (-0, 0), the second is centered right onto it and gets no cell, so the fit is stalled. That looks like an oversight, but mending it would change an answer, so it stays for now.

## Rules that must always hold
1. The cells cover the boundary, with no gaps and no overlaps, up to rounding. In a tree, the leaves do, and a group's children cover its cell in the same way.
2. A point belongs to the site whose squared distance minus weight is least there, up to rounding.
3. Every cell is convex.
4. Every site or node gets exactly one result, even if its cell is empty.
5. If my cell lists yours as a neighbor, yours lists mine. That goes for both kinds of neighbors in a tree.
6. I'm told that a fit or a tree succeeded only when the area of every site or node is within the tolerance of its target, which is its share of the whole boundary.
7. The least border changes only the lists of neighbors. A cell never loses a neighbor whose border is at least that fraction of its perimeter, up to rounding, so at 0 it loses none.
8. A share that's too small to draw, or a site that's too far away to get a cell, takes no visible area and doesn't spoil the other cells' proportions. Errors and the verdict still go by the targets that I asked for.

## Other rules that a user would notice
- The same input always gives the same result.
- A boundary drops repeated corners, corners along a side, and dents within the resolution. It's refused if it's no wider than the resolution, or if its area is under 1e-200.
- Labels are only carried along, so they may repeat.
- If `divide` or `relax` is given several sites at one position, the heaviest gets the cell, or the first of those that tie.
- A cell that's no wider on average than the boundary's resolution is empty, and the cells around it close the gap. Where such cells are side by side, they go a few at a time, and one that has grown wide enough by then stays. So does the largest cell, if they're all too thin.
- A shared border shorter than four times the resolution counts as a point. In a tree, that's the whole boundary's resolution.
- A site whose cell is empty doesn't move when sites are centered. In a fit, one that would land exactly on it goes a little way aside.

In a fit:
- Only the differences between weights mean anything.
- The weights are tuned after the last round of centering, so sites end near their centers and not exactly on them.
- A tolerance of 1 or more admits an empty cell, so a fit or a tree may then succeed while a site or a node with a share has none.
- A fit with a tighter tolerance than the default first tunes to the default, and only judges there which sites to leave out. If going on from there leaves an area outside the default, it returns the default's cells. All of those steps count.
- A tuning also counts as stalled after 100 steps in which floats were too coarse to change some weight.
- A site with a share of 0 gets a weight low enough to keep its cell empty, and may be on top of another. A site that's left out gets such a weight too, and keeps its target area and its given position.
- A distant site that stalls a fit is left empty, even if it could have had a coarse cell, but only if a share of at least 1e-9 misses. Those that are over a tenth as far away as the farthest go together, unless that's all of the sites.
- A site that's over 1e18 times the boundary's length away is left out before centering, and its share doesn't make the others too small to draw. But if rounding happens to give such a site a cell, centering brings it in.
- A share above 0 whose target area would round to 0 is given a target of 2.2e-308, which no cell can meet with a tolerance under 1.

In a tree:
- Siblings are the power cells of their parent's cell, or of the boundary. A group that misses its area is still divided, and everything inside an empty cell is empty.
- A group runs out of steps if its last tuning uses all of them short of its own aim, which is closer than the tolerance.
- If a tree has a tighter tolerance than the default, and misses even the default without running out, it's laid out again with the default. That layout is used if it meets the default. The steps of both count.
- A leaf that's too small to draw still counts toward its groups' targets, but not toward their cells. So a group that's tiny itself can miss by that much.
- A group's cell is too thin to divide when dividing it would leave its largest child nothing, or when its children's starting positions round to the same point. The largest child then gets it, or the first of those that tie.
- Any other child whose part of its parent's cell is no more than the resolution squared is empty, even with no steps allowed.
