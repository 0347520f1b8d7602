# Notes

## Open questions about the spec
- **What is the tolerance measured against?** The spec doesn't say. It's a fraction of each cell's own target, so that a small cell is as accurate as a large one.
- **Are cells that meet at a point neighbors?** Here they aren't. Neighbors share a border of some length.
- **What is a cell's center?** Here it's the center of its area (the centroid).

## Rules that must always hold
1. The cells cover the boundary, with no gaps and no overlaps, up to rounding.
2. A point belongs to the site whose squared distance minus weight is least there, up to rounding.
3. Every cell is convex.
4. Every site gets exactly one result, even if its cell is empty.
5. If my cell lists yours as a neighbor, yours lists mine.
6. I'm told that a fit succeeded only when every area is within the tolerance of its target.
