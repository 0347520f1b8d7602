# Reviews

## 2027-01-07, at fe5a1ce
**No bug found.** All of this went through a caller that isn't committed.
- 12,000 ordinary inputs to the four calls, with lattices, rings, rows, clusters and map coordinates. Cell areas were compared with a power diagram in exact fractions, and both kinds of neighbors with borders that were measured separately, at five settings of the least border.
- 16,000 fits and trees with shares up to 1e11 apart and tolerances from 1e-6 to 0.99, which all succeeded. 40,000 inputs with extreme numbers, none of which panicked, hung or left the boundary uncovered.
- 8,000 outlines with corners that nearly repeat, 1,500 square grids (some turned or far from the origin) with borders at exactly 0.25, and the leaf neighbors of 300 trees up to 300 deep.
- 900 pairs of calls that differ only in the least border. Only the lists changed, and `divide` reproduced the cells of `relax` and `fit`.
- About 100 large or awkward inputs, such as 100,000 sites on a line or a circle, a boundary of 20,000 corners, and a chain of 2 million groups. The slowest took 33 s, for 10,000 very uneven leaves in one group, as README.md warns.

### For the owner to decide
README.md or NOTES.md names each of these gaps. Each was seen, and could hurt a user.
1. **A large cell lists a neighbor that barely touches it.** Divide 100 by 60 between (1, 1) and (3, 3), with a least border of 0.1. The border is 5.7 long and cell 1's perimeter is 318, so the ticket would have cell 1 list nobody. It lists cell 0. The ticket and SPEC.md's mutual neighbors can't both be met here. This is the open question in NOTES.md.
2. **Leaves that are almost 0 can spoil their large siblings.** In 1200 by 800, fit a tree of the leaves 1e-25, 1e-24, 500, 5.551115123125783e-17 and 100. The last has an area of 175,991 for a target of 160,000, and the fourth has 1,050 for a target of 9e-14. The verdict is `:stalled`. Such shares can be what's left of a subtraction: the fourth is 0.1 + 0.2 - 0.3. Large leaves were off by over 0.1% in 2 of 4,000 such trees.
3. **One stray site leaves the others untuned.** In 100 by 60, fit equal shares at (10, 10), (50, 30) and (1e30, 1e30). It's `:stalled` after 0 steps, with areas of 1,500, 4,500 and 0. Centering doesn't get the third a cell, and only `area_errors` points to it.
4. **Crowded sites stall a fit that has no centering.** In 100 by 60, shares of 1 to 4 at (20, 20), (20 + 1e-11, 20), (80, 40) and (80, 40 + 1e-11) miss by 0.03%. A caller who nudges repeated positions apart could do this, and one round of centering cures it. On one line in a unit square, 3,000 random sites with shares from 1 to 100,000 also stall, and miss by 0.001%.
5. **A tolerance of 1 or more lets an empty cell succeed.** In 100 by 60, a tree of the leaves 1, 1 and 1e-40 is `:fitted` at a tolerance of 1, with the third empty. A caller who writes 1 to mean 1% gets no warning.
