# Reviews

## 2027-01-07, at fe5a1ce
**No bug found.** All of this went through a caller that isn't committed.
- 12,000 ordinary inputs to the four calls, with lattices, rings, rows, clusters and map coordinates. Cell areas were compared with a power diagram in exact fractions, and both kinds of neighbors with borders that were measured separately, at five settings of the least border.
- 16,000 fits and trees with shares up to 1e11 apart and tolerances from 1e-6 to 0.99, which all succeeded. 40,000 inputs with extreme numbers, none of which panicked, hung or left the boundary uncovered.
- 8,000 outlines with corners that nearly repeat, 1,500 square grids (some turned or far from the origin) with borders at exactly 0.25, and the leaf neighbors of 300 trees up to 300 deep.
- 900 pairs of calls that differ only in the least border. Only the lists changed, and `divide` reproduced the cells of `relax` and `fit`.
- About 100 large or awkward inputs, such as 100,000 sites on a line or a circle, a boundary of 20,000 corners, and a chain of 2 million groups. The slowest took 33 s, for 10,000 very uneven leaves in one group, as README.md warns.

### For the owner to decide
README.md or NOTES.md names each of these gaps. Each was seen, and could hurt a user.
1. **A large cell lists a neighbor that barely touches it.** Divide 100 by 60 between (1, 1) and (3, 3), with a least border of 0.1. The border is 5.7 long and cell 1's perimeter is 318, so the ticket would have cell 1 list nobody. It lists cell 0. The ticket and SPEC.md's mutual neighbors can't both be met here. This is the open question in NOTES.md.
2. **Leaves that are almost 0 can spoil their large siblings.** In 1200 by 800, fit a tree of the leaves 1e-25, 1e-24, 500, 5.551115123125783e-17 and 100. The last has an area of 175,991 for a target of 160,000, and the fourth has 1,050 for a target of 9e-14. The verdict is `:stalled`. Such shares can be what's left of a subtraction: the fourth is 0.1 + 0.2 - 0.3. Large leaves were off by over 0.1% in 2 of 4,000 such trees.
3. **One stray site leaves the others untuned.** In 100 by 60, fit equal shares at (10, 10), (50, 30) and (1e30, 1e30). It's `:stalled` after 0 steps, with areas of 1,500, 4,500 and 0. Centering doesn't get the third a cell, and only `area_errors` points to it.
4. **Crowded sites stall a fit that has no centering.** In 100 by 60, shares of 1 to 4 at (20, 20), (20 + 1e-11, 20), (80, 40) and (80, 40 + 1e-11) miss by 0.03%. A caller who nudges repeated positions apart could do this, and one round of centering cures it. On one line in a unit square, 3,000 random sites with shares from 1 to 100,000 also stall, and miss by 0.001%.
5. **A tolerance of 1 or more lets an empty cell succeed.** In 100 by 60, a tree of the leaves 1, 1 and 1e-40 is `:fitted` at a tolerance of 1, with the third empty. A caller who writes 1 to mean 1% gets no warning.

## 2027-01-07, at f4ab64a
**One bug, of speed.** No answer was wrong. This review looked where the one above didn't, through a program that added the package with `stet add` and isn't committed.
- The times of large inputs in which many sites get no cell, from shares of 0 or a heavy site, on lines, rings, curves and grids, and scattered. Some were compared with their mirror images.
- README.md's examples, which print what it says. An importer's `stet release` and `stet prove deps` pass. On 600 inputs, JavaScript and WebAssembly builds give exactly the native cells.
- 24,000 fits and trees in thin, turned and wedge-shaped boundaries, some in map coordinates. Five stalled, all in thin boundaries far from the origin, and by under 0.002%.
- 1,300 trees that are shaped like file systems or have leaves down to 1e-13, which all succeeded. Sorted shares, one giant among thousands, and sites at 0 and -0.
- 500 trees with one thing changed: the shares' scale, the outline's direction, empty nodes and only children, the tolerance or `max_steps`.

### Bugs
1. **Sites on a line take minutes when a run of them near the left end gets no cell.** Each input has 200,000 sites, with site i at (i + 0.5, 50), in a rectangle of 200,000 by 100. They could be posts along a straight road, with one stretch closed.

   | Call | It took | For comparison |
   |-|-|-|
   | `divide`, with a weight of 1.6e9 for site 40,000 and 0 for the rest | **185 s** | 0.3 s for the mirror image, in which site 159,999 has the weight |
   | `fit`, with shares of 0 for the first 60,000 and 1 for the rest | **212 s** | 2 s if the last 60,000 have the zeros, and 1.6 s if the zeros are left out |

   Each should take a second or two, as its mirror image does. README.md gives 3 s for dividing a million scattered sites, and none of the costs that it warns of applies, since the cells are rectangles. The answers are right: the fit succeeds, and the two divisions have the same areas.

   Both times were seen twice. With 50,000 sites, a fit whose first 15,000 shares are 0 takes 12 s, against 0.2 s for its mirror image, and 13 s against 0.5 s on a square's diagonal. The time doesn't rise evenly: with 100,000 sites and a weight of 4e8 for site 20,000, `divide` is fast. So is the first input, at 1.3 s, if its sites are scattered up to 10 off the line.

### For the owner to decide
README.md names each of these gaps, though not how large it gets. The five in the review above are still open.
1. **One large, uneven group takes minutes.** In 1200 by 800, a flat tree of 30,000 leaves with shares of 1/k² for k from 1 takes 186 s, and succeeds. With `centering_rounds: 0` it takes 8 s. README.md's figures stop at 30 s, for 10,000 leaves.
2. **A heavy site in a large ring takes over a minute.** In a unit square, divide among 200,000 sites spaced evenly on a centered circle of radius 0.4, one of them with a weight of 0.02. It takes 80 to 90 s. That fits README.md's cost for a cell with very many sides, but a caller may not foresee such a cell.
3. **A tolerance that floats can't meet gives a worse layout than the default.** In 100 by 60, fit shares of 1, 2, 3 and 1e-13 at (20, 40), (90, 50), (10, 40) and (80, 40). By default it succeeds, and the worst error is 2e-9 of a target. With a tolerance of 0 it's `:stalled`, and the worst is 0.6%. A caller who writes 0 to mean "as close as possible" doesn't get that.
