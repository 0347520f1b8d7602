# cells
This package divides a convex region into cells, and gives each cell the area that you ask for. Use it for organic-looking treemaps and balanced territories, where a cell's size has to mean something.

Each cell belongs to a *site*, which is a labeled point with a weight. A site claims the points where its squared distance minus its weight is least, so borders are straight and cells are convex. That's called a power diagram. You give each site a share, and the package finds the weights.

It's [proved](#whats-proved) that every site gets one result, that being neighbors is mutual, and that success is only reported when every area is close enough to its target. The geometry itself is [only tested](#whats-only-tested). Extreme or very large inputs have some [limits](#limits).

## Fit cells to shares
Add the package with `stet add path/to/this/folder local/cells`. This program divides a field among three crops:

```stet
import local/cells { Boundary, FitOptions, Point, Target }

fn main() -> u8 {
  field = Boundary.rectangle(100.0, 60.0)
  crops = [
    Target { label: "wheat", position: Point { x: 20.0, y: 30.0 }, share: 3.0 },
    Target { label: "beans", position: Point { x: 70.0, y: 10.0 }, share: 2.0 },
    Target { label: "herbs", position: Point { x: 80.0, y: 50.0 }, share: 1.0 },
  ]

  :fitted(layout) = cells.fit(field, crops, FitOptions { centering_rounds: 20 }) else {
    Log.line("the areas couldn't be met")
    return 1
  }

  for cell in layout.cells {
    beside = cell.neighbors.map(i => layout.cells[i].site.label).join(" and ")
    Console.print("{cell.site.label} has {cell.area().round()}, beside {beside}")
  }

  0
}
```
```text
wheat has 3000, beside beans and herbs
beans has 2000, beside wheat and herbs
herbs has 1000, beside wheat and beans
```

The region is a `Boundary`. For a shape other than a rectangle, pass `Boundary(corners)` a convex outline, whose corners may run either way. Shares are in any unit, and a share of 0 gets an empty cell. Sites may be outside the boundary, and a site needn't be inside its own cell.

`fit` returns one of three verdicts:
- `:fitted` means that every area is within the tolerance of its target.
- `:out_of_steps` means that some area missed, and more steps may help.
- `:stalled` means that some area missed and no step helps, as when floats are too coarse.

Each verdict holds a `Layout`, which `.layout()` gets from any of the three. It has the `cells` in your order, their `target_areas`, the remaining `area_errors` and the number of `steps`.

A `Cell` has its `site`, its `corners` and the indexes of its `neighbors`, which are the cells that it shares a border with. The corners run counterclockwise if y points up, and an empty cell has none. You can also ask it for its `area()`, for the `center()` of that area, and whether it `is_empty()`.

### Options
You can leave out any of the `FitOptions`, or all of them.

| Option | Default | Meaning |
|-|-|-|
| `tolerance` | 1e-6 | An area may be this far from its target, as a fraction of that target. |
| `max_steps` | 1000 | The weights may be adjusted this often, for each position of the sites. Most fits take 5 to 30 steps. |
| `centering_rounds` | 0 | The sites move to their cells' centers this many times, which makes the cells rounder. |
| `least_border` | 0 | A value above 0 leaves out [neighbors that barely touch](#neighbors-that-barely-touch). |

A tolerance of 0 means as close as possible. If a fit or a tree succeeds by default, a tighter tolerance leaves every area within the default too, unless it runs out of steps. The verdict goes by the tolerance that you gave.

## Make a treemap
Pass `fit_tree` the whole tree, and it gives each leaf its share of the area, inside its group's cell. It needs no positions.

```stet
import local/cells { Boundary, Node }

fn main() -> u8 {
  budget: List<Node> = [
    :group("Home", [:leaf("Rent", 6.0), :leaf("Power", 2.0)]),
    :group("Food", [:leaf("Groceries", 3.0), :leaf("Dining", 1.0)]),
  ]

  :fitted(layout) = cells.fit_tree(Boundary.rectangle(100.0, 60.0), budget) else {
    Log.line("the areas couldn't be met")
    return 1
  }

  for region in layout.regions {
    others = if region.is_leaf { region.leaf_neighbors } else { region.neighbors }
    beside = others.map(i => layout.regions[i].label).join(" and ")
    indent = "  ".repeat(region.depth)
    Console.print("{indent}{region.label} has {region.area().round()}, beside {beside}")
  }

  0
}
```
```text
Home has 4000, beside Food
  Rent has 3000, beside Power and Groceries and Dining
  Power has 1000, beside Rent and Groceries
Food has 2000, beside Home
  Groceries has 1500, beside Rent and Power and Dining
  Dining has 500, beside Rent and Groceries
```

A `Node` is `:leaf(label, share)` or `:group(label, children)`. Leaves and groups may be siblings, to any depth. A node with no share above 0 is empty.

The verdict is `:fitted` when every node, at every depth, is within the tolerance of its own target. Otherwise it's `:out_of_steps` if any group ran out, or else `:stalled`. Each holds a `TreeLayout`, which `.layout()` gets. That has the total of the `steps`, and a flat list of `regions`. There's a `Region` for each node, in your order, with each group just before its descendants, and they refer to each other by index.
- Its `label`, `is_leaf`, `depth`, `parent` and `children` give its place in the tree. A top-level node has depth 0 and no parent.
- Its `corners`, `area()`, `center()` and `is_empty()` are like those of a `Cell`.
- Its `target_area` is its share of the whole boundary, and its `area_error` is its area minus that.
- Its `neighbors` are the siblings that it borders. A leaf's `leaf_neighbors` are all the leaves that it borders, in any group.

`TreeOptions` has the same four options as `FitOptions`, but `centering_rounds` defaults to 20. The steps and rounds are for each group. Each group is tuned more closely than the tolerance, to leave room for those inside it.

demo/main.stet draws a larger budget. Build and run it with `stet build demo/main.stet -o tmp/demo && tmp/demo > tmp/treemap.svg`.

## Choose the weights yourself
`divide(boundary, sites)` returns a cell for each `Site { label, position, weight }`, in the same order.

`relax(boundary, sites, rounds)` does the same, after moving each site to its cell's center `rounds` times. It doesn't change the weights.

## Neighbors that barely touch
Cells that only meet at a point are never neighbors, but many neighbors only graze a corner. To leave those out, give any of the four calls a `least_border`, which is a fraction from 0 to 1. It's an option of `fit` and `fit_tree`, and a last argument of `divide` and `relax`, as in `divide(field, sites, least_border: 0.01)`.

Two cells then list each other when their border is at least that fraction of **either** one's perimeter. That keeps neighbors mutual, and means that a large cell still lists a small one whose border is only long enough for the small one.

- A perimeter is the cell's whole outline, including any sides on the boundary.
- A border of exactly that fraction counts. To allow for [rounding](#rounding), so does one that's short by no more than `boundary.resolution`.
- Only the lists change, and the default of 0 leaves nothing out. A cell may end up with no neighbors.
- In a tree, it applies to both `neighbors` and `leaf_neighbors`. Each group or leaf has its own cell's perimeter, so two leaves may stay neighbors though their groups don't.

## Bad input
- `Boundary` fails with a `BoundaryError` if the outline isn't convex or has no area, or if a coordinate isn't finite or is beyond 1e100.
- `divide`, `relax` and `fit` fail with a `SiteError` if there are no sites, a number isn't finite, or a coordinate is beyond 1e100. `fit` also does if a share is negative, no share is above 0, or two sites with shares are at one position.
- `fit_tree` fails with a `TreeError`. That's `:no_nodes` for an empty list, `:no_shares` if no share is above 0, or `:bad_share(path)` with the child indexes that lead to the first share that's negative or isn't finite.
- It's the caller's mistake, and a panic, if a tolerance is negative or isn't finite, or if a least border is below 0, above 1 or not a number. `Tolerance.of(x)` and `LeastBorder.of(x)` test one first.

## What's proved
The compiler proves the rules in this section for every call that returns, taking Stet's own libraries as given. None of them is about geometry. The cells' shapes, which cells touch, and the measuring of areas and lengths are [only tested](#whats-only-tested), and so is that a fit ever succeeds.

For `divide`, `relax` and `fit`:
- Every site gets exactly one cell, in the caller's order and with its label.
- Being neighbors is mutual. A cell lists other cells, once each and in rising order. An empty cell lists none, and none lists it.
- They refuse the bad sites listed under [Bad input](#bad-input), and no others.
- `fit` says `:fitted` exactly when every cell's `area()` is within the tolerance of its target area. That's checked on every call, from the corners that are returned. Each entry in `area_errors` is the area minus the target.
- A site's target area is its fraction of all the shares, times the boundary's area. It's 0 only when the share is, and a success then gives that site no area. The proof is of the formula in floats, so how little it rounds is only tested.
- `fit` leaves every site where it was if there's no centering, and never moves one whose share is 0. `relax` never changes a weight.
- `relax` and `fit` do as many rounds as you ask for. What a round does is only tested.
- The `steps` that a fit reports are at most `max_steps` times (`centering_rounds` + 1), and at least `max_steps` if it's `:out_of_steps`. That the count is true is only tested.
- Passing the sites from `relax` or `fit` to `divide`, with the same `least_border`, gives exactly the same cells. That `divide` doesn't refuse those sites is only tested.

For `fit_tree`:
- Every node gets exactly one region, in order, with its label, its depth and the right parent and children.
- Both kinds of neighbors are mutual, and are listed once each in rising order. `neighbors` has only siblings, `leaf_neighbors` has only leaves, and neither has the region itself or an empty one.
- It refuses a tree with a bad share or with none above 0, and no others. Which error it gives is only tested.
- It says `:fitted` exactly when every region's `area()` is within the tolerance of its `target_area`. That's checked on every call. Each `area_error` is the area minus the target.
- A leaf's `target_area` is its share of the whole boundary, by the same formula as in `fit`. A group's is the sum of its children's, rounded once.

For `least_border`:
- In `divide`, it changes no site or corner, and adds no neighbor. For the other calls, that's only tested.
- Of the borders that were found, one is kept if it's at least that fraction of either cell's perimeter, and dropped if it's short of both by more than the resolution. That's proved of the filter that the four calls share. That each call's lists follow the filter is only tested.

For a `Boundary`:
- Each of its corners is one that you gave. That it keeps the whole of your shape is only tested.
- It fails with `:bad_corner` exactly when a coordinate isn't finite or is beyond 1e100.

It's also proved that every call ends, and that no index, integer sum or conversion in this package's code can panic. A call can still panic if memory runs out, or if a `Tolerance` or `LeastBorder` is out of range. So can five checks that are made at run time: three for a broken triangulation, one for a number that overflowed, and one for a fit of 2^56 steps.

## What's only tested
The geometry is tested against the definition, on scattered sites, lattices full of ties, crowds of cells that are thinner than rounding, and numbers of every size. The tests allow a gap or an overlap up to ten times the resolution.
- The cells are convex and cover the boundary without overlap, and each point goes to the right site, up to rounding.
- Cells are neighbors when they share a border that's long enough, and not otherwise.
- `area()` is the exact area of the corners, rounded once, and so is a boundary's. `center()` is right.
- Fits do succeed, even with a tiny share, distant sites, a tight cluster, or a tolerance that a step only just misses. No claim says when a fit may be `:stalled`.
- A share that's too small to draw gets an empty cell, and doesn't put the others off, in a fit or a tree.
- A site that's too far away gets an empty cell, and the others are in proportion.
- A tighter tolerance doesn't lose a fit or a tree what the default gives it.
- A share of 0 gets an empty cell, and centering brings sites near their cells' centers.
- An error names the right site or corner.
- Convex outlines are accepted, and dented or crossed ones are refused. That's tried on generated outlines, and on every path of up to five different corners on a 3 by 3 grid.
- In a tree, a group's children cover its cell without overlap, an only child gets all of it, and a cell that's too thin to divide goes to the largest child.
- Ordinary trees succeed, even 1,000 deep, and their leaves are roundish. The count of their steps, and the choice between `:out_of_steps` and `:stalled`, are right.
- Sites on a line are divided quickly, whichever way it points and wherever a run of them gets no cell.
- No input fails the checks for a broken triangulation or an overflow.

## Limits
### Rounding
The cells cover the boundary without overlap, up to rounding. That means that any gap or overlap is no thicker than a few times `boundary.resolution`, which is 1e-14 of the boundary's largest coordinate.

### Tiny shares
A share under 1e-16 of the total is too small to draw. Its cell is empty, which is a miss, and the others get the cells that they would if it were 0. Floats can't always draw one under 1e-9 either, so if a fit stalls with a larger share off its target, those are left empty too.

Sites in a row, some with shares of about 1e-15 of the total, can run out of steps after a few rounds of centering, with large cells far off. More steps help.

In a tree, a leaf under 1e-16 of the whole is empty, at any depth. That's a miss, but every other node gets the cell that it would if the share were 0. At the default tolerance, a leaf under about 1e-12 of the whole can miss its own target, and so stall the tree.

Centering can't round a cell that's much smaller than its few siblings, which ends up as a corner or a thin slice.

### Distant sites
A site is too far away if a fit stalls with it, and it's more than a million times the square root of the boundary's area from the boundary's box. Its cell is empty, and the others divide the boundary in proportion to their shares. The target areas don't change, so the fit is `:stalled`. Such sites go a few at a time, farthest first, and the nearest never goes. Without centering, a fit usually stalls from about 1e9 times the boundary's width away, and with it from about 1e16.

### Thin cells and crowded sites
At the default tolerance, floats are too coarse for two more kinds of input. The lengths here are rough, and are for a boundary that's 1 across and near the origin.
- A fit can stall if a cell has to be thinner than 1e-10, as when sites on one line have very uneven shares. A looser tolerance helps.
- A fit can stall if its sites are within 1e-9 of each other in two or more places, or are all more than 1e9 away. These limits are nearer with many sites, or in a very thin boundary. A round of centering usually cures them.

### Speed
These times are for one core.
- `divide` takes about 3 seconds for a million scattered sites.
- `fit` takes about 0.1 seconds for 3,000 sites and 2 seconds for 50,000, or up to ten times that if they're tightly clustered and their shares are very uneven.
- `fit_tree` takes about a second for 10,000 leaves in groups of ten, 11 seconds for 100,000, and 0.3 seconds for a tree that's 1,000 deep. Shares that differ a millionfold take twice as long in groups of ten. They cost more in large groups: those 10,000 leaves take 10 seconds in groups of 100, and 30 in one group. One group of 30,000 very uneven leaves takes minutes.
- A cell may have any number of sides, but its cost grows with the square of that number, counting any that the boundary cuts off. One with 40,000 takes 3 seconds. A heavy site in a large ring makes such a cell, and a ring of 200,000 then takes over a minute.
- A boundary may have any number of corners, but each cell that reaches it, or is outside it, pays for all of them. So 40,000 such cells in a boundary of 40,000 corners take 10 seconds.

## Working on the package
NOTES.md has the rules that must always hold, and the finer ones that this page leaves out.

- cells.stet and tree.stet have the public calls and their claims.
- diagram.stet clips each cell against its rivals in a regular triangulation, which geometry/ builds with exact tests. slivers.stet chooses the cells that are too thin to keep, and pairs.stet lists the neighbors.
- fitting/ tunes the weights by a damped Newton method, from a start that spreads the cells over the boundary by the order of their sites. Its leaving_out.stet chooses the sites that would hold the others back. drawing.stet then turns the weights into the caller's cells.
- trees/ lists the nodes, calls `fit` for each group from the top down, and finds the leaves on the two sides of each border between siblings.

There are three places for tests:
- tests/ tests the public calls, with a file for each subject. The inputs, generators and slow checks that they share are in tests/helpers/. `stet test` runs these.
- A .tests file beside a module tests that module's own functions. `stet test` runs these too.
- test/ has programs that time very large inputs on a real build. `stet test --scripts` runs them, and only looks for them in a folder of that name.
