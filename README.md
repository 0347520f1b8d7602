# cells
Divides a convex region into cells around labeled sites, and adjusts them until every cell has the area asked for. Use it for organic-looking treemaps and balanced territories.

The cells form a power diagram. Each site claims the points where its squared distance minus its weight is least, so borders are straight and cells are convex.

Add the package with `stet add path/to/this/folder local/cells`, and then:

```stet
import local/cells { Boundary, FitOptions, Point, Target }

fn main() -> u8 {
  field = Boundary.rectangle(100.0, 60.0)
  crops = [
    Target { label: "wheat", position: Point { x: 20.0, y: 30.0 }, share: 3.0 },
    Target { label: "beans", position: Point { x: 70.0, y: 10.0 }, share: 2.0 },
    Target { label: "herbs", position: Point { x: 80.0, y: 50.0 }, share: 1.0 },
  ]

  :fitted(layout) = cells.fit(field, crops, FitOptions { centering_rounds: 20 }) else {
    Log.line("the areas couldn't be met")
    return 1
  }

  for cell in layout.cells {
    beside = cell.neighbors.map(i => layout.cells[i].site.label).join(" and ")
    Console.print("{cell.site.label} has {cell.area().round()}, beside {beside}")
  }

  0
}
```
```text
wheat has 3000, beside beans and herbs
beans has 2000, beside wheat and herbs
herbs has 1000, beside wheat and beans
```

For a treemap, pass `fit_tree` the whole tree. It needs no positions:

```stet
import local/cells { Boundary, Node }

fn main() -> u8 {
  budget: List<Node> = [
    :group("Home", [:leaf("Rent", 6.0), :leaf("Power", 2.0)]),
    :group("Food", [:leaf("Groceries", 3.0), :leaf("Dining", 1.0)]),
  ]

  :fitted(layout) = cells.fit_tree(Boundary.rectangle(100.0, 60.0), budget) else {
    Log.line("the areas couldn't be met")
    return 1
  }

  for region in layout.regions {
    others = if region.is_leaf { region.leaf_neighbors } else { region.neighbors }
    beside = others.map(i => layout.regions[i].label).join(" and ")
    indent = "  ".repeat(region.depth)
    Console.print("{indent}{region.label} has {region.area().round()}, beside {beside}")
  }

  0
}
```
```text
Home has 4000, beside Food
  Rent has 3000, beside Power and Groceries and Dining
  Power has 1000, beside Rent and Groceries
Food has 2000, beside Home
  Groceries has 1500, beside Rent and Power and Dining
  Dining has 500, beside Rent and Groceries
```

demo/main.stet draws a larger budget. Build and run it with `stet build demo/main.stet -o tmp/demo && tmp/demo > tmp/treemap.svg`.

## Calls
| Call | What it does |
|-|-|
| `Boundary(corners)`, `Boundary.rectangle(width, height)` | Checks a convex outline, whose corners may run either way. |
| `divide(boundary, sites, least_border)` | Returns a cell for each `Site { label, position, weight }`, in the same order. The [least border](#neighbors-that-barely-touch) is optional. |
| `relax(boundary, sites, rounds, least_border)` | The same, after moving each site to its cell's center `rounds` times. The weights don't change. |
| `fit(boundary, targets, options)` | Finds the weights that give each `Target { label, position, share }` its share of the area. Shares are in any unit. |
| `fit_tree(boundary, nodes, options)` | Gives each leaf of a tree its share of the area, inside its group's cell. See [Trees](#trees). |

A `Cell` has its `site`, its `corners` (counterclockwise if y points up, and none if it's empty), the indexes of its `neighbors`, and `area()`, `center()` and `is_empty()`. Sites may be outside the boundary, and a site needn't be inside its own cell.

`fit` returns `:fitted`, `:out_of_steps` or `:stalled` (no step helps, as when floats are too coarse). Each holds a `Layout` with the `cells`, their `target_areas`, the remaining `area_errors` and the number of `steps`. `.layout()` gets it from any of the three.

**A share under 1e-16 of the total is too small to draw.** Its cell is empty, which is a miss, and the others get the cells that they would if it were 0. Floats can't always draw one under 1e-9 either, so if a fit stalls with a larger share off its target, those are left empty too.

**A site is too far away if a fit stalls with it, and it's more than a million times the square root of the boundary's area from the boundary's box.** Its cell is empty, and the others divide the boundary in proportion to their shares. The target areas don't change, so the fit is `:stalled`. Such sites go a few at a time, farthest first, and the nearest never goes. Without centering, a fit usually stalls from about 1e9 times the boundary's width away, and with it from about 1e16.

At the default tolerance, floats are too coarse for these, so they can stall a fit. The lengths are rough, and are for a boundary that's 1 across and near the origin.
- A cell that has to be thinner than 1e-10, as when sites on one line have very uneven shares. A looser tolerance helps.
- Sites that are within 1e-9 of each other in two or more places, or are all more than 1e9 away. The limits are nearer with many sites, or in a very thin boundary. A round of centering usually cures these.

| Option | Default | Meaning |
|-|-|-|
| `tolerance` | 1e-6 | How far an area may be from its target, as a fraction of that target |
| `max_steps` | 1000 | How often the weights may be adjusted, for each position of the sites. Most fits take 5 to 30 |
| `centering_rounds` | 0 | How often the sites move to their cells' centers, which makes the cells rounder |
| `least_border` | 0 | Leaves out [neighbors that barely touch](#neighbors-that-barely-touch) |

A tolerance of 0 means as close as possible. If a fit or a tree succeeds by default, a tighter tolerance leaves every area within the default too, unless it runs out of steps. The verdict goes by the tolerance that you gave.

Bad input fails with a `BoundaryError` or a `SiteError`. That's an outline that isn't convex or has no area, a number that isn't finite, a coordinate beyond 1e100, no sites, a negative share, no share above 0, or two sites with shares at one position.

"Up to rounding" means that any gap or overlap is no thicker than a few times `boundary.resolution`, which is 1e-14 of the boundary's largest coordinate.

On one core, `divide` takes about 3 seconds for a million scattered sites. `fit` takes about 0.1 seconds for 3,000 and 2 seconds for 50,000, or up to ten times that if they're tightly clustered and their shares are very uneven. A cell's cost grows with the square of its number of sides, counting any that the boundary cuts off, so one with 40,000 takes 3 seconds. A heavy site in a large ring makes such a cell, and a ring of 200,000 then takes over a minute. Each cell that reaches the boundary, or is outside it, also pays for all of its corners, so 40,000 such cells in a boundary of 40,000 corners take 10 seconds.

## Trees
A `Node` is `:leaf(label, share)` or `:group(label, children)`. Leaves and groups may be siblings, to any depth. `fit_tree` returns a `TreeLayout` with the total of the `steps`, and a flat list of `regions`: one for each node, in your order, each group just before its descendants. They refer to each other by index.

| A `Region` has | Meaning |
|-|-|
| `label`, `is_leaf`, `depth`, `parent`, `children` | Its place in the tree. A top-level node has depth 0 and no parent |
| `corners`, `area()`, `center()`, `is_empty()` | Its convex cell, as for a `Cell` |
| `target_area`, `area_error` | Its share of the whole boundary, and its area minus that |
| `neighbors` | The siblings that it borders |
| `leaf_neighbors` | For a leaf, all the leaves that it borders, in any group |

The verdict is `:fitted` when every node, at every depth, is within the tolerance of its own target. Otherwise it's `:out_of_steps` if any group ran out, or else `:stalled`. `.layout()` works on all three.

`TreeOptions` has the same four options as `FitOptions`, but `centering_rounds` defaults to 20. The steps and rounds are for each group. Each group is tuned more closely than the tolerance, to leave room for those inside it. Centering can't round a cell that's much smaller than its few siblings, which ends up as a corner or a thin slice.

A node with no share above 0 is empty. So is a leaf under 1e-16 of the whole tree, at any depth. That's a miss, but every other node gets the cell that it would if the share were 0. At the default tolerance, a leaf under about 1e-12 of the whole can miss its own target, and so stall a tree.

A bad tree fails with a `TreeError`: `:no_nodes`, `:no_shares`, or `:bad_share(path)` with the child indexes that lead to the first share that's negative or isn't finite.

On one core, 10,000 leaves in groups of ten take about a second, 100,000 take 11 seconds, and a tree that's 1,000 deep takes 0.3. Shares that differ a millionfold take twice as long in groups of ten. They cost more in large groups: those 10,000 leaves take 10 seconds in groups of 100, and 30 in one group. One group of 30,000 very uneven leaves takes minutes.

## Neighbors that barely touch
Many neighbors only graze a corner. To leave those out, give any of the four calls a `least_border`, which is a fraction from 0 to 1:

```stet
divided = cells.divide(field, sites, least_border: 0.01)
relaxed = cells.relax(field, sites, 5, least_border: 0.01)
fitted = cells.fit(field, crops, FitOptions { least_border: 0.01 })
treemap = cells.fit_tree(field, budget, TreeOptions { least_border: 0.01 })
```

Two cells then list each other when their border is at least that fraction of **either** one's perimeter. That keeps neighbors mutual, and means that a large cell still lists a small one whose border is only long enough for the small one.

- A perimeter is the cell's whole outline, including any sides on the boundary.
- A border of exactly that fraction counts. To allow for rounding, so does one that's short by no more than `boundary.resolution`. Meeting at a point never does.
- Only the lists change, and the default of 0 leaves nothing out. A cell may end up with no neighbors.
- In a tree, it applies to both `neighbors` and `leaf_neighbors`. Each group or leaf has its own cell's perimeter, so two leaves may stay neighbors though their groups don't.
- A value that's below 0, above 1 or not a number panics, as a bad tolerance does. `LeastBorder.of(x)` tests one first.

## What's proved
These hold for every call that returns, and take Stet's own libraries as given. None of them is about geometry. The cells' shapes, which cells touch, and the measuring of areas and lengths are [only tested](#whats-only-tested), and so is that a fit ever succeeds.

For `divide`, `relax` and `fit`:
- Every site gets exactly one cell, in the caller's order and with its label.
- Being neighbors is mutual. A cell lists other cells, once each and in rising order. An empty cell lists none, and none lists it.
- They refuse the bad sites listed under [Calls](#calls), and no others.
- `fit` says `:fitted` exactly when every cell's `area()` is within the tolerance of its target area. That's checked on every call, from the corners that are returned. Each entry in `area_errors` is the area minus the target.
- A site's target area is its fraction of all the shares, times the boundary's area. It's 0 only when the share is, and a success then gives that site no area. The proof is of the formula in floats, so how little it rounds is only tested.
- `fit` leaves every site where it was if there's no centering, and never moves one whose share is 0. `relax` never changes a weight.
- `relax` and `fit` do as many rounds as you ask for. What a round does is only tested.
- The `steps` that a fit reports are at most `max_steps` times (`centering_rounds` + 1), and at least `max_steps` if it's `:out_of_steps`. That the count is true is only tested.
- Passing the sites from `relax` or `fit` to `divide`, with the same `least_border`, gives exactly the same cells. That `divide` doesn't refuse those sites is only tested.

For `fit_tree`:
- Every node gets exactly one region, in order, with its label, its depth and the right parent and children.
- Both kinds of neighbors are mutual, and are listed once each in rising order. `neighbors` has only siblings, `leaf_neighbors` has only leaves, and neither has the region itself or an empty one.
- It refuses a tree with a bad share or with none above 0, and no others. Which error it gives is only tested.
- It says `:fitted` exactly when every region's `area()` is within the tolerance of its `target_area`. That's checked on every call. Each `area_error` is the area minus the target.
- A leaf's `target_area` is its share of the whole boundary, by the same formula as in `fit`. A group's is the sum of its children's, rounded once.

For `least_border`:
- In `divide`, it changes no site or corner, and adds no neighbor. For the other calls, that's only tested.
- Of the borders that were found, one is kept if it's at least that fraction of either cell's perimeter, and dropped if it's short of both by more than the resolution. That's proved of the filter that the four calls share. That each call's lists follow the filter is only tested.

For a `Boundary`:
- Each of its corners is one that you gave. That it keeps the whole of your shape is only tested.
- It fails with `:bad_corner` exactly when a coordinate isn't finite or is beyond 1e100.

It's also proved that every call ends, and that no index, integer sum or conversion in this package's code can panic. A call can still panic if memory runs out, or if a `Tolerance` or `LeastBorder` is out of range. So can five checks that are made at run time: three for a broken triangulation, one for a number that overflowed, and one for a fit of 2^56 steps.

## What's only tested
The geometry is tested against the definition, on scattered sites, lattices full of ties, crowds of cells that are thinner than rounding, and numbers of every size. The tests allow a gap or an overlap up to ten times the resolution.
- The cells are convex and cover the boundary without overlap, and each point goes to the right site, up to rounding.
- Cells are neighbors when they share a border that's long enough, and not otherwise.
- `area()` is the exact area of the corners, rounded once, and so is a boundary's. `center()` is right.
- Fits do succeed, even with a tiny share, distant sites, a tight cluster, or a tolerance that a step only just misses. No claim says when a fit may be `:stalled`.
- A share that's too small to draw gets an empty cell, and doesn't put the others off, in a fit or a tree.
- A site that's too far away gets an empty cell, and the others are in proportion.
- A tighter tolerance doesn't lose a fit or a tree what the default gives it.
- A share of 0 gets an empty cell, and centering brings sites near their cells' centers.
- An error names the right site or corner.
- Convex outlines are accepted, and dented or crossed ones are refused. That's tried on generated outlines, and on every path of up to five different corners on a 3 by 3 grid.
- In a tree, a group's children cover its cell without overlap, an only child gets all of it, and a cell that's too thin to divide goes to the largest child.
- Ordinary trees succeed, even 1,000 deep, and their leaves are roundish. The count of their steps, and the choice between `:out_of_steps` and `:stalled`, are right.
- Sites on a line are divided quickly, whichever way it points and wherever a run of them gets no cell.
- No input fails the checks for a broken triangulation or an overflow.

## How it works
diagram.stet clips each cell against its rivals in a regular triangulation, which geometry/ builds with exact tests. slivers.stet chooses the cells that are too thin to keep. fitting/ tunes the weights by a damped Newton method, from a start that spreads the cells over the boundary by the order of their sites, and leaves out the sites that would hold the others back. tree.stet calls `fit` for each group, from the top down. trees/ lists the nodes, chooses their starting positions, and finds the leaves on the two sides of each border between siblings.
