# cells
Divides a convex region into cells around labeled sites, and adjusts them until every cell has the area asked for. Use it for organic-looking treemaps and balanced territories.

The cells form a power diagram. Each site claims the points where its squared distance minus its weight is least, so borders are straight and cells are convex.

Add the package with `stet add path/to/this/folder local/cells`, and then:

```stet
import local/cells { Boundary, FitOptions, Point, Target }

fn main() -> u8 {
  field = Boundary.rectangle(100.0, 60.0)
  crops = [
    Target { label: "wheat", position: Point { x: 20.0, y: 30.0 }, share: 3.0 },
    Target { label: "beans", position: Point { x: 70.0, y: 10.0 }, share: 2.0 },
    Target { label: "herbs", position: Point { x: 80.0, y: 50.0 }, share: 1.0 },
  ]

  :fitted(layout) = cells.fit(field, crops, FitOptions { centering_rounds: 20 }) else {
    Log.line("the areas couldn't be met")
    return 1
  }

  for cell in layout.cells {
    beside = cell.neighbors.map(i => layout.cells[i].site.label).join(" and ")
    Console.print("{cell.site.label} has {cell.area().round()}, beside {beside}")
  }

  0
}
```
```text
wheat has 3000, beside beans and herbs
beans has 2000, beside wheat and herbs
herbs has 1000, beside wheat and beans
```

demo/main.stet draws a nested treemap, in which each cell is the boundary for the next level. Build and run it with `stet build demo/main.stet -o tmp/demo && tmp/demo > tmp/treemap.svg`.

## Calls
| Call | What it does |
|-|-|
| `Boundary(corners)`, `Boundary.rectangle(width, height)` | Checks a convex outline, whose corners may run either way. |
| `divide(boundary, sites)` | Returns a cell for each `Site { label, position, weight }`, in the same order. |
| `relax(boundary, sites, rounds)` | The same, after moving each site to its cell's center `rounds` times. The weights don't change. |
| `fit(boundary, targets, options)` | Finds the weights that give each `Target { label, position, share }` its share of the area. Shares are in any unit. |

A `Cell` has its `site`, its `corners` (counterclockwise if y points up, and none if it's empty), the indexes of its `neighbors`, and `area()`, `center()` and `is_empty()`. Sites may be outside the boundary, and a site needn't be inside its own cell.

`fit` returns `:fitted`, `:out_of_steps` or `:stalled` (no step helps, as when floats are too coarse). Each holds a `Layout` with the `cells`, their `target_areas`, the remaining `area_errors` and the number of `steps`. `.layout()` gets it from any of the three.

At the default tolerance, floats are too coarse for these, so they can stall a fit. The lengths are rough, and are for a boundary that's 1 across and near the origin.
- A cell that has to be thinner than 1e-10, as when sites on one line have very uneven shares. A looser tolerance helps.
- Sites that are within 1e-9 of each other in two or more places, or a site that's more than 1e9 away. The limits are nearer with many sites, or in a very thin boundary. A round of centering usually cures these, but it can't move a site that's too far away to get a cell at all.

| Option | Default | Meaning |
|-|-|-|
| `tolerance` | 1e-6 | How far an area may be from its target, as a fraction of that target |
| `max_steps` | 1000 | How often the weights may be adjusted, for each position of the sites. Most fits take 5 to 30 |
| `centering_rounds` | 0 | How often the sites move to their cells' centers, which makes the cells rounder |

Bad input fails with a `BoundaryError` or a `SiteError`. That's an outline that isn't convex or has no area, a number that isn't finite, a coordinate beyond 1e100, no sites, a negative share, no share above 0, or two sites with shares at one position.

"Up to rounding" means that any gap or overlap is no thicker than a few times `boundary.resolution`, which is 1e-14 of the boundary's largest coordinate.

On one core, `divide` takes about 3 seconds for a million scattered sites. `fit` takes about 0.1 seconds for 3,000 and 2 seconds for 50,000, or up to ten times that if they're tightly clustered and their shares are very uneven. A cell's cost grows with the square of its number of sides, counting any that the boundary cuts off, so one with 40,000 takes 3 seconds. Each cell that reaches the boundary, or is outside it, also pays for all of its corners, so 40,000 such cells in a boundary of 40,000 corners take 10 seconds.

## What's proved
These hold for every call that returns. The proofs take Stet's own libraries as given.
- Every site gets exactly one cell, in the caller's order and with its label.
- Being neighbors is mutual. A cell lists other cells, once each and in rising order. An empty cell lists none, and none lists it. Whether the right ones are listed is only tested.
- `fit` says `:fitted` exactly when every cell's `area()` is within the tolerance of its entry in `target_areas`. That's checked on every call, from the corners that are returned. Each entry in `area_errors` is the difference of those two.
- Each entry in `target_areas` is its share, over the total of the shares, times the area of the boundary's corners. It's 0 when the share is, and otherwise at least 2.2e-308. A success gives no area to a site whose share is 0. That's the formula as floats work it out, so how little it rounds is only tested, and so is the routine that measures an area.
- `fit` leaves every site where it was if there's no centering, and never moves one whose share is 0. `relax` never changes a weight.
- `relax` and `fit` do as many rounds as you ask for. What a round does is only tested.
- The `steps` that a fit reports are at most `max_steps` times `centering_rounds + 1`, and at least `max_steps` if it's `:out_of_steps`. That the count is true is only tested.
- If `divide` accepts the sites that `relax` or `fit` returned, it gives exactly their cells. That it accepts them is only tested.
- `divide`, `relax` and `fit` refuse the bad sites listed above, and no others.
- A boundary's corners are some of those that you gave. `Boundary` fails with `:bad_corner` exactly when one isn't finite or is beyond 1e100.

It's also proved that every call ends, and that no index, integer sum or conversion in this package's code can panic. That leaves running out of memory, a `Tolerance` that's out of range, and five calls of `panic`, whose conditions are checked at run time. Three would mean a broken triangulation, one a number that overflowed, and one a fit of 2^56 steps.

## What's only tested
The geometry is tested against the definition, on scattered sites, lattices full of ties, crowds of cells that are thinner than rounding, and numbers of every size. The tests allow a gap or an overlap up to ten times the resolution.
- The cells are convex and cover the boundary without overlap, and each point goes to the right site, up to rounding.
- Cells are neighbors when they share a border, and not otherwise.
- `area()` is the exact area of the corners, rounded once, and so is a boundary's. `center()` is right.
- Fits do succeed, even with a tiny share, distant sites, a tight cluster, or a tolerance that a step only just misses. No claim says when a fit may be `:stalled`.
- A share of 0 gets an empty cell, and centering brings sites near their cells' centers.
- An error names the right site or corner.
- Convex outlines are accepted, and dented or crossed ones are refused. That's tried on generated outlines, and on every path of up to five different corners on a 3 by 3 grid.
- No input reaches the first four of those panics.

## How it works
diagram.stet clips each cell against its rivals in a regular triangulation, which geometry/ builds with exact tests. slivers.stet chooses the cells that are too thin to keep. fitting/ tunes the weights by a damped Newton method, from a start that spreads the cells over the boundary by the order of their sites.
