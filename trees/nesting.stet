// Divides the boundary among the top-level nodes, and then each group's cell among its children.

import ../boundary { Boundary }
import ../cells { FitOptions, TreeOptions, total_steps }
import ../geometry/exact { Point }
import ../geometry/ordering
import ../geometry/polygons
import ../tolerances { Tolerance, default_tolerance }
import ./division { Division, Seam }
import ./outline { Outline }

// The divisions of all the groups together. There's a polygon for each node of the tree.
pub data Nesting {
  polygons: List<List<Point>>,
  seams: List<Seam> = [],
  steps: Size = 0,
  has_run_out: Bool = false,
}

// What each node should be given, once the leaves that are too small to draw are left out. A
// group's share and area are the sums of its children's.
pub data Plan { summed_shares: List<F64>, drawn_areas: List<F64> }

// A tighter tolerance gives each group a slightly different cell, in which a tiny leaf may do
// worse. So a tree that then misses the default tolerance is laid out again with that.
pub fn Nesting.new(
  boundary: Boundary,
  outline: Outline,
  plan: Plan,
  options: TreeOptions,
) -> Nesting {
  require plan.summed_shares.size == plan.drawn_areas.size == outline.entries.size
  claim is_nesting_of(outline, result)

  first = nest(boundary, outline, plan, options)
  if options.tolerance >= default_tolerance or first.has_run_out { return first }
  if first.meets_default(plan) { return first }

  second = nest(boundary, outline, plan, TreeOptions { ..options, tolerance: default_tolerance })
  steps = total_steps(first.steps, second.steps)
  kept = if second.meets_default(plan) { second } else { first }
  Nesting { ..kept, steps }
}

fn Nesting.meets_default(self, plan: Plan) -> Bool {
  require @polygons.size == plan.drawn_areas.size

  errors = List.filled_by(@polygons.size, i => polygons.area(@polygons[i]) - plan.drawn_areas[i])
  tolerances.are_within(errors, plan.drawn_areas, default_tolerance)
}

fn nest(boundary: Boundary, outline: Outline, plan: Plan, options: TreeOptions) -> Nesting {
  require plan.summed_shares.size == plan.drawn_areas.size == outline.entries.size
  claim is_nesting_of(outline, result)

  heights = outline.heights()
  var nesting = Nesting { polygons: List.filled(outline.entries.size, List<Point>()) }
  for turn in 0..outline.entries.size + 1 {
    invariant every seam in nesting.seams {
      (outline.entries[seam.contact.a].parent else -1) + 1 < turn
    }

    parent = Size.of(turn - 1)  // The top-level nodes have none.
    siblings = if parent is some(i) { outline.children[i] } else { outline.top }
    cell = if parent is some(i) { nesting.polygons[i] } else { boundary.corners }
    if siblings.is_empty() { continue }

    error = if parent is some(i) {
      (polygons.area(cell) / plan.drawn_areas[i] - 1.0).abs()
    } else {
      0.0
    }

    levels_below = siblings.map(i => heights[i]).max() else never
    division = Division(boundary, cell, siblings.map(i => plan.summed_shares[i]), FitOptions {
      tolerance: tolerance_for_group(options.tolerance, error, levels_below),
      max_steps: options.max_steps,
      centering_rounds: options.centering_rounds,
      // A seam that's too short for two groups may be long enough for their leaves.
      least_border: 0.0,
    })

    nesting.place(division, siblings)
  }

  nesting
}

// Adds a group's division, whose siblings are the nodes at the given indexes.
// allow(slow-guard): It's one pass, and importers would prove a `proved require` again.
fn Nesting.place(edit self, group: Division, indexes: [Size]) {
  require indexes.size == group.polygons.size
  require every i in indexes { i < @polygons.size }
  require every seam in group.seams { seam.is_sound(group.polygons) }
  claim @polygons.size == old @polygons.size and every i in 0..@polygons.size {
    indexes.has(i) or @polygons[i].size == (old @polygons)[i].size
  }

  claim if ordering.is_rising(indexes) {
    every seam in @seams {
      (any earlier in old @seams {
        earlier.contact.a == seam.contact.a and earlier.contact.b == seam.contact.b
      })
        or (seam.is_sound(@polygons)
          and indexes.has(seam.contact.a)
          and indexes.has(seam.contact.b))
    }
  }

  for at, corners in group.polygons { @polygons[indexes[at]] = corners }

  @seams.append(group.seams.map(seam => seam.renumbered(indexes)))
  @steps = total_steps(@steps, group.steps)
  @has_run_out = @has_run_out or group.has_run_out
}

// Whether there's a polygon for each node, and each seam is between two siblings that have cells.
pub fn is_nesting_of(outline: Outline, nesting: Nesting) -> Bool {
  nesting.polygons.size == outline.entries.size and nesting.seams.all(seam => {
    seam.is_sound(nesting.polygons)
      and outline.entries[seam.contact.a].parent == outline.entries[seam.contact.b].parent
  })
}

// Children inherit their group's error, so only the rest of the tolerance is theirs to use. That's
// split evenly among this division, those below it, and a margin for rounding.
fn tolerance_for_group(
  tolerance: Tolerance,
  inherited_error: F64,
  levels_below: Size,
) -> Tolerance {
  parts = F64(levels_below) + 2.0
  rest = (tolerance - inherited_error) / (1.0 + inherited_error)

  // A group that has missed has none left, but is still divided as closely as the others.
  Tolerance.of(rest / parts) else Tolerance.of(tolerance / parts) else tolerance
}
