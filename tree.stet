// Lays out a whole tree, by dividing each group's cell among its children.

part of cells

// A node is `:leaf(label, share)` or `:group(label, children)`. Shares are in any unit, since each
// is divided by the total for all of the leaves.
pub type Node = outlines.Node

// These are the options of `fit`, with more centering. The steps and rounds are for each group.
pub data TreeOptions {
  tolerance: Tolerance = 1e-6,
  max_steps: Size = 1000,
  centering_rounds: Size = 20,
}

// The result for one node. It refers to the others by their indexes.
pub data Region {
  label: Text,
  // An empty group has no children either, but it isn't a leaf.
  is_leaf: Bool,
  // A top-level node has a depth of 0, and no parent.
  depth: Size,
  parent: Size?,
  children: List<Size>,
  // A convex polygon that runs counterclockwise if y points up. An empty cell has no corners.
  corners: List<Point>,
  target_area: F64,
  // The cell's area minus its target area.
  area_error: F64,
  // The siblings that share a border with it, in rising order. Meeting at a point doesn't count.
  neighbors: List<Size>,
  // The same for all the leaves, in any group and at any depth. A group has none.
  leaf_neighbors: List<Size>,
}

pub fn Region.is_empty(self) -> Bool { @corners.is_empty() }

pub fn Region.area(self) -> F64 { polygons.area(@corners) }

// Returns the center of the cell's area, or none if the cell is empty.
pub fn Region.center(self) -> Point? { polygons.center(@corners) }

pub data TreeLayout {
  // These are in the caller's order, with each group just before its descendants.
  regions: List<Region>,
  // How many times the weights were adjusted, in all of the groups.
  steps: Size,
}

// Every case has leaves that cover the boundary, but only `fitted` has every node within the
// tolerance.
pub type TreeFit =
  | fitted(TreeLayout)
  // Some group ran out, so more steps may help.
  | out_of_steps(TreeLayout)
  | stalled(TreeLayout)

// Returns the layout, however close it came.
pub fn TreeFit.layout(self) -> read TreeLayout {
  match self {
    :fitted(layout) | :out_of_steps(layout) | :stalled(layout) => layout
  }
}

// A bad share has the child indexes that lead to its leaf, starting in the top-level list.
pub type TreeError = no_nodes | bad_share(List<Size>) | no_shares

TreeError is Shown {
  fn text(self) -> Text {
    match self {
      :no_nodes => "there are no nodes to divide the boundary among"
      :bad_share(path) => "the share of the leaf at {path} is negative or isn't finite"
      :no_shares => "no leaf has a share above zero"
    }
  }
}

// Gives each leaf its share of the boundary's area, inside a cell for each group that it's in.
pub fn fit_tree(boundary: Boundary, nodes: [Node], options: TreeOptions = TreeOptions {}) -> TreeFit
    fails TreeError {
  outline = Outline(nodes)
  shares = leaf_shares(outline)
  fractions = fractions_of_total(shares)
  target_areas = outline.sum_up(List.filled_by(shares.size, i => {
    target_area(boundary, shares[i], fractions[i])
  }))

  nesting = nest(boundary, outline, group_shares(outline, shares), target_areas, options)
  neighbors = pairs.partners(shares.size, nesting.seams.map(seam => (seam.a, seam.b)))
  leaf_pairs = touching.leaf_pairs(outline, nesting.polygons, nesting.seams, boundary.resolution)
  leaf_neighbors = pairs.partners(shares.size, leaf_pairs)
  regions = List.filled_by(outline.entries.size, i => {
    entry = outline.entries[i]
    Region {
      label: entry.label,
      is_leaf: entry.share is not none,
      depth: entry.depth,
      parent: entry.parent,
      children: outline.children[i],
      corners: nesting.polygons[i],
      target_area: target_areas[i],
      area_error: polygons.area(nesting.polygons[i]) - target_areas[i],
      neighbors: neighbors[i],
      leaf_neighbors: leaf_neighbors[i],
    }
  })

  layout = TreeLayout { regions, steps: nesting.steps }
  if layout.regions.all(
    region => region.area_error.abs() <= options.tolerance * region.target_area
  ) {
    return :fitted(layout)
  }

  if nesting.has_run_out { :out_of_steps(layout) } else { :stalled(layout) }
}

// Checks the tree, and returns each node's own share. A group's is 0.
fn leaf_shares(outline: Outline) -> List<F64> fails TreeError {
  if outline.entries.is_empty() { fail :no_nodes }
  shares = outline.entries.map(entry => entry.share else 0.0)
  if shares.find_where(share => not (0.0 <= share < F64.infinity())) is some(i) {
    fail :bad_share(outline.path_to(i))
  }

  if not shares.any(share => share > 0.0) { fail :no_shares }
  shares
}

// Returns the shares with each group's filled in. They're scaled so that no sum overflows, and by a
// power of two, so that a tie stays a tie.
fn group_shares(outline: Outline, shares: [F64]) -> List<F64> {
  require shares.size == outline.entries.size > 0

  (_, exponent) = (shares.max() else never).frexp()
  outline.sum_up(shares.map(share => share.ldexp(-exponent)))
}

// Divides the boundary among the top-level nodes, and then each group's cell among its children.
// The result has a polygon for each node, and the seams of all the groups.
fn nest(
  boundary: Boundary,
  outline: Outline,
  shares: [F64],
  target_areas: [F64],
  options: TreeOptions,
) -> Division {
  require shares.size == target_areas.size == outline.entries.size

  heights = outline.heights()
  var all = Division { polygons: List.filled(shares.size, List<Point>()) }
  for parent in [none] + ordering.indexes(shares.size).map(i => some(i)) {
    siblings = if parent is some(i) { outline.children[i] } else { outline.top }
    cell = if parent is some(i) { all.polygons[i] } else { boundary.corners }
    if siblings.is_empty() { continue }

    error = if parent is some(i) {
      (polygons.area(cell) / target_areas[i] - 1.0).abs()
    } else {
      0.0
    }

    levels_below = siblings.map(i => heights[i]).max() else never
    division = Division(boundary, cell, siblings.map(i => shares[i]), FitOptions {
      tolerance: tolerance_for_group(options.tolerance, error, levels_below),
      max_steps: options.max_steps,
      centering_rounds: options.centering_rounds,
    })

    all.steps = total_steps(all.steps, division.steps)
    all.has_run_out = all.has_run_out or division.has_run_out
    for at, corners in division.polygons { all.polygons[siblings[at]] = corners }
    for seam in division.seams {
      all.seams.push(Seam { ..seam, a: siblings[seam.a], b: siblings[seam.b] })
    }
  }

  all
}

// Children inherit their group's error, so only the rest of the tolerance is theirs to use. That's
// split evenly among this division, those below it, and a margin for rounding.
fn tolerance_for_group(
  tolerance: Tolerance,
  inherited_error: F64,
  levels_below: Size,
) -> Tolerance {
  parts = F64(levels_below) + 2.0
  rest = (tolerance - inherited_error) / (1.0 + inherited_error)

  // A group that has missed has none left, but is still divided as closely as the others.
  Tolerance.of(rest / parts) else Tolerance.of(tolerance / parts) else tolerance
}
