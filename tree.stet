// The call that lays out a whole tree, and the regions that it returns.

part of cells

// A node is `:leaf(label, share)` or `:group(label, children)`. Shares are in any unit, since each
// is divided by the total for all of the leaves.
pub type Node = outlines.Node

// These are the options of `fit`, with more centering. The steps and rounds are for each group.
pub data TreeOptions {
  tolerance: Tolerance = default_tolerance,
  max_steps: Size = 1000,
  centering_rounds: Size = 20,
  least_border: LeastBorder = 0.0,
}

// The result for one node. It refers to the others by their indexes.
pub data Region {
  label: Text,
  // An empty group has no children either, but it isn't a leaf.
  is_leaf: Bool,
  // A top-level node has a depth of 0, and no parent.
  depth: Size,
  parent: Size?,
  children: List<Size>,
  // A convex polygon that runs counterclockwise if y points up. An empty cell has no corners.
  corners: List<Point>,
  target_area: F64,
  // The cell's area minus its target area.
  area_error: F64,
  // The siblings that share a border with it, in rising order. Meeting at a point doesn't count,
  // and nor does a border that's under the least border for both cells.
  neighbors: List<Size>,
  // The same for all the leaves, in any group and at any depth. A group has none.
  leaf_neighbors: List<Size>,
}

pub fn Region.is_empty(self) -> Bool { @corners.is_empty() }

pub fn Region.area(self) -> F64 { polygons.area(@corners) }

// Returns the center of the cell's area, or none if the cell is empty.
pub fn Region.center(self) -> Point? { polygons.center(@corners) }

pub data TreeLayout {
  // These are in the caller's order, with each group just before its descendants.
  regions: List<Region>,
  // How many times the weights were adjusted, in all of the groups.
  steps: Size,
}

// Every case has leaves that cover the boundary, but only `fitted` has every node within the
// tolerance.
pub type TreeFit =
  | fitted(TreeLayout)
  // Some group ran out, so more steps may help.
  | out_of_steps(TreeLayout)
  | stalled(TreeLayout)

// Returns the layout, however close it came.
pub fn TreeFit.layout(self) -> read TreeLayout {
  match self {
    :fitted(layout) | :out_of_steps(layout) | :stalled(layout) => layout
  }
}

// A bad share has the child indexes that lead to its leaf, starting in the top-level list.
pub type TreeError = no_nodes | bad_share(List<Size>) | no_shares

TreeError is Shown {
  fn text(self) -> Text {
    match self {
      :no_nodes => "there are no nodes to divide the boundary among"
      :bad_share(path) => "the share of the leaf at {path} is negative or isn't finite"
      :no_shares => "no leaf has a share above zero"
    }
  }
}

// Gives each leaf its share of the boundary's area, inside a cell for each group that it's in.
pub fn fit_tree(boundary: Boundary, nodes: [Node], options: TreeOptions = TreeOptions {}) -> TreeFit
    fails TreeError {
  spec given = outlines.summaries(nodes, 0)

  claim succeeds == are_usable_shares(given.map(node => node.share else 0.0))
  claim if succeeds { is_region_per_node(result.layout().regions, given) }
  claim if succeeds { has_sound_family(result.layout().regions) }
  claim if succeeds { has_sound_siblings(result.layout().regions) }
  claim if succeeds { has_sound_leaf_neighbors(result.layout().regions) }
  claim if succeeds {
    every region in result.layout().regions {
      identical(region.area_error, region.area() - region.target_area)
    }
  }

  claim if succeeds {
    (result is :fitted(_)) == every region in result.layout().regions {
      (region.area() - region.target_area).abs() <= options.tolerance * region.target_area
    }
  }

  // A leaf's target is its share of the whole boundary, and a group's is that of its children.
  claim if succeeds {
    shares = given.map(node => node.share else 0.0)
    largest = shares.max() else 0.0
    total = math.exact_sum(shares.map(share => share / largest))
    whole = polygons.area(boundary.corners)
    every i, region in result.layout().regions {
      if region.is_leaf {
        identical(region.target_area, area_of_share(shares[i], largest, total, whole))
      }
    }
  }

  claim if succeeds { has_summed_targets(result.layout().regions) }

  outline = Outline(nodes)
  given_shares = checked_shares(outline)
  target_areas = node_areas(boundary, outline, given_shares)
  nesting = Nesting(boundary, outline, plan_for(boundary, outline, given_shares), options)
  regions = regions_of(outline, nesting, target_areas, options.least_border, boundary.resolution)
  area_errors = regions.map(region => region.area_error)
  layout = TreeLayout { regions, steps: nesting.steps }
  if tolerances.are_within(area_errors, target_areas, options.tolerance) { return :fitted(layout) }
  if nesting.has_run_out { :out_of_steps(layout) } else { :stalled(layout) }
}

// allow(slow-guard): It's one pass, and importers would prove a `proved require` again.
fn regions_of(
  outline: Outline,
  nesting: Nesting,
  target_areas: [F64],
  least_border: LeastBorder,
  resolution: F64,
) -> List<Region> {
  require target_areas.size == outline.entries.size and is_nesting_of(outline, nesting)
  claim result.size == outline.entries.size and every i, region in result {
    entry = outline.entries[i]
    region.label == entry.label
      and region.is_leaf == (entry.share is not none)
      and region.depth == entry.depth
      and region.parent == entry.parent
      and identical(region.children, outline.children[i])
      and identical(region.target_area, target_areas[i])
      and identical(region.area_error, region.area() - region.target_area)
  }

  claim has_sound_siblings(result)
  claim has_sound_leaf_neighbors(result)

  neighbors = sibling_lists(outline, nesting, least_border, resolution)
  leaf_neighbors = leaf_lists(outline, nesting, least_border, resolution)
  List.filled_by(outline.entries.size, i => {
    entry = outline.entries[i]
    Region {
      label: entry.label,
      is_leaf: entry.share is not none,
      depth: entry.depth,
      parent: entry.parent,
      children: outline.children[i],
      corners: nesting.polygons[i],
      target_area: target_areas[i],
      area_error: polygons.area(nesting.polygons[i]) - target_areas[i],
      neighbors: neighbors[i],
      leaf_neighbors: leaf_neighbors[i],
    }
  })
}

fn sibling_lists(
  outline: Outline,
  nesting: Nesting,
  least_border: LeastBorder,
  resolution: F64,
) -> List<List<Size>> {
  require is_nesting_of(outline, nesting)
  claim result.size == outline.entries.size and every a, list in result {
    ordering.is_rising(list) and every b in list {
      b != a
        and b < result.size
        and result[b].has(a)
        and nesting.polygons[b].size > 0
        and outline.entries[b].parent == outline.entries[a].parent
    }
  }

  found = nesting.seams.map(seam => seam.contact)
  kept = pairs.long_enough(found, nesting.polygons, least_border, resolution)
  pairs.partners(outline.entries.size, kept)
}

fn leaf_lists(
  outline: Outline,
  nesting: Nesting,
  least_border: LeastBorder,
  resolution: F64,
) -> List<List<Size>> {
  require is_nesting_of(outline, nesting)
  claim result.size == outline.entries.size and every a, list in result {
    ordering.is_rising(list) and every b in list {
      b != a and touching.is_drawn_leaf(b, outline, nesting.polygons) and result[b].has(a)
    }
  }

  found = touching.leaf_contacts(outline, nesting.polygons, nesting.seams, resolution)
  kept = pairs.long_enough(found, nesting.polygons, least_border, resolution)
  pairs.partners(outline.entries.size, kept)
}

// Checks the tree, and returns each node's own share. A group's is 0.
fn checked_shares(outline: Outline) -> List<F64> fails TreeError {
  claim succeeds == are_usable_shares(outline.entries.map(entry => entry.share else 0.0))
  claim if succeeds {
    identical(result, outline.entries.map(entry => entry.share else 0.0))
  }

  if outline.entries.is_empty() { fail :no_nodes }
  shares = outline.entries.map(entry => entry.share else 0.0)
  if shares.find_where(share => not (0.0 <= share < F64.infinity())) is some(i) {
    fail :bad_share(outline.path_to(i))
  }

  if not shares.any(share => share > 0.0) { fail :no_shares }
  shares
}

// Takes each node's own share, and returns its part of the boundary's area.
fn node_areas(boundary: Boundary, outline: Outline, own_shares: [F64]) -> List<F64> {
  require own_shares.size == outline.entries.size > 0
  claim result.size == own_shares.size and every i, entry in outline.entries {
    identical(
      result[i],
      if entry.share is none {
        math.exact_sum(outline.children[i].map(child => result[child]))
      } else {
        target_area(boundary, own_shares[i], fractions_of_total(own_shares)[i])
      },
    )
  }

  fractions = fractions_of_total(own_shares)
  outline.sum_up(
    List.filled_by(own_shares.size, i => target_area(boundary, own_shares[i], fractions[i]))
  )
}

fn plan_for(boundary: Boundary, outline: Outline, given_shares: [F64]) -> Plan {
  require given_shares.size == outline.entries.size > 0
  claim result.summed_shares.size == result.drawn_areas.size == outline.entries.size

  // A leaf that's too small to draw mustn't add to its groups' cells, or its siblings would get
  // that.
  fractions = fractions_of_total(given_shares)
  drawn_shares = List.filled_by(given_shares.size, i => {
    if leaving_out.is_drawable(fractions[i]) { given_shares[i] } else { 0.0 }
  })

  // The shares are scaled so that no sum overflows, and by a power of two, so that a tie stays a
  // tie.
  (_, exponent) = (drawn_shares.max() else never).frexp()
  Plan {
    summed_shares: outline.sum_up(drawn_shares.map(share => share.ldexp(-exponent))),
    drawn_areas: node_areas(boundary, outline, drawn_shares),
  }
}

// The claims above are written in these terms.

spec fn are_usable_shares(shares: [F64]) -> Bool {
  (any share in shares { share > 0.0 })
    and every share in shares { share >= 0.0 and share.is_finite() }
}

spec fn is_region_per_node(regions: [Region], given: [outlines.Summary]) -> Bool {
  regions.size == given.size and every i, region in regions {
    region.label == given[i].label
      and region.depth == given[i].depth
      and region.is_leaf == (given[i].share is not none)
  }
}

// A node's parent is the last group before it that's a level up. It lists just those that name it.
spec fn has_sound_family(regions: [Region]) -> Bool {
  every i, region in regions {
    ordering.is_rising(region.children)
      and (every child in region.children { child < regions.size and regions[child].parent == i })
      and if region.parent is some(p) {
        p < i
          and not regions[p].is_leaf
          and regions[p].children.has(i)
          and region.depth == regions[p].depth + 1
          and every between in p + 1..i { regions[between].depth >= region.depth }
      } else {
        region.depth == 0
      }
  }
}

spec fn has_sound_siblings(regions: [Region]) -> Bool {
  every a, region in regions {
    ordering.is_rising(region.neighbors) and every b in region.neighbors {
      b != a
        and b < regions.size
        and regions[b].neighbors.has(a)
        and regions[b].corners.size > 0
        and regions[b].parent == region.parent
    }
  }
}

spec fn has_sound_leaf_neighbors(regions: [Region]) -> Bool {
  every a, region in regions {
    ordering.is_rising(region.leaf_neighbors) and every b in region.leaf_neighbors {
      b != a
        and b < regions.size
        and regions[b].leaf_neighbors.has(a)
        and regions[b].corners.size > 0
        and regions[b].is_leaf
    }
  }
}

spec fn has_summed_targets(regions: [Region]) -> Bool {
  every region in regions {
    region.is_leaf
      or identical(
        region.target_area,
        math.exact_sum(region.children.map(child => regions[child].target_area)),
      )
  }
}
