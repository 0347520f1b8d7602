// Slow, plain checks of the rules for trees. They only use what a caller can see.

import ../../cells { Boundary, Node, Point, Region, TreeFit, TreeOptions, fit_tree }
import ./neighbor_checks { expect_neighbors, for_trees }
import ./plain_geometry { diameter, holds, promised_resolution, shoelace_area }

// Lays out a tree, and checks the result.
pub fn checked_tree(
  boundary: Boundary,
  nodes: [Node],
  options: TreeOptions = TreeOptions {},
) -> TreeFit {
  outcome = fit_tree(boundary, nodes, options)
  expect_treemap(boundary, nodes, options, outcome)
  outcome
}

// Checks everything that holds whatever the verdict is, and that the verdict is true.
fn expect_treemap(boundary: Boundary, nodes: [Node], options: TreeOptions, outcome: TreeFit) {
  regions = outcome.layout().regions
  var shares = List<F64>()
  top = expect_listed(nodes, regions, none, 0, edit shares)
  expect shares.size == regions.size

  slack = 10.0 * promised_resolution(boundary.corners)
  polygons = regions.map(region => region.corners)
  siblings = regions.map(region => region.neighbors)
  expect_tiling(boundary.corners, top.map(i => polygons[i]), slack)
  expect_neighbors(polygons, siblings, top, slack, for_trees)
  total = top.sum(i => shares[i])
  var is_within = true
  for i, region in regions {
    area = shoelace_area(region.corners)
    wanted = shares[i] / total * shoelace_area(boundary.corners)
    expect region.target_area.is_near(wanted, 1e-12 * wanted + 1e-300)
    expect (region.target_area > 0.0) == (shares[i] > 0.0)
    expect region.area() == area and region.area_error == area - region.target_area
    expect (region.center() is none) == region.is_empty()
    expect shares[i] > 0.0 or region.is_empty()
    is_within = is_within and region.area_error.abs() <= options.tolerance * region.target_area
    if not region.is_leaf {
      expect_tiling(region.corners, region.children.map(child => polygons[child]), slack)
      expect_neighbors(polygons, siblings, region.children, slack, for_trees)
    }
  }

  expect (outcome is :fitted(_)) == is_within
  expect_leaf_neighbors(regions, slack)
}

// Walks the nodes beside their regions, and adds each one's total share to the list. Returns their
// indexes.
fn expect_listed(
  nodes: [Node],
  regions: [Region],
  parent: Size?,
  depth: Size,
  edit shares: List<F64>,
) -> List<Size> {
  var indexes = List<Size>()
  for node in nodes {
    at = shares.size
    region = regions[at]
    indexes.push(at)
    expect region.parent == parent and region.depth == depth
    match node {
      :leaf(label, share) => {
        expect region.label == label and region.is_leaf and region.children.is_empty()
        shares.push(share)
      }
      :group(label, children) => {
        expect region.label == label and not region.is_leaf
        shares.push(0.0)
        expect region.children == expect_listed(children, regions, at, depth + 1, edit shares)
        shares[at] = region.children.sum(child => shares[child])
      }
    }
  }

  indexes
}

// The parts are convex and inside the whole, no two overlap, and their areas add up.
fn expect_tiling(whole: [Point], parts: [List<Point>], slack: F64) {
  present = parts.filter(part => not part.is_empty())
  expect present.is_empty() == whole.is_empty()
  if present.size == 1 { expect present[0] == whole }
  for i, part in present {
    expect shoelace_area(part) > 0.0
    expect part.all(corner => holds(whole, corner, slack) and holds(part, corner, slack))
    for other in present[..i] {
      expect has_side_against(part, other, slack) or has_side_against(other, part, slack)
    }
  }

  expect present
    .sum(part => shoelace_area(part))
    .is_near(shoelace_area(whole), slack * diameter(whole) * F64(present.size))
}

// Whether all of the other polygon is beyond one of this one's sides.
fn has_side_against(polygon: [Point], other: [Point], slack: F64) -> Bool {
  for i, corner in polygon {
    side = polygon[(i + 1) % polygon.size] - corner

    // Rounding turns a short side, which shows more the farther its line is followed.
    is_beyond = other.all(at => {
      side.cross(at - corner) <= slack * (side.length() + (at - corner).length())
    })

    if is_beyond { return true }
  }

  false
}

fn expect_leaf_neighbors(regions: [Region], slack: F64) {
  leaves = List<Size>.filled_by(regions.size, i => i).filter(i => regions[i].is_leaf)
  (polygons, lists) = (regions.map(each => each.corners), regions.map(each => each.leaf_neighbors))
  expect_neighbors(polygons, lists, leaves, slack, for_trees)
  for region in regions {
    // The two lists agree about leaves that are siblings.
    expect region.is_leaf or region.leaf_neighbors.is_empty()
    expect region.leaf_neighbors.filter(i => regions[i].parent == region.parent)
      == region.neighbors.filter(i => region.is_leaf and regions[i].is_leaf)
  }
}
