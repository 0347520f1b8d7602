// Slow, plain checks of the rules for cells. They only use what a caller can see.

import math { exact_dot }
import ../../cells { Boundary, Cell, Fit, FitOptions, Point, Site, Target }
import ./neighbor_checks { expect_neighbors, for_cells }
import ./plain_geometry { diameter, holds, promised_resolution, shoelace_area }

// Returns a's power at a point minus b's. It's summed exactly, since the terms may nearly cancel.
fn power_difference(at: Point, a: Site, b: Site) -> F64 {
  (p, q) = (a.position, b.position)
  exact_dot(
    [p.x, p.y, -2.0 * at.x, -2.0 * at.y, -1.0, -q.x, -q.y, 2.0 * at.x, 2.0 * at.y, 1.0],
    [p.x, p.y, p.x, p.y, a.weight, q.x, q.y, q.x, q.y, b.weight],
  )
}

// Returns the part of the cell where the rival has less power than the cell's own site.
fn part_lost(cell: Cell, rival: Site) -> List<Point> {
  losses = cell.corners.map(corner => power_difference(corner, cell.site, rival))
  var part = List<Point>()
  for i, corner in cell.corners {
    next = (i + 1) % losses.size
    if losses[i] > 0.0 { part.push(corner) }
    if (losses[i] > 0.0) != (losses[next] > 0.0) {
      part.push(corner.mix(cell.corners[next], losses[i] / (losses[i] - losses[next])))
    }
  }

  part
}

fn is_thin(corners: [Point], slack: F64) -> Bool {
  area = shoelace_area(corners)
  corners.is_empty() or corners.any(corner => area <= slack * (corner - corners[0]).length())
}

// Each cell is convex, inside the boundary, and inside the region that its site wins. Those regions
// don't overlap, so if the areas also add up, there are no gaps.
pub fn expect_power_diagram(boundary: Boundary, found: [Cell]) {
  expect boundary.resolution == promised_resolution(boundary.corners)
  slack = 10.0 * promised_resolution(boundary.corners)
  var total = 0.0
  for cell in found {
    expect cell.corners.size == 0 or cell.corners.size >= 3
    expect cell.area() == shoelace_area(cell.corners)
    total += cell.area()
    for corner in cell.corners {
      expect holds(boundary.corners, corner, slack) and holds(cell.corners, corner, slack)
    }

    for rival in found { expect is_thin(part_lost(cell, rival.site), slack) }
  }

  // A gap may run the whole length of a thin boundary.
  length = max(boundary.area.sqrt(), diameter(boundary.corners) / 10.0)
  expect total.is_near(boundary.area, slack * length * F64(found.size))

  (polygons, lists) = (found.map(cell => cell.corners), found.map(cell => cell.neighbors))
  expect_neighbors(polygons, lists, List<Size>.filled_by(found.size, i => i), slack, for_cells)
}

// The areas and targets are worked out again here, from the corners and the shares.
pub fn expect_fitted(boundary: Boundary, targets: [Target], options: FitOptions, outcome: Fit) {
  expect outcome is :fitted(_)
  layout = outcome.layout()
  expect layout.cells.map(cell => cell.site.label) == targets.map(target => target.label)
  expect_power_diagram(boundary, layout.cells)

  total = targets.sum(target => target.share)
  for i, target in targets {
    wanted = shoelace_area(boundary.corners) * target.share / total
    error = shoelace_area(layout.cells[i].corners) - wanted
    expect error.abs() <= options.tolerance * wanted
    expect layout.target_areas[i].is_near(wanted, 1e-12 * wanted)
    expect layout.area_errors[i].is_near(error, 1e-12 * wanted)
  }
}

// An area that should be 0 has to be exactly that.
pub fn expect_each_near(found: [F64], wanted: [F64], tolerance: F64 = 1e-6) {
  expect found.size == wanted.size
  for i, area in wanted { expect found[i].is_near(area, tolerance * area) }
}

// The areas divide the whole in proportion to the shares.
pub fn expect_proportions(boundary: Boundary, areas: [F64], shares: [F64], tolerance: F64 = 1e-6) {
  unit = shoelace_area(boundary.corners) / shares.sum()
  expect_each_near(areas, shares.map(share => share * unit), tolerance)
}
