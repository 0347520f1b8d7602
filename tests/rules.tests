// Slow, plain checks of the spec's rules. They only use what a caller can see.

import cells { Boundary, Cell, Fit, FitOptions, Point, Target }
import math { tau }
import random { Rng }

pub fn point(x: F64, y: F64) -> Point { Point { x, y } }

pub fn ring(count: Size, center: Point, radius: F64) -> List<Point> {
  List.filled_by(count, i => {
    angle = tau * F64(i) / F64(count)
    center + point(angle.cos(), angle.sin()) * radius
  })
}

// Each of these is about 4 across, and fits between (0, 0) and (4, 4).
pub type Shape = square | triangle | strip | disk

pub fn Shape.boundary(self) -> Boundary {
  match self {
    :square => Boundary.rectangle(4.0, 4.0)
    :triangle => Boundary([point(0.0, 0.0), point(0.0, 4.0), point(4.0, 0.0)])
    :strip => Boundary([point(0.0, 0.0), point(0.1, 0.0), point(4.0, 4.0), point(3.9, 4.0)])
    :disk => Boundary(ring(40, point(2.0, 2.0), 2.0))
  }
}

pub fn shoelace_area(corners: [Point]) -> F64 {
  var twice = 0.0
  for i, corner in corners {
    twice += (corner - corners[0]).cross(corners[(i + 1) % corners.size] - corners[0])
  }

  twice / 2.0
}

fn holds(corners: [Point], inner: Point, slack: F64) -> Bool {
  for i, corner in corners {
    side = corners[(i + 1) % corners.size] - corner
    if side.cross(inner - corner) < -slack * side.length() { return false }
  }

  true
}

// Each cell is convex, inside the boundary, and inside the region that its site wins. Those regions
// don't overlap, so if the areas also add up, there are no gaps.
pub fn expect_power_diagram(boundary: Boundary, found: [Cell]) {
  slack = 10.0 * boundary.resolution
  var total = 0.0
  for cell in found {
    expect cell.corners.size == 0 or cell.corners.size >= 3
    expect cell.area().is_near(shoelace_area(cell.corners), 1e-12 * boundary.area)
    total += cell.area()
    for corner in cell.corners {
      expect holds(boundary.corners, corner, slack) and holds(cell.corners, corner, slack)
      for rival in found {
        (own, other) = (cell.site.position, rival.site.position)

        // This is the difference of the two powers, factored so that it rounds less.
        loss = (other - own).dot((corner - own) + (corner - other))
          + (rival.site.weight - cell.site.weight)
        expect loss <= 2.0 * slack * (other.x - own.x).hypot(other.y - own.y)
      }
    }
  }

  expect total.is_near(boundary.area, slack * boundary.area.sqrt() * F64(found.size))
  expect_neighbors(found, slack)
}

// Neighbors are mutual, they touch, and cells with a side in common are neighbors.
fn expect_neighbors(found: [Cell], slack: F64) {
  for i, cell in found {
    expect cell.neighbors.is_sorted() and Set.of(cell.neighbors).size == cell.neighbors.size
    expect not cell.neighbors.has(i)
    for j, other in found {
      expect cell.neighbors.has(j) == other.neighbors.has(i)
      if j >= i { continue }

      shared = touching(cell, other, slack) + touching(other, cell, slack)
      if cell.neighbors.has(j) {
        expect shared.any(a => shared.any(b => (a - b).length() > slack / 10.0))
      } else if not cell.neighbors.any(k => other.neighbors.has(k) and is_thin(found[k], slack)) {
        expect shared.all(a => shared.all(b => (a - b).length() < 1e4 * slack))
      }
    }
  }
}

// Cells on each side of such a cell seem to touch, though it's between them.
fn is_thin(cell: Cell, slack: F64) -> Bool {
  cell.corners.any(corner => cell.area() <= slack * (corner - cell.corners[0]).length())
}

fn touching(cell: Cell, other: Cell, slack: F64) -> List<Point> {
  cell.corners.filter(corner => not other.is_empty() and holds(other.corners, corner, slack))
}

// Returns up to 30 targets in and around the shapes. Their shares differ up to a thousandfold, and
// a few are 0.
pub fn scattered(edit rng: Rng) -> List<Target> {
  List.filled_by(1 + rng.below(30), i => {
    position = point(rng.float() * 6.0 - 1.0, rng.float() * 6.0 - 1.0)
    share = if i > 0 and rng.chance(0.1) { 0.0 } else { 1000.0.pow(rng.float()) }
    Target { label: "site {i}", position, share }
  })
}

// The areas and targets are worked out again here, from the corners and the shares.
pub fn expect_fitted(boundary: Boundary, targets: [Target], options: FitOptions, outcome: Fit) {
  expect outcome is :fitted(_)
  layout = outcome.layout()
  expect layout.cells.map(cell => cell.site.label) == targets.map(target => target.label)
  expect_power_diagram(boundary, layout.cells)

  total = targets.sum(target => target.share)
  for i, target in targets {
    wanted = shoelace_area(boundary.corners) * target.share / total
    error = shoelace_area(layout.cells[i].corners) - wanted
    expect error.abs() <= options.tolerance * wanted
    expect layout.target_areas[i].is_near(wanted, 1e-12 * wanted)
    expect layout.area_errors[i].is_near(error, 1e-12 * wanted)
  }
}
