// Cells that are too thin to tell from rounding, where there are many of them or little else.

import random
import ../cells { Boundary, Cell, divide }
import ./helpers/cell_checks { expect_power_diagram }
import ./helpers/inputs { point, site }

// Checks the usual rules, and that each cell that's left is wide enough to be a boundary.
fn expect_sound(boundary: Boundary, found: [Cell]) {
  expect_power_diagram(boundary, found)
  kept = found.filter(cell => not cell.is_empty())
  expect kept.size > 0
  if kept.size > 1 {
    for cell in kept { expect Boundary(cell.corners) succeeds }
  }
}

// The resolution is 1e-14, so the two strips are 0.6 and 0.9 times as wide as that.
test "if every cell is too thin, the largest gets the boundary" {
  boundary = Boundary.rectangle(1.0, 1.5e-14)
  border = each(0.6e-14, 0.9e-14)
  first = each(0, 1)
  pair = [site(0.5, border - 1e-15), site(0.5, border + 1e-15)]
  found = divide(boundary, [pair[first], site(9.0, 0.0), pair[1 - first]])

  largest = if border > 0.75e-14 { pair[0] } else { pair[1] }
  for cell in found {
    expect cell.corners == if cell.site == largest { boundary.corners } else { [] }
  }
}

test "a boundary with no two corners far enough apart at either end still goes to the right site" {
  boundary = Boundary([
    point(0.0, 0.0),
    point(1e-16, -0.95e-14),
    point(1.0, -0.25e-14),
    point(1.0, 0.25e-14),
    point(1e-16, 0.95e-14),
  ])

  found = divide(boundary, [site(-9.0, 0.0), site(0.5, 0.0), site(9.0, 0.0)])
  expect found.map(cell => cell.is_empty()) == [true, false, true]
  expect_sound(boundary, found)
}

test "a stack of thin cells is shared out among its own sites" {
  boundary = Boundary([point(-1.0, -1.0), point(1.0, -1.0), point(1.0, 1.0), point(-1.0, 1.0)])
  step = each(point(0.9e-14, 0.0), point(0.0, 0.3e-14), point(0.5e-14, -0.5e-14))
  sites = List.filled_by(120, i => site(step.x * F64(i), step.y * F64(i)))
  found = divide(boundary, sites)
  expect_sound(boundary, found)

  // Each cell that's left borders the one before it and the one after it.
  kept = List<Size>.filled_by(120, i => i).filter(i => not found[i].is_empty())
  for at, i in kept {
    expect found[i].neighbors == kept[max(at - 1, 0)..at] + kept[at + 1..min(at + 2, kept.size)]
  }
}

// The resolution is 0.01 there, so the boundary is 3 to 40 resolutions across.
test "a crowd of sites in a boundary that floats can barely draw obeys the rules" (seed: u32) {
  var rng = random.new(seed)
  (width, height) = (0.03 + 0.37 * rng.float(), 0.03 + 0.37 * rng.float())
  far = point(1e12, 1e12)
  boundary = Boundary(Boundary.rectangle(width, height).corners.map(corner => far + corner))
  sites = List.filled_by(1 + rng.below(150), _ => {
    site(far.x + width * rng.float(), far.y + height * rng.float())
  })

  expect_sound(boundary, divide(boundary, sites))
}

test "a grid of cells that are all too small keeps some of them all over" {
  far = point(1e12, 1e12)
  boundary = Boundary(Boundary.rectangle(0.5, 0.5).corners.map(corner => far + corner))
  sites = List.filled_by(1600, i => site(far.x + F64(i % 40) / 80.0, far.y + F64(i / 40) / 80.0))
  for cell in divide(boundary, sites) {
    expect cell.corners.all(corner => (corner - cell.site.position).length() < 0.05)
  }
}
