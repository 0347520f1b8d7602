// Numbers of any size, and sites that only rounding tells apart.

import random { Rng }
import ../cells { Boundary, FitOptions, Point, Site, Target, divide, fit, relax }
import ./helpers/cell_checks { expect_power_diagram }
import ./helpers/inputs { Shape, point, site }
import ./helpers/plain_geometry { shoelace_area }

// Returns a number that's on, or very near, a small whole number, or else one of any size.
fn awkward_number(edit rng: Rng) -> F64 {
  nudge = rng.float() - 0.5
  match rng.below(8) {
    0 => nudge * 10.0.powi(rng.between(-320, 99))
    1 => nudge * 10.0.powi(rng.below(20))
    2 | 3 => F64(rng.below(5))
    else => F64(rng.below(5)) + nudge * 10.0.powi(-rng.between(10, 16))
  }
}

fn awkward_point(edit rng: Rng) -> Point {
  point(awkward_number(edit rng), awkward_number(edit rng))
}

test "awkward sites obey the rules" (shape: Shape, seed: u32) {
  var rng = random.new(seed)
  sites = List.filled_by(1 + rng.below(25), i => {
    weight = if rng.chance(0.7) { 0.0 } else { awkward_number(edit rng) }
    Site { label: "{i}", position: awkward_point(edit rng), weight }
  })

  expect_power_diagram(shape.boundary(), divide(shape.boundary(), sites))
}

test "cells that a very sharp wedge keeps apart aren't neighbors" {
  sites = [
    site(-4.566987964960609e-13, 3.4171589120000323e18),
    site(-10887832.31795002, 4.0, 3.0),
    site(2.0, 1.9999999999999998),
    site(4.0, 2.9834948133209914e-15),
    site(0.9999999999805054, 3.0),
    site(3.0692539416350495e-15, 2.999999999965704),
    site(1.0, 4.0, -248902688.0652967),
    site(4.0, 1.9999999999999998),
    site(2.0000000000003566, 2.0),
    site(733286.736072366, 3.000000000033195, 3.0),
    site(106833845617883.23, -211881719896728.22),
    site(0.0, 3.0),
    site(1.000000000019544, 2.9999999999999964),
    site(-4.26563307434289e-12, 0.9999999999950097),
    site(3.2301455067329546e-275, -4.174210405403773e-12),
    site(1.3143615300839563e-16, 4.0, 4.0),
    site(3.0, 4.000000000049516, 4.0),
  ]

  boundary = Shape.triangle.boundary()
  expect_power_diagram(boundary, divide(boundary, sites))
}

test "awkward targets are fitted, or the fit says that they weren't" (shape: Shape, seed: u32) {
  var rng = random.new(seed)
  positions = List.filled_by(1 + rng.below(8), _ => awkward_point(edit rng))
  var targets = List<Target>()
  for i, position in positions {
    share = if i == 0 { 1.0 } else { awkward_number(edit rng).abs() }
    if not positions[..i].has(position) { targets.push(Target { label: "{i}", position, share }) }
  }

  options = FitOptions { max_steps: 40, centering_rounds: rng.below(2) }
  outcome = fit(shape.boundary(), targets, options)
  layout = outcome.layout()
  expect_power_diagram(shape.boundary(), layout.cells)

  whole = shoelace_area(shape.boundary().corners)
  total = targets.sum(target => target.share)
  for i, target in targets {
    wanted = target.share / total * whole
    expect layout.target_areas[i].is_near(wanted, 1e-12 * wanted + 1e-307)
    expect (layout.target_areas[i] > 0.0) == (target.share > 0.0)
  }

  misses = List.filled_by(targets.size, i => {
    (shoelace_area(layout.cells[i].corners) - layout.target_areas[i]).abs()
      > 1e-6 * layout.target_areas[i]
  })

  expect (outcome is :fitted(_)) == not misses.has(true)
}

test "any cell can be the boundary of another division" (shape: Shape, seed: u32) {
  var rng = random.new(seed)
  sites =
    List.filled_by(1 + rng.below(25), i => Site { label: "{i}", position: awkward_point(edit rng) })
  for cell in divide(shape.boundary(), sites) {
    if not cell.is_empty() { expect Boundary(cell.corners).corners == cell.corners }
  }
}

// Returns a number up to the limit, which is often the limit itself or about the size of the unit.
fn any_number(edit rng: Rng, unit: F64, limit: F64) -> F64 {
  size = match rng.below(6) {
    0 => limit
    1 => limit.pow(rng.float())
    2 => 5e-324.pow(rng.float())
    else => min(awkward_number(edit rng).abs() * unit, limit)
  }

  if rng.chance(0.3) { -size } else { size }
}

// The panics that aren't proved away would come from a number that overflows, or from a broken
// triangulation. So the boundary, the positions, the weights and the shares all go to their limits.
test "numbers at the limits obey the rules" (shape: Shape, seed: u32) {
  var rng = random.new(seed)
  unit = [2e-100, 2.5e99, 10.0.powi(rng.between(-99, 99))][rng.below(3)]
  boundary = Boundary(shape.boundary().corners.map(corner => corner * unit))
  var sites = List<Site>(), targets = List<Target>()
  for i in 0..1 + rng.below(7) {
    position = point(any_number(edit rng, unit, 1e100), any_number(edit rng, unit, 1e100))
    weight = if rng.chance(0.5) { 0.0 } else { any_number(edit rng, unit * unit, F64.max_value()) }
    sites.push(Site { label: "{i}", position, weight })

    share = if i == 0 { 1.0 } else { any_number(edit rng, 1.0, F64.max_value()).abs() }
    if targets.all(target => target.position != position) {
      targets.push(Target { label: "{i}", position, share })
    }
  }

  options = FitOptions { max_steps: 10, centering_rounds: rng.below(3) }
  for found in [
    relax(boundary, sites, rng.below(3)),
    fit(boundary, targets, options).layout().cells,
  ] {
    expect_power_diagram(boundary, found)
    expect divide(boundary, found.map(cell => cell.site)) == found
  }
}
