import random
import ../cells { Boundary, FitOptions, SiteError, divide, fit }
import ./helpers/cell_checks { expect_fitted, expect_power_diagram }
import ./helpers/generators { scattered }
import ./helpers/inputs { Shape, point, ring, square, target }
import ./helpers/plain_geometry { shoelace_area }

test "two shares move the border to where it splits the area" {
  :fitted(layout) =
    fit(square(), [target(1.0, 2.0, 30.0), target(3.0, 2.0, 10.0)]) else panic("missed")
  expect layout.target_areas == [12.0, 4.0]
  expect layout.cells[0].corners[1].x.is_near(3.0, 1e-6)
  expect (layout.cells[0].site.weight - layout.cells[1].site.weight).is_near(4.0, 1e-5)
}

test "a lone site needs no steps" {
  outcome = fit(square(), [target(9.0, 9.0)], FitOptions { tolerance: 0.0, max_steps: 0 })
  expect outcome is :fitted(layout) and layout.steps == 0 and layout.area_errors == [0.0]
}

test "scattered sites are fitted where they are" (shape: Shape, seed: u32) {
  var rng = random.new(seed)
  targets = scattered(edit rng)
  options = FitOptions { tolerance: [0.1, 1e-6, 1e-8][rng.below(3)] }
  outcome = fit(shape.boundary(), targets, options)
  expect_fitted(shape.boundary(), targets, options, outcome)

  found = outcome.layout().cells
  expect found.map(cell => cell.site.position) == targets.map(each => each.position)
  expect divide(shape.boundary(), found.map(cell => cell.site)) == found
}

test "awkward arrangements are fitted" {
  positions = each(
    List.filled_by(16, i => point(F64(i % 4), F64(i / 4))),
    List.filled_by(16, i => point(F64(i), 1.0)),
    List.filled_by(16, i => point(F64(i * i), F64(i * i)) * 0.1),
    ring(16, point(2.0, 2.0), 1.0),
    ring(16, point(-300.0, 100.0), 1.0),
    ring(16, point(0.0, 0.0), 1e-200),
    ring(15, point(1.0, 1.0), 1e-5) + [point(3.0, 3.0)],
  )

  boundary = each(Shape.all).boundary()
  targets = List.filled_by(16, i => target(positions[i].x, positions[i].y, F64(1 + i * 7 % 16)))
  expect_fitted(boundary, targets, FitOptions {}, fit(boundary, targets))
}

test "a fit works at any scale" {
  scale = each(1e-95, 1e95)
  boundary = Boundary.rectangle(scale, scale)
  targets = [target(0.0, 0.0, 1.0), target(scale, 0.0, 2.0), target(scale, scale, 5.0)]
  expect_fitted(boundary, targets, FitOptions {}, fit(boundary, targets))
}

test "shares may be huge, tiny or very uneven" {
  (large, small) = each((1e308, 1e308), (5e-324, 5e-324), (1.0, 1e-12))
  targets = [
    target(1.0, 1.0, large),
    target(3.0, 1.0, large),
    target(2.0, 3.0, large),
    target(2.0, 2.0, small),
  ]
  :fitted(layout) = fit(square(), targets) else panic("missed")
  expect layout.cells[3].area()
    .is_near(16.0 / (3.0 * (large / small) + 1.0), 16e-6 * (small / large))
}

test "a share of zero gets an empty cell, even on top of another site" {
  targets = [target(1.0, 1.0, 0.0), target(1.0, 1.0), target(3.0, 3.0, 0.0), target(9.0, 1.0, 3.0)]
  outcome = fit(square(), targets)
  expect_fitted(square(), targets, FitOptions {}, outcome)
  expect outcome.layout().cells.map(cell => cell.is_empty()) == [true, false, true, false]
}

// A distant site is so heavy that the near one's weight is far below 0.
test "a share of zero gets an empty cell, even where the others' claims are weakest" {
  sharing = each(
    [target(0.0, 0.0)][..],
    [target(0.0, 0.0), target(1000.0, 0.0)],
    [target(0.0, 0.0), target(-1000.0, 0.0)],
  )

  targets = sharing + square().corners.map(corner => target(corner.x, corner.y, 0.0))
  expect_fitted(square(), targets, FitOptions {}, fit(square(), targets))
}

test "the steps that are reported are exactly those that were needed" (shape: Shape, seed: u32) {
  var rng = random.new(seed)
  targets = scattered(edit rng)
  outcome = fit(shape.boundary(), targets)
  steps = outcome.layout().steps
  expect fit(shape.boundary(), targets, FitOptions { max_steps: steps }) == outcome
  if steps > 0 {
    expect fit(shape.boundary(), targets, FitOptions { max_steps: steps - 1 }) is :out_of_steps(_)
  }
}

test "running out of steps isn't a success, and the errors are reported" {
  targets = [target(1.0, 1.0, 1.0), target(3.0, 1.0, 50.0), target(2.0, 3.0, 7.0)]
  max_steps = each(0, 1, 2)
  :out_of_steps(layout) = fit(square(), targets, FitOptions { max_steps }) else panic("wrong case")
  expect layout.steps == max_steps and layout.area_errors.any(error => error.abs() > 1e-3)
  for i, cell in layout.cells {
    expect layout.area_errors[i] == cell.area() - layout.target_areas[i]
  }

  expect_power_diagram(square(), layout.cells)
}

// Each strip starts with a third of the area, which is exactly a tenth too much for the last.
test "a fit that starts at the very edge of the tolerance goes on to succeed" {
  boundary = Boundary.rectangle(1920.0, 1080.0)
  targets = [target(320.0, 540.0, 12.0), target(960.0, 540.0, 11.0), target(1600.0, 540.0, 10.0)]
  expect fit(boundary, targets, FitOptions { tolerance: 0.1 }) is :fitted(layout)
    and layout.steps == 1
  expect fit(boundary, targets, FitOptions { tolerance: 0.1, max_steps: 0 }) is :out_of_steps(_)
}

test "a fit succeeds with a tolerance that one of its steps only just misses" (
  shape: Shape,
  seed: u32,
) {
  var rng = random.new(seed)
  targets = scattered(edit rng)
  early = fit(shape.boundary(), targets, FitOptions { max_steps: rng.below(8) }).layout()
  var worst = 1e-8
  for i, wanted in early.target_areas {
    if wanted > 0.0 { worst = max(worst, early.area_errors[i].abs() / wanted) }
  }

  tolerance = worst * (1.0 - F64.epsilon())
  expect fit(shape.boundary(), targets, FitOptions { tolerance }) is :fitted(_)
}

test "a fit that stalls says so, however many steps its centering took" {
  targets = ring(12, point(2.0, 2.0), 1.0).map(at => target(at.x, at.y, at.x))
  options = FitOptions { tolerance: 0.0, max_steps: 20, centering_rounds: 40 }
  expect fit(square(), targets, options) is :stalled(layout) and layout.steps > options.max_steps
}

test "a thin, slanting cell is a success only if its true area is within the tolerance" {
  boundary = Boundary([point(0.1, 0.0), point(1.3, 0.2), point(0.9, 1.1), point(-0.2, 0.7)])
  targets = [target(0.25, 0.25, 0.5), target(0.5, 0.5, 6.1e-13), target(0.75, 0.75, 0.5)]
  outcome = fit(boundary, targets)
  area = shoelace_area(outcome.layout().cells[1].corners)
  wanted = outcome.layout().target_areas[1]
  expect (outcome is :fitted(_)) == ((area - wanted).abs() <= 1e-6 * wanted)
}

test "bad targets are named" {
  good = target(0.0, 1.0)
  expect fit(square(), []) fails :no_sites
  expect fit(square(), [target(1.0, 1.0, 0.0)]) fails :no_shares
  expect fit(square(), [good, target(F64.nan(), 1.0)]) fails :bad_position(1)
  expect fit(square(), [
    good,
    target(1.0, 1.0, each(-1.0, F64.nan(), F64.infinity())),
  ]) fails :bad_share(1)
  expect fit(square(), [good, target(1.0, 1.0), target(-0.0, 1.0)]) fails :same_position(0, 2)
}

expect "{SiteError.same_position(0, 2)}"
  == "sites 0 and 2 are at the same position, so only one can have a cell"

expect FitOptions {} == FitOptions { tolerance: 1e-6, max_steps: 1000, centering_rounds: 0 }
