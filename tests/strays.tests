// A site that's too far away to get a cell mustn't leave the others untuned.

import math { tau }
import random
import ../cells { Boundary, FitOptions, Target, fit }
import ./helpers/cell_checks {
  expect_each_near, expect_fitted, expect_power_diagram, expect_proportions,
}
import ./helpers/inputs { Shape, crowd, field, point, square, target }

fn crops() -> List<Target> {
  [target(10.0, 10.0, 1.0), target(50.0, 30.0, 2.0), target(80.0, 50.0, 3.0)]
}

test "a missing position is left empty, and the others share the boundary" {
  options = FitOptions { centering_rounds: each(0, 20) }
  targets = crops() + [target(-3.4e38, -3.4e38, 4.0)]
  :stalled(layout) = fit(field(), targets, options) else panic("wrong case")
  expect_power_diagram(field(), layout.cells)
  expect_each_near(layout.cells.map(cell => cell.area()), [1000.0, 2000.0, 3000.0, 0.0])
  expect_each_near(layout.target_areas, [600.0, 1200.0, 1800.0, 2400.0], 1e-15)
  for i, cell in layout.cells {
    expect layout.area_errors[i] == cell.area() - layout.target_areas[i]
  }
}

test "a site that's a billion away is still fitted" {
  targets = [target(10.0, 10.0), target(50.0, 30.0), target(1e9, 1e9)]
  options = FitOptions { centering_rounds: each(0, 20) }
  expect_fitted(field(), targets, options, fit(field(), targets, options))
}

// A million times the square root of the field's area is 7.75e7.
test "a fit that stalls only leaves out a site that's past the limit" {
  :stalled(near) = fit(field(), crowd() + [target(7e7, 30.0, 5.0)]) else panic("wrong case")
  expect near.cells[4].area().is_near(2000.0, 0.01)

  :stalled(far) = fit(field(), crowd() + [target(8e7, 30.0, 5.0)]) else panic("wrong case")
  expect far.cells[4].is_empty()
}

test "a distant site that stalls a fit is left empty where it is, but centering brings it in" {
  targets = crops() + [target(1e13, 1e13, 4.0)]
  :stalled(plain) = fit(field(), targets) else panic("wrong case")
  expect_each_near(plain.cells.map(cell => cell.area()), [1000.0, 2000.0, 3000.0, 0.0])
  expect plain.cells[3].site.position == point(1e13, 1e13)

  :fitted(centered) =
    fit(field(), targets, FitOptions { centering_rounds: 20 }) else panic("missed")
  expect_each_near(centered.cells.map(cell => cell.area()), [600.0, 1200.0, 1800.0, 2400.0])
}

// Each distant site may be fitted or left empty, and the verdict has to say which.
fn expect_fit_in_proportion(boundary: Boundary, targets: [Target], options: FitOptions) {
  outcome = fit(boundary, targets, options)
  found = outcome.layout().cells
  expect_power_diagram(boundary, found)

  shares = List.filled_by(targets.size, i => {
    is_left_out = found[i].is_empty() and targets[i].position.length() > 1e6
    if is_left_out { 0.0 } else { targets[i].share }
  })

  expect_proportions(boundary, found.map(cell => cell.area()), shares, options.tolerance)
  expect_proportions(
    boundary,
    outcome.layout().target_areas,
    targets.map(each => each.share),
    1e-12,
  )
  if shares.has(0.0) { expect outcome is :stalled(_) } else { expect outcome is :fitted(_) }
}

test "sites at any distance leave those with cells in proportion" (shape: Shape, seed: u32) {
  var rng = random.new(seed)
  near = List.filled_by(1 + rng.below(10), _ => point(rng.float(), rng.float()) * 4.0)
  farthest = [1e12, 1e20, 1e99][rng.below(3)]
  far = List.filled_by(1 + rng.below(3), _ => {
    angle = tau * if rng.chance(0.3) { F64(rng.below(8)) / 8.0 } else { rng.float() }
    point(angle.cos(), angle.sin()) * 1e3 * (farthest / 1e3).pow(rng.float())
  })

  targets = (near + far).map(at => target(at.x, at.y, 10.0.pow(rng.float())))
  options = FitOptions { tolerance: [0.01, 1e-6][rng.below(2)], centering_rounds: rng.below(3) }
  expect_fit_in_proportion(shape.boundary(), targets, options)
}

test "a distant site doesn't use up the steps that the others need" {
  targets = [
    target(0.8889320807843561, 2.3892706806959993, 3.042442478544234),
    target(0.4741310678768933, 0.8140662489036701, 1.3497789918254446),
    target(2.4473249259294487, 0.5099788221309143, 2.751201870781625),
    target(0.9851942006945507, 3.2311118449470415, 1.733284817558252),
    target(1.984404716123283, 3.168145511892824, 5.096370669099039),
    target(2.828786182108337, 0.5170350575155016, 8.214594036956871),
    target(2.3989421653238603, 3.122320369275938, 1.8943516584878346),
    target(1.8985703762690966, 0.8886358999918236, 3.105885837906801),
    target(3.646988876749016, 3.620967531481407, 9.301690556658892),
    target(-8050036923552.737, 1161174839882.6135, 7.574407758477602),
    target(7626831.835213714, -10545612.053798527, 1.2603991562915793),
    target(-1447676931101.757, 1251277206150.236, 1.6149989398518212),
  ]

  expect_fit_in_proportion(Shape.triangle.boundary(), targets, FitOptions {})
}

// Rounding gives each of them all of the boundary in turn.
test "two distant sites aren't centered onto one point" {
  targets = [
    target(2.5001616513903855, 2.675604886856605, 1.3328817713395118),
    target(-5.769447717653169e60, -5.769447717653167e60, 1.530639993709604),
    target(2.9273294422132376e52, 2.927329442213237e52, 9.311592017865463),
    target(6.299448392344869e30, -8.866374585798268e30, 1.333465583098078),
  ]

  expect_fit_in_proportion(square(), targets, FitOptions { centering_rounds: 2 })
}

// This is today's behavior, which NOTES.md asks about.
test "a distant site is centered beside one at 0, but right onto one at -0" {
  boundary = Boundary(square().corners.map(corner => corner / 2.0 - point(1.0, 1.0)))
  (stray, options) = (target(3e16, 1e16, 3.0), FitOptions { centering_rounds: 1 })
  expect fit(boundary, [target(0.0, 0.0), stray], options) is :fitted(_)
  expect fit(boundary, [target(-0.0, 0.0), stray], options) is :stalled(layout)
    and layout.cells[1].is_empty()
}

test "the others are centered as if a missing position weren't there" {
  options = FitOptions { centering_rounds: 20 }
  found = fit(field(), crops() + [target(-3.4e38, 20.0, 4.0)], options).layout().cells
  expect found[..3].map(cell => cell.site)
    == fit(field(), crops(), options).layout().cells.map(cell => cell.site)
}

test "a stray's share doesn't make the others too small to draw" {
  found = fit(field(), crops() + [target(-3.4e38, -3.4e38, each(1e17, 1e300))]).layout().cells
  expect_each_near(found.map(cell => cell.area()), [1000.0, 2000.0, 3000.0, 0.0])
}

test "a stray doesn't cost a distant site or a tiny share its cell" {
  stray = each(1e15, 1e19, -3.4e38)
  targets = crops() + [each(target(1e9, 1e9, 4.0), target(99.0, 1.0, 1e-13))]
  found = fit(field(), targets + [target(stray, stray, 5.0)]).layout().cells
  expect_proportions(
    field(),
    found.map(cell => cell.area()),
    targets.map(each => each.share) + [0.0],
  )
}

// Its weight can only put its border through the origin, or far outside the boundary.
test "a stray whose cell can't be tuned is left empty, unless centering brings it in" {
  boundary = Boundary(field().corners.map(corner => corner - point(50.0, 5.0)))
  targets = [target(10.0, 10.0, 1.0), target(20.0, 30.0, 2.0), target((-1.0).ldexp(127), 0.0, 9.0)]
  found = fit(boundary, targets).layout().cells
  expect_each_near(found.map(cell => cell.area()), [2000.0, 4000.0, 0.0])
  expect fit(boundary, targets, FitOptions { centering_rounds: 3 }) is :fitted(_)
}

test "sites that are all far away keep their cells" {
  targets =
    crops().map(crop => Target { ..crop, position: crop.position * 1e13 - point(5e14, 4e14) })
  :stalled(layout) = fit(field(), targets) else panic("wrong case")
  expect_each_near(layout.cells.map(cell => cell.area()), [1000.0, 2000.0, 3000.0], 0.01)
}
