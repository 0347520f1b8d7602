import random
import ../cells { Boundary, Cell, FitOptions, Site, Target, divide, fit, relax }
import ./helpers/cell_checks { expect_fitted, expect_power_diagram }
import ./helpers/generators { scattered }
import ./helpers/inputs { Shape, point }

// The farthest that a site is from its cell's center.
fn worst_offset(found: [Cell]) -> F64 {
  offsets = found.filter_map(cell => cell.center().map(at => (at - cell.site.position).length()))
  offsets.max() else panic("every cell is empty")
}

test "a round moves each site to its cell's center, and leaves one with no cell alone" {
  boundary = Boundary.rectangle(4.0, 2.0)
  sites = [
    Site { label: "a", position: point(0.5, 0.25), weight: 1.0 },
    Site { label: "b", position: point(1.5, 0.25), weight: 1.0 },
    Site { label: "c", position: point(30.0, 0.0) },
  ]

  expect relax(boundary, sites, 0) == divide(boundary, sites)
  expect relax(boundary, sites, 1).map(cell => cell.site) == [
    Site { ..sites[0], position: point(0.5, 1.0) },
    Site { ..sites[1], position: point(2.5, 1.0) },
    sites[2],
  ]

  expect relax(boundary, sites, 60)[0].area().is_near(4.0, 1e-9)
  expect relax(boundary, [], 1) fails :no_sites
}

// Sites in a row settle so slowly that every one of these rounds still moves them.
test "relaxing runs for exactly the rounds asked for" {
  boundary = Boundary.rectangle(4.0, 1.0)
  start = List.filled_by(8, i => Site { label: "{i}", position: point(0.1 * F64(i), 0.0) })
  rounds = each(1, 2, 41, 300)
  var sites = copy start
  for _ in 0..rounds {
    moved = divide(boundary, sites)
      .map(cell => Site { ..cell.site, position: cell.center() else panic("no cell is empty") })
    expect moved != sites
    sites = moved
  }

  expect relax(boundary, start, rounds) == divide(boundary, sites)
}

// The sites are opposite each other, so they need no weights, and move just as `relax` moves them.
test "a fit centers for exactly the rounds asked for" {
  boundary = Boundary.rectangle(4.0, 4.0)
  sites = [
    Site { label: "a", position: point(0.5, 1.0) },
    Site { label: "b", position: point(3.5, 3.0) },
  ]
  targets = sites.map(site => Target { label: site.label, position: site.position, share: 1.0 })
  rounds = each(1, 2, 3, 20)
  found =
    fit(boundary, targets, FitOptions { max_steps: 0, centering_rounds: rounds }).layout().cells
  for i, cell in relax(boundary, sites, rounds) {
    expect (found[i].site.position - cell.site.position).length() < 1e-9
  }
}

// The shares are so uneven that no position of the sites is tuned in this few steps.
test "each position of the sites gets max_steps, and all of those are counted" {
  targets = List.filled_by(6, i => {
    Target { label: "{i}", position: point(F64(i % 3), F64(i / 3)), share: 1000.0.powi(i) }
  })

  options = FitOptions { max_steps: each(0, 1, 2), centering_rounds: each(0, 1, 3) }
  outcome = fit(Boundary.rectangle(4.0, 4.0), targets, options)
  expect outcome is :out_of_steps(_)
  expect outcome.layout().steps == (options.centering_rounds + 1) * options.max_steps
}

test "centering leaves a site with no share where it is" {
  targets = [
    Target { label: "a", position: point(1.0, 1.0), share: 0.0 },
    Target { label: "b", position: point(1.0, 1.0), share: 1.0 },
  ]

  outcome = fit(Boundary.rectangle(4.0, 4.0), targets, FitOptions { centering_rounds: 2 })
  expect outcome.layout().cells.map(cell => cell.site.position)
    == [point(1.0, 1.0), point(2.0, 2.0)]
}

test "relaxed sites obey the rules" (shape: Shape, seed: u32) {
  var rng = random.new(seed)
  sites = scattered(edit rng)
    .map(each => Site { label: each.label, position: each.position, weight: each.share / 1e3 })
  expect_power_diagram(shape.boundary(), relax(shape.boundary(), sites, rng.below(5)))
}

test "centered sites are still fitted" (shape: Shape, seed: u32) {
  var rng = random.new(seed)
  targets = scattered(edit rng)
  options = FitOptions { centering_rounds: 1 + rng.below(4) }
  outcome = fit(shape.boundary(), targets, options)
  expect_fitted(shape.boundary(), targets, options, outcome)

  found = outcome.layout().cells
  expect divide(shape.boundary(), found.map(cell => cell.site)) == found
}

test "centering turns strips into cells around their sites" {
  boundary = Boundary.rectangle(4.0, 4.0)
  targets = List.filled_by(12, i => {
    Target { label: "{i}", position: point(F64(i), 0.01 * F64(i * i % 5)), share: F64(1 + i) }
  })

  expect worst_offset(fit(boundary, targets).layout().cells) > 1.0
  options = FitOptions { centering_rounds: 60 }
  outcome = fit(boundary, targets, options)
  expect_fitted(boundary, targets, options, outcome)
  expect worst_offset(outcome.layout().cells) < 0.02
}

test "centering separates sites that almost coincide" {
  boundary = Boundary.rectangle(4.0, 4.0)
  targets = [
    Target { label: "a", position: point(1.0, 1.0), share: 1.0 },
    Target { label: "b", position: point(1.0 + F64.epsilon(), 1.0), share: 2.0 },
    Target { label: "c", position: point(3.0, 2.0), share: 3.0 },
    Target { label: "d", position: point(1.0, 3.0), share: 9.0 },
  ]

  options = FitOptions { centering_rounds: 1 }
  outcome = fit(boundary, targets, options)
  expect_fitted(boundary, targets, options, outcome)

  found = outcome.layout().cells
  expect (found[0].site.position - found[1].site.position).length() > 0.1
}
