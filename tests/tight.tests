// A tolerance that's tighter than the default mustn't give a worse layout than the default does.

import random { Rng }
import ../cells { FitOptions, Node, Target, Tolerance, TreeOptions, fit, fit_tree }
import ./helpers/cell_checks { expect_each_near, expect_fitted }
import ./helpers/generators { random_tree, scattered }
import ./helpers/inputs { Shape, field, target }
import ./helpers/tree_checks { expect_treemap }

fn three_targets() -> List<Target> {
  [target(20.0, 40.0, 1.0), target(90.0, 50.0, 2.0), target(10.0, 40.0, 3.0)]
}

test "a tolerance of 0 leaves a tiny cell as close as the default does" {
  targets = three_targets() + [target(80.0, 40.0, 1e-13)]
  expect_fitted(field(), targets, FitOptions {}, fit(field(), targets))
  :stalled(layout) = fit(field(), targets, FitOptions { tolerance: 0.0 }) else panic("wrong case")
  expect_each_near(layout.cells.map(cell => cell.area()), [1000.0, 2000.0, 3000.0, 1e-10])
}

test "a tolerance of 0 leaves a tiny leaf as close as the default does" {
  nodes: List<Node> = [
    :group("first", [:leaf("a", 8.0), :leaf("b", 2.0)]),
    :group("second", [:leaf("c", 9.0), :leaf("d", 8.0), :leaf("e", 1e-13)]),
  ]

  expect fit_tree(field(), nodes) is :fitted(_)
  options = TreeOptions { tolerance: 0.0 }
  outcome = fit_tree(field(), nodes, options)
  expect_treemap(field(), nodes, options, outcome)
  :stalled(layout) = outcome else panic("wrong case")
  expect_each_near(
    layout.regions.map(region => region.area()),
    layout.regions.map(region => region.target_area),
  )
}

test "a tight tolerance is still met by the others, when a share or a site is left out" {
  odd = each(target(50.0, 20.0, 1e-20), target(1e30, 0.0, 1.0))
  found = fit(field(), three_targets() + [odd], FitOptions { tolerance: 1e-13 }).layout().cells
  expect_each_near(found.map(cell => cell.area()), [1000.0, 2000.0, 3000.0, 0.0], 1e-13)
}

fn tight_tolerance(edit rng: Rng) -> Tolerance { [0.0, 0.0, 1e-13, 1e-9, 9e-7][rng.below(5)] }

test "no tighter tolerance loses a fit what the default gives it" (shape: Shape, seed: u32) {
  check_tight_fit(shape, seed)
}

test "a fit falls back on the default's cells if going on puts a tiny one off" {
  check_tight_fit(:strip, 316)
}

fn check_tight_fit(shape: Shape, seed: u32) {
  var rng = random.new(seed)
  var targets = scattered(edit rng)
  for edit each in targets[1..] {
    if rng.chance(0.2) { each.share = 1e-12.pow(0.5 + rng.float() / 2.0) }
  }

  usual = FitOptions { centering_rounds: rng.below(3) }
  if fit(shape.boundary(), targets, usual) is not :fitted(_) { return }

  tolerance = tight_tolerance(edit rng)
  outcome = fit(shape.boundary(), targets, FitOptions { ..usual, tolerance })
  layout = outcome.layout()
  areas = layout.cells.map(cell => cell.area())
  if outcome is :fitted(_) { expect_each_near(areas, layout.target_areas, tolerance) }
  if outcome is :stalled(_) { expect_each_near(areas, layout.target_areas) }
}

test "no tighter tolerance loses a tree what the default gives it" (shape: Shape, seed: u32) {
  check_tight_tree(shape, seed)
}

test "a tree is laid out again if its groups' tighter cells put a tiny leaf off" {
  check_tight_tree(:strip, 699)
}

fn check_tight_tree(shape: Shape, seed: u32) {
  var rng = random.new(seed)
  nodes = random_tree(edit rng, 1e15)
  usual = TreeOptions { centering_rounds: [0, 2, 20][rng.below(3)] }
  if fit_tree(shape.boundary(), nodes, usual) is not :fitted(_) { return }

  options = TreeOptions { ..usual, tolerance: tight_tolerance(edit rng) }
  outcome = fit_tree(shape.boundary(), nodes, options)
  expect_treemap(shape.boundary(), nodes, options, outcome)
  :stalled(layout) = outcome else return
  expect_each_near(
    layout.regions.map(region => region.area()),
    layout.regions.map(region => region.target_area),
  )
}
