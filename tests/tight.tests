// A tolerance that's tighter than the default mustn't give a worse layout than the default does.

import random { Rng }
import ../cells { FitOptions, Node, Region, Target, Tolerance, TreeOptions, fit, fit_tree }
import ./helpers/cell_checks { expect_each_near, expect_fitted }
import ./helpers/generators { random_tree, scattered }
import ./helpers/inputs { Shape, field, group, leaf, point, ring, square, target }
import ./helpers/tree_checks { checked_tree }

test "a tolerance that floats can't meet stalls soon, and close by" {
  targets = ring(12, point(2.0, 2.0), 1.0).map(at => target(at.x, at.y, at.x))
  :stalled(layout) = fit(square(), targets, FitOptions { tolerance: 0.0 }) else panic("wrong case")
  expect layout.steps < 50 and layout.area_errors.all(error => error.abs() < 1e-12)
}

fn three_targets() -> List<Target> {
  [target(20.0, 40.0, 1.0), target(90.0, 50.0, 2.0), target(10.0, 40.0, 3.0)]
}

test "a tolerance of 0 leaves a tiny cell as close as the default does" {
  targets = three_targets() + [target(80.0, 40.0, 1e-13)]
  expect_fitted(field(), targets, FitOptions {}, fit(field(), targets))
  :stalled(layout) = fit(field(), targets, FitOptions { tolerance: 0.0 }) else panic("wrong case")
  expect_each_near(layout.cells.map(cell => cell.area()), [1000.0, 2000.0, 3000.0, 1e-10])
}

test "a tighter tolerance goes on from the default, and all of the steps count" {
  targets = three_targets() + [target(80.0, 40.0, 4.0)]
  expect fit(field(), targets) is :fitted(usual) and usual.steps == 4
  expect fit(field(), targets, FitOptions { tolerance: 1e-12 }) is :fitted(tight)
    and tight.steps == 5

  options = FitOptions { tolerance: 1e-12, max_steps: 4 }
  :out_of_steps(layout) = fit(field(), targets, options) else panic("wrong case")
  expect_each_near(layout.cells.map(cell => cell.area()), [600.0, 1200.0, 1800.0, 2400.0])
}

fn expect_default_met(regions: [Region]) {
  expect_each_near(regions.map(region => region.area()), regions.map(region => region.target_area))
}

test "a tolerance of 0 leaves a tiny leaf as close as the default does" {
  nodes: List<Node> = [
    :group("first", [:leaf("a", 8.0), :leaf("b", 2.0)]),
    :group("second", [:leaf("c", 9.0), :leaf("d", 8.0), :leaf("e", 1e-13)]),
  ]

  expect fit_tree(field(), nodes) is :fitted(_)
  options = TreeOptions { tolerance: 0.0 }
  :stalled(layout) = checked_tree(field(), nodes, options) else panic("wrong case")
  expect_default_met(layout.regions)
}

test "a tight tolerance is still met by the others, when a share or a site is left out" {
  odd = each(target(50.0, 20.0, 1e-20), target(1e30, 0.0, 1.0))
  found = fit(field(), three_targets() + [odd], FitOptions { tolerance: 1e-13 }).layout().cells
  expect_each_near(found.map(cell => cell.area()), [1000.0, 2000.0, 3000.0, 0.0], 1e-13)
}

fn tight_tolerance(edit rng: Rng) -> Tolerance { [0.0, 0.0, 1e-13, 1e-9, 9e-7][rng.below(5)] }

test "no tighter tolerance loses a fit what the default gives it" (shape: Shape, seed: u32) {
  var rng = random.new(seed)
  var targets = scattered(edit rng)
  for edit each in targets[1..] {
    if rng.chance(0.2) { each.share = 1e-12.pow(0.5 + rng.float() / 2.0) }
  }

  usual = FitOptions { centering_rounds: rng.below(3) }
  if fit(shape.boundary(), targets, usual) is not :fitted(_) { return }

  tolerance = tight_tolerance(edit rng)
  outcome = fit(shape.boundary(), targets, FitOptions { ..usual, tolerance })
  layout = outcome.layout()
  areas = layout.cells.map(cell => cell.area())
  if outcome is :fitted(_) { expect_each_near(areas, layout.target_areas, tolerance) }
  if outcome is :stalled(_) { expect_each_near(areas, layout.target_areas) }
}

test "a fit falls back on the default's cells if going on puts a tiny one off" {
  targets = [
    target(4.370753589755816, 3.361424558599124, 4.5114519567971065),
    target(2.279016007493204, -0.31408878748725, 31.042900312184344),
    target(-0.8425991904821646, 4.200729367247557, 32.80002331266843),
    target(4.261287683622962, 3.97394134840064, 5.845093825775499),
    target(1.506024578825195, 4.421354333404926, 1.8530560106115808e-11),
    target(3.874426416155412, 3.351333340413462, 470.6120259588328),
    target(4.208397217829908, 4.4085966661315386, 0.0),
    target(3.1187059953210694, -0.5200615723344146, 2.200165966820995),
    target(3.1232793363864735, 2.4834833202061315, 502.7363964191474),
    target(2.395614113308638, 1.8673494978278957, 9.157595517015109e-12),
    target(4.728098904701803, -0.32188905813551627, 1.558399689216446),
    target(0.16484947815756734, 3.300698977340602, 2.019746910914452),
    target(1.0247647337583947, 4.409805208237667, 10.897513680212432),
    target(0.19069737188898994, -0.6642054752998185, 4.017474811698654),
    target(-0.5370202223128433, 4.695957953703568, 8.418501205257343),
    target(-0.37503847698617143, 2.5656818299979456, 244.0360061769564),
    target(1.290625819833147, 2.017484551642382, 5.8924459415424445e-9),
    target(3.1110523713151403, 0.0893888926123263, 86.89538403463555),
    target(1.1965128851118694, 4.792135727011981, 12.304093914920339),
  ]

  strip = Shape.strip.boundary()
  expect fit(strip, targets) is :fitted(_)
  :stalled(layout) = fit(strip, targets, FitOptions { tolerance: 0.0 }) else panic("wrong case")
  expect_each_near(layout.cells.map(cell => cell.area()), layout.target_areas)
}

test "no tighter tolerance loses a tree what the default gives it" (shape: Shape, seed: u32) {
  var rng = random.new(seed)
  nodes = random_tree(edit rng, 1e15)
  usual = TreeOptions { centering_rounds: [0, 2, 20][rng.below(3)] }
  if fit_tree(shape.boundary(), nodes, usual) is not :fitted(_) { return }

  options = TreeOptions { ..usual, tolerance: tight_tolerance(edit rng) }
  :stalled(layout) = checked_tree(shape.boundary(), nodes, options) else return
  expect_default_met(layout.regions)
}

// In the strip, with no centering, its first layout at a tolerance of 0 misses the default.
fn fragile_tree() -> List<Node> {
  [
    group([
      group([
        group([leaf(74409707827.20491), leaf(32175660469.112244), leaf(238753887638846.28)]),
        leaf(23.38712307657866),
      ]),
      leaf(13590.160808389248),
      group([]),
    ]),
    leaf(548683739526.1224),
    leaf(1.0),
  ]
}

test "a tree is laid out again if its groups' tighter cells put a tiny leaf off" {
  (strip, nodes) = (Shape.strip.boundary(), fragile_tree())
  expect fit_tree(strip, nodes, TreeOptions { centering_rounds: 0 }) is :fitted(_)
  options = TreeOptions { tolerance: 0.0, centering_rounds: 0 }
  :stalled(layout) = checked_tree(strip, nodes, options) else panic("wrong case")
  expect_default_met(layout.regions)
}

test "a tree that's laid out again has the default's regions, and the steps of both layouts" {
  (strip, options) = (Shape.strip.boundary(), TreeOptions { centering_rounds: 0 })
  :fitted(usual) = fit_tree(strip, fragile_tree(), options) else panic("missed")
  tight = fit_tree(strip, fragile_tree(), TreeOptions { ..options, tolerance: 0.0 }).layout()
  expect tight.regions == usual.regions
  expect usual.steps == 55 and tight.steps == 112
}
