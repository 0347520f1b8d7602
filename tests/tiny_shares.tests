// Tiny shares, in fits and in trees. Those that can be drawn are met, and the rest mustn't put the
// other cells off.

import random { Rng }
import ../cells { Boundary, FitOptions, Layout, Node, Target, TreeOptions, fit, fit_tree }
import ./helpers/cell_checks {
  expect_each_near, expect_fitted, expect_power_diagram, expect_proportions,
}
import ./helpers/generators { random_tree }
import ./helpers/inputs { Shape, crowd, field, food, home, leaf, point, square, target }
import ./helpers/tree_checks { checked_tree }

fn screen() -> Boundary { Boundary.rectangle(1200.0, 800.0) }

fn leaves(shares: [F64]) -> List<Node> { shares.map(share => leaf(share)) }

test "a tiny share is met in a corner of the boundary" {
  targets = [
    target(1.0, 1.0, each(1e-11, 1e-12)),
    target(3.0, 1.5, 2.0),
    target(2.5, 3.0, 3.0),
    target(2.0, 2.0, 4.0),
  ]

  expect_fitted(square(), targets, FitOptions {}, fit(square(), targets))
}

test "a tiny share is met, whichever site has it" (shape: Shape, seed: u32) {
  var rng = random.new(seed)
  count = 3 + rng.below(5)
  others =
    List.filled_by(count, _ => target(4.0 * rng.float(), 4.0 * rng.float(), 1.0 + rng.float()))
  for at in 0..count {
    var targets = copy others
    targets[at].share = 1e-12.pow(0.75 + rng.float() / 4.0)
    expect_fitted(shape.boundary(), targets, FitOptions {}, fit(shape.boundary(), targets))
  }
}

test "a tiny leaf is drawn if it's above the limit" {
  (share, tolerance) = each((1e-13, 1e-6), (2e-15, 0.1))
  nodes = [home(), food(share)]
  expect checked_tree(field(), nodes, TreeOptions { tolerance }) is :fitted(_)
}

test "a share that's too small to draw isn't a success, but the others are still met" {
  targets = [target(1.0, 1.0), target(2.0, 1.0, 1e-40), target(3.0, 1.0, 3.0)]
  :stalled(layout) = fit(square(), targets) else panic("wrong case")
  expect layout.area_errors.all(error => error.abs() < 1e-9)
  expect_power_diagram(square(), layout.cells)
}

// The second share is left out for its size. It's 1e-400 of the total, which rounds to 0, and an
// empty cell would meet a target of 0. The others need no tuning.
test "an empty cell isn't a success for a share that rounds to none of the total" {
  boundary = Boundary([point(-1.0, -1.0), point(1.0, -1.0), point(1.0, 1.0), point(-1.0, 1.0)])
  targets = [
    target(-1e-200, -0.5, 1e200),
    target(0.0, -0.5, 1e-200),
    target(1e-200, -0.5, 1e200),
    target(0.0, 0.5, 1e200),
    target(1e-250, 0.5, 1e200),
  ]

  outcome = fit(boundary, targets, FitOptions { tolerance: each(1e-6, 0.9) })
  expect outcome is :stalled(_)
  expect outcome.layout().cells.map(cell => cell.area()) == [1.0, 0.0, 1.0, 1.0, 1.0]
}

test "a group that's too small to draw isn't a success, or a refusal" {
  nodes: List<Node> = [:group("small", [:leaf("a", 1e-40), :leaf("b", 1e-40)]), :leaf("c", 1.0)]
  :stalled(layout) = checked_tree(field(), nodes) else panic("wrong case")
  expect_each_near(layout.regions[3..].map(region => region.area()), [6000.0])
  for region in layout.regions[..3] { expect region.target_area > 0.0 and region.area() < 1e-12 }
  expect checked_tree(field(), nodes, TreeOptions { tolerance: 1.0 }) is :fitted(_)
}

fn stalled_leaf_areas(nodes: [Node]) -> List<F64> {
  outcome = checked_tree(screen(), nodes)
  expect outcome is :stalled(_)
  outcome.layout().regions.filter(region => region.is_leaf).map(leaf => leaf.area())
}

test "what's left of a subtraction doesn't take area from its siblings" {
  nodes = leaves([1e-25, 1e-24, 500.0, 5.551115123125783e-17, 100.0])
  expect_each_near(stalled_leaf_areas(nodes), [0.0, 0.0, 800_000.0, 0.0, 160_000.0])
}

test "tiny leaves don't put a small sibling off, at the top or in a group" {
  flat = leaves([
    100.0, 2.5504751024150186e-16, 7.987604342745909e-19, 100.0, 3.9011543926069824e-22, 1.0, 20.0,
  ])

  areas = stalled_leaf_areas(each(flat, [Node.group("all", flat)]))
  expect_each_near(areas, [434_389.14, 0.0, 0.0, 434_389.14, 0.0, 4343.8914, 86_877.828])
}

test "tiny shares don't put a centered fit off" {
  targets = [
    target(170.0, 600.0, 2.5157739537966868e-24),
    target(471.0, 680.0, 500.0),
    target(1112.0, 50.0, 1.0),
    target(923.0, 0.0, 500.0),
    target(164.0, 40.0, 4.493716596104062e-26),
    target(225.0, 640.0, 4.274672325352362e-21),
  ]

  :stalled(layout) =
    fit(screen(), targets, FitOptions { centering_rounds: 20 }) else panic("wrong case")
  expect_power_diagram(screen(), layout.cells)
  areas = layout.cells.map(cell => cell.area())
  expect_each_near(areas, [0.0, 479_520.48, 959.04096, 479_520.48, 0.0, 0.0])
}

test "the limit is 1e-16 of all the shares" {
  share = each(0.99e-16, 1.01e-16)
  targets = [target(600.0, 400.0, 1.0), target(1.0, 1.0, share)]

  expect (fit(screen(), targets) is :fitted(_)) == (share > 1e-16)

  // It's a larger part of its group.
  nodes = [Node.leaf("large", 1.0), Node.group("small", leaves([1e-12, share]))]
  expect fit_tree(screen(), nodes).layout().regions[3].is_empty() == (share < 1e-16)
}

// The crowd's shares add up to 10.
test "a fit that stalls only leaves out a share that's under 1e-9 of the total" {
  (share, is_empty) = each((2e-8, false), (5e-9, true))
  :stalled(layout) = fit(field(), crowd() + [target(99.0, 1.0, share)]) else panic("wrong case")
  expect layout.cells[4].is_empty() == is_empty
}

// Floats are coarser far from the origin, so smaller cells go wrong there sooner.
fn moved(shape: Shape, offset: F64) -> Boundary {
  Boundary(shape.boundary().corners.map(corner => corner + point(offset, offset)))
}

// About half have shares from 1 to 100. The rest are tiny, and are between the given two.
fn mixed_targets(edit rng: Rng, offset: F64, most: F64, least: F64) -> List<Target> {
  is_row = rng.chance(0.5)
  List.filled_by(3 + rng.below(10), i => {
    at = point(4.0 * rng.float(), if is_row { 1.0 } else { 4.0 * rng.float() })
    is_tiny = i > 0 and rng.chance(0.5)
    share = if is_tiny { most * (least / most).pow(rng.float()) } else { 100.0.pow(rng.float()) }
    Target { label: "{i}", position: at + point(offset, offset), share }
  })
}

test "shares that are too small to draw leave the boundary to the others" (
  shape: Shape,
  seed: u32,
) {
  var rng = random.new(seed)
  offset = [0.0, 1e4][rng.below(2)]
  boundary = moved(shape, offset)
  targets = mixed_targets(edit rng, offset, 0.9e-16, [1e-30, 1e-300][rng.below(2)])
  options = FitOptions { tolerance: [0.01, 1e-6][rng.below(2)], centering_rounds: rng.below(4) }
  outcome = fit(boundary, targets, options)
  found = outcome.layout().cells
  expect_power_diagram(boundary, found)

  shares = targets.map(target => if target.share < 1.0 { 0.0 } else { target.share })
  expect_proportions(boundary, found.map(cell => cell.area()), shares, options.tolerance)
  expect if shares.has(0.0) { outcome is :stalled(_) } else { outcome is :fitted(_) }
}

// The shares of 1 or more may also get the area of the tiny ones, if those are left out.
fn expect_large_shares_met(boundary: Boundary, targets: [Target], layout: Layout) {
  shares = targets.map(each => each.share)
  tolerance = 1e-6 + shares.sum(share => if share < 1.0 { share } else { 0.0 })
  for i, share in shares {
    whole = if share < 1.0 { boundary.area } else { layout.target_areas[i] }
    expect layout.area_errors[i].abs() <= tolerance * whole
  }
}

// These are above the limit, but floats can't always draw them.
test "shares that are barely drawable don't stall the others" (shape: Shape, seed: u32) {
  var rng = random.new(seed)
  offset = [0.0, 1e4][rng.below(2)]
  boundary = moved(shape, offset)
  targets = mixed_targets(edit rng, offset, 1e-10, 1e-15)
  outcome = fit(boundary, targets, FitOptions { centering_rounds: rng.below(4) })

  // That verdict promises nothing, except that more steps may help.
  if outcome is :out_of_steps(_) { return }
  expect_large_shares_met(boundary, targets, outcome.layout())
}

test "tiny shares that stall a fit are left out, though they're above the limit" {
  targets = [
    target(10000.68960544408, 10001.0, 1.076168480545933),
    target(10000.285183974902, 10001.0, 1.7538144964268116e-14),
    target(10002.714946737839, 10001.0, 4.090854215361202e-12),
    target(10001.746617304107, 10001.0, 3.9938278922087515e-13),
    target(10001.520705123141, 10001.0, 3.362777425632346e-15),
    target(10003.337291684384, 10001.0, 15.011115949873195),
  ]

  boundary = moved(:disk, 1e4)
  :stalled(layout) =
    fit(boundary, targets, FitOptions { centering_rounds: 2 }) else panic("wrong case")
  expect_large_shares_met(boundary, targets, layout)
}

// Gives each leaf that has no share one that's too small to draw.
fn with_dust(edit rng: Rng, nodes: [Node]) -> List<Node> {
  nodes.map(node => match node {
    :leaf(label, share) => Node.leaf(label, max(share, 0.9e-16 * 1e-12.pow(rng.float())))
    :group(label, children) => Node.group(label, with_dust(edit rng, children))
  })
}

test "leaves that are too small to draw change no cell, at any depth" (shape: Shape, seed: u32) {
  var rng = random.new(seed)
  boundary = moved(shape, [0.0, 1e4][rng.below(2)])
  nodes = random_tree(edit rng, [100.0, 1e14][rng.below(2)]) + leaves([0.0, 0.0, 0.0])
  dusty = with_dust(edit rng, nodes)
  options = TreeOptions { centering_rounds: [0, 2, 20][rng.below(3)] }
  outcome = checked_tree(boundary, dusty, options)
  expect outcome is not :fitted(_)
  expect outcome.layout().regions.map(region => region.corners)
    == fit_tree(boundary, nodes, options).layout().regions.map(region => region.corners)
}
