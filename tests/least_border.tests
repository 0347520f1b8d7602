// The least border, which leaves out neighbors that barely touch.

import random { Rng }
import sim
import tasks
import ../cells {
  Boundary, Cell, Fit, FitOptions, Layout, LeastBorder, Node, Region, Site, Target, TreeFit,
  TreeLayout, TreeOptions, divide, fit, fit_tree, relax,
}
import ./helpers/cell_checks { expect_each_near }
import ./helpers/generators { random_tree, scattered }
import ./helpers/inputs { Shape, even_tree, group, leaf, point, site, square, staircase }
import ./helpers/neighbor_checks { expect_long_borders }
import ./helpers/plain_geometry { perimeter }

fn lists(found: [Cell]) -> List<List<Size>> { found.map(cell => cell.neighbors) }

// Checks that the least border changed nothing but the neighbors, and left out the right ones.
fn expect_thinned(boundary: Boundary, all: [Cell], kept: [Cell], least_border: F64) {
  expect kept.map(cell => Cell { ..cell, neighbors: [] })
    == all.map(cell => Cell { ..cell, neighbors: [] })
  expect_long_borders(
    boundary,
    all.map(cell => cell.corners),
    lists(all),
    lists(kept),
    least_border,
  )
}

fn expect_thinned_fit(boundary: Boundary, all: Fit, kept: Fit, least_border: F64) {
  expect_thinned(boundary, all.layout().cells, kept.layout().cells, least_border)
  layout = Layout { ..all.layout(), cells: kept.layout().cells }
  expect kept == match all {
    :fitted(_) => Fit.fitted(layout)
    :out_of_steps(_) => Fit.out_of_steps(layout)
    :stalled(_) => Fit.stalled(layout)
  }
}

// In a square of 10 units, the first and last of these share a border of about 0.0014 units.
fn quarters(unit: F64) -> List<Site> {
  (near, far) = (2.5 * unit, 7.5 * unit)
  [site(near, near, 0.01 * unit * unit), site(far, near), site(near, far), site(far, far)]
}

const with_diagonal: List<List<Size>> = [[1, 2, 3], [0, 3], [0, 3], [0, 1, 2]]
const without_diagonal: List<List<Size>> = [[1, 2], [0, 3], [0, 3], [1, 2]]

test "cells that graze a corner are left out, at any scale" {
  unit = each(1.0, 1000.0)
  (square, sites) = (Boundary.rectangle(10.0 * unit, 10.0 * unit), quarters(unit))
  (least_border, expected) =
    each((0.0, with_diagonal), (0.00005, with_diagonal), (0.01, without_diagonal))
  (all, kept) = each(
    (divide(square, sites), divide(square, sites, least_border)),
    (relax(square, sites, 1), relax(square, sites, 1, least_border)),
  )

  expect lists(all) == with_diagonal and lists(kept) == expected
  expect_thinned(square, all, kept, least_border)
}

test "a fit leaves out cells that graze a corner, and is otherwise the same" {
  square = Boundary.rectangle(10.0, 10.0)
  var targets =
    quarters(1.0).map(at => Target { label: at.label, position: at.position, share: 100.0 })
  targets[0].share = 101.0
  all = fit(square, targets, FitOptions { least_border: 0.0 })
  kept = fit(square, targets, FitOptions { least_border: 0.01 })
  expect all is :fitted(_) and all == fit(square, targets)
  expect lists(all.layout().cells) == with_diagonal
  expect lists(kept.layout().cells) == without_diagonal
  expect_thinned_fit(square, all, kept, 0.01)
}

test "a perimeter includes the sides on the boundary, and a cell may lose every neighbor" {
  least_border = each(0.27, 0.28, 1.0)
  found =
    divide(Boundary.rectangle(100.0, 60.0), [site(25.0, 30.0), site(75.0, 30.0)], least_border)
  expect lists(found) == if least_border == 0.27 { [[1], [0]] } else { [[], []] }
  expect found.all(cell => cell.area() == 3000.0)
}

test "a border of exactly the fraction counts, and a shorter one doesn't" {
  (boundary, sites) = (Boundary.rectangle(20.0, 10.0), [site(5.0, 5.0), site(15.0, 5.0)])
  expect lists(divide(boundary, sites, least_border: 0.25)) == [[1], [0]]
  expect lists(divide(boundary, sites, least_border: 0.25 + 1e-14)) == [[], []]
}

test "rounding doesn't cost a grid of squares any border of exactly a quarter" {
  unit = each(1e-90, 0.1, 0.7, 1000.0 / 3.0, 1e90)
  across = each(point(1.0, 0.0), point(0.6, 0.8)) * unit
  up = across.perpendicular()
  origin = point(1.0, -3.0) * each(0.0, 1e6) * unit
  boundary =
    Boundary(Boundary.rectangle(6.0, 6.0).corners.map(at => origin + across * at.x + up * at.y))
  sites = List.filled_by(36, i => {
    at = origin + across * (F64(i % 6) + 0.5) + up * (F64(i / 6) + 0.5)
    site(at.x, at.y)
  })

  expect divide(boundary, sites, least_border: 0.25).sum(cell => cell.neighbors.size) == 2 * 60
}

// The border is 10 long, and the perimeters are 40 and 200.
test "a border that's long enough for just the smaller cell stays on both lists" {
  boundary = Boundary.rectangle(100.0, 10.0)
  (small, large) = (site(5.0, 5.0), site(15.0, 5.0))
  sites = each([small, large], [large, small])
  expect lists(divide(boundary, sites, least_border: each(0.05, 0.1, 0.25))) == [[1], [0]]
  expect lists(divide(boundary, sites, least_border: 0.26)) == [[], []]
}

// Most borders are under a third of a perimeter, and a few are far shorter.
fn random_fraction(edit rng: Rng) -> LeastBorder { rng.float().powi(3) }

test "only the short borders are left out of scattered cells" (shape: Shape, seed: u32) {
  var rng = random.new(seed)
  (boundary, targets) = (shape.boundary(), scattered(edit rng))
  (least_border, rounds) = (random_fraction(edit rng), rng.below(3))
  sites = targets.map(target => site(target.position.x, target.position.y, rng.float()))
  expect_thinned(
    boundary,
    divide(boundary, sites),
    divide(boundary, sites, least_border),
    least_border,
  )

  relaxed = relax(boundary, sites, rounds, least_border)
  expect_thinned(boundary, relax(boundary, sites, rounds), relaxed, least_border)

  options = FitOptions {
    tolerance: [0.0, 1e-6][rng.below(2)],
    max_steps: [1, 40][rng.below(2)],
    centering_rounds: rounds,
  }

  outcome = fit(boundary, targets, FitOptions { ..options, least_border })
  expect_thinned_fit(boundary, fit(boundary, targets, options), outcome, least_border)
  for found in [relaxed, outcome.layout().cells] {
    expect divide(boundary, found.map(cell => cell.site), least_border) == found
  }
}

fn without_lists(region: Region) -> Region {
  Region { ..region, neighbors: [], leaf_neighbors: [] }
}

// Lays out a tree with and without its least border, and returns the first if they agree.
fn thinned_tree(boundary: Boundary, nodes: [Node], options: TreeOptions) -> TreeFit {
  plain = fit_tree(boundary, nodes, TreeOptions { ..options, least_border: 0.0 })
  outcome = fit_tree(boundary, nodes, options)
  (all, kept) = (plain.layout().regions, outcome.layout().regions)
  layout = TreeLayout { ..plain.layout(), regions: kept }
  expect kept.map(without_lists) == all.map(without_lists)
  expect outcome == match plain {
    :fitted(_) => TreeFit.fitted(layout)
    :out_of_steps(_) => TreeFit.out_of_steps(layout)
    :stalled(_) => TreeFit.stalled(layout)
  }

  polygons = all.map(region => region.corners)
  for (before, after) in [
    (all.map(region => region.neighbors), kept.map(region => region.neighbors)),
    (all.map(region => region.leaf_neighbors), kept.map(region => region.leaf_neighbors)),
  ] {
    expect_long_borders(boundary, polygons, before, after, options.least_border)
  }

  outcome
}

test "a tree's least border applies to both kinds of neighbors" {
  nodes: List<Node> = [:group("A", [:leaf("x", 5.0)]), :leaf("y", 5.0)]
  boundary = Boundary.rectangle(100.0, 60.0)
  :fitted(low) =
    thinned_tree(boundary, nodes, TreeOptions { least_border: 0.2 }) else panic("missed")
  expect low.regions.map(region => region.neighbors) == [[2], [], [0]]
  expect low.regions.map(region => region.leaf_neighbors) == [[], [2], [1]]

  :fitted(high) =
    thinned_tree(boundary, nodes, TreeOptions { least_border: 0.45 }) else panic("missed")
  expect high.regions == low.regions.map(without_lists)
}

// The two squares' border is a quarter of each perimeter. The first least border leaves it short by
// half of the resolution, and the second by twice the resolution.
test "a tree's border counts if it's short by no more than the resolution" {
  boundary = Boundary.rectangle(20.0, 10.0)
  expect boundary.resolution == 2e-13
  (least_border, is_kept) = each((0.25 + 2.5e-15, true), (0.25 + 1e-14, false))
  options = TreeOptions { centering_rounds: 200, least_border }
  regions = thinned_tree(boundary, [leaf(1.0), leaf(1.0)], options).layout().regions
  expect_each_near(regions.map(region => region.area()), [100.0, 100.0], 1e-14)
  expect_each_near(regions.map(region => perimeter(region.corners)), [40.0, 40.0], 1e-14)

  expected: List<List<Size>> = if is_kept { [[1], [0]] } else { [[], []] }
  expect regions.map(region => region.neighbors) == expected
  expect regions.map(region => region.leaf_neighbors) == expected
}

test "leaves stay neighbors across a border that's too short for their groups" {
  nodes = even_tree(8, 2, k => F64(k + 1))
  outcome = thinned_tree(Boundary.rectangle(100.0, 60.0), nodes, TreeOptions { least_border: 0.15 })
  regions = outcome.layout().regions
  expect regions.any(leaf => leaf.leaf_neighbors.any(other => {
    leaf.parent is some(a)
      and regions[other].parent is some(b)
      and a != b
      and not regions[a].neighbors.has(b)
  }))
}

test "only the short borders are left out of any tree" (shape: Shape, seed: u32) {
  var rng = random.new(seed)
  nodes = random_tree(edit rng, [10.0, 1e6, 1e30][rng.below(3)])
  _ = thinned_tree(shape.boundary(), nodes, TreeOptions {
    max_steps: [1, 40][rng.below(2)],
    centering_rounds: rng.below(3),
    least_border: random_fraction(edit rng),
  })
}

test "only the short borders are left out of a tree whose shares are 1e28 apart" {
  nodes = [
    group([
      group([
        group([leaf(2.171036180306322e28), leaf(31294713045.088863)]),
        leaf(85617.07815839838),
        group([leaf(114214786032.59412), leaf(0.0)]),
        leaf(223971620103.1619),
      ]),
      group([
        group([leaf(15100.511882927063), leaf(6.129184528335988e17), leaf(4.3017365841005715)]),
        group([leaf(55443633112282.38)]),
      ]),
    ]),
    group([
      leaf(972843700.5152586),
      leaf(4719736603.062966),
      group([leaf(1.8340325742873402e20)]),
      group([leaf(7802878560.200808), group([leaf(38733518986.06598)])]),
    ]),
    leaf(1.0),
  ]

  options = TreeOptions { max_steps: 40, centering_rounds: 0, least_border: 0.11439802866344106 }
  _ = thinned_tree(Shape.disk.boundary(), nodes, options)
}

test "the tip of a wedge between two leaves is no part of their border" {
  nodes = [
    leaf(20836478.376358934),
    leaf(693426024.2794886),
    leaf(362430151828954.8),
    leaf(6891845939121500.0),
    leaf(1.0),
  ]

  options = TreeOptions { max_steps: 40, centering_rounds: 1, least_border: 0.3262321871066752 }
  _ = thinned_tree(square(), nodes, options)
}

test "only the short borders are left out between deep leaves" {
  nodes = [staircase(1000), staircase(700)]
  _ = thinned_tree(Shape.disk.boundary(), nodes, TreeOptions { least_border: 0.05 })
}

test "a bad least border is the caller's mistake, as a bad tolerance is" {
  sim.allow_panics(4)
  bad = each(-0.1, 1.5, F64.nan())
  expect LeastBorder.of(bad) is none
  square = Boundary.rectangle(10.0, 10.0)
  targets = [Target { label: "a", position: point(1.0, 1.0), share: 1.0 }]
  expect tasks.isolated(() => divide(square, quarters(1.0), bad)) fails tasks.StopReport { .. }
  expect tasks.isolated(() => relax(square, quarters(1.0), 1, bad)) fails tasks.StopReport { .. }
  expect tasks.isolated(() => fit(square, targets, FitOptions {
    least_border: bad,
  })) fails tasks.StopReport { .. }

  expect tasks.isolated(() => fit_tree(square, [:leaf("a", 1.0)], TreeOptions {
    least_border: bad,
  })) fails tasks.StopReport { .. }
}
