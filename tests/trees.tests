import random
import ../cells { Boundary, Node, Region, TreeError, TreeOptions, fit_tree }
import ./helpers/cell_checks { expect_each_near }
import ./helpers/generators { random_tree }
import ./helpers/inputs { Shape, even_tree, field, food, group, home, leaf, point, staircase }
import ./helpers/plain_geometry { perimeter }
import ./helpers/tree_checks { checked_tree }

fn unspent() -> List<Node> {
  [:group("Fun", [:leaf("Trips", 0.0), :leaf("Books", 0.0)]), :group("Spare", [])]
}

fn fitted(nodes: [Node]) -> List<Region> {
  :fitted(layout) = checked_tree(field(), nodes) else panic("missed")
  layout.regions
}

fn areas_of(regions: [Region]) -> List<F64> { regions.map(region => region.area()) }

test "a budget is laid out in order" {
  regions = fitted([home(), food()])
  expect regions.map(region => region.label).join(" ") == "Home Rent Power Food Groceries Dining"
  expect_each_near(areas_of(regions), [4000.0, 3000.0, 1000.0, 2000.0, 1500.0, 500.0])
  expect regions.map(region => region.depth) == [0, 1, 1, 0, 1, 1]
  expect regions[0].children == [1, 2]
  expect regions.map(region => region.neighbors) == [[3], [2], [1], [0], [5], [4]]
  expect regions[1..3].any(leaf => leaf.leaf_neighbors.any(other => other > 3))
}

test "leaves and groups with no share are empty, and don't spoil a success" {
  regions = fitted([home(), food(more: [:leaf("Gifts", 0.0)])] + unspent())
  expect regions.size == 11
  expect_each_near(areas_of(regions[..6]), [4000.0, 3000.0, 1000.0, 2000.0, 1500.0, 500.0])
  for region in regions[6..] {
    expect region.is_empty() and region.target_area == 0.0 and region.neighbors.is_empty()
    expect region.leaf_neighbors.is_empty()
  }
}

test "an only child gets all of its parent's cell" {
  regions = fitted([:group("A", [:group("B", [:group("C", [:leaf("x", 5.0)])])]), :leaf("y", 5.0)])
  expect_each_near(areas_of(regions), [3000.0; 5])
  for region in regions[1..4] { expect region.corners == regions[0].corners }
  expect regions.map(region => region.neighbors) == [[4], [], [], [], [0]]
  expect regions.map(region => region.leaf_neighbors) == [[], [], [], [4], [3]]
}

test "a lone leaf gets the boundary exactly, with no steps" {
  options = TreeOptions { tolerance: 0.0, max_steps: 0 }
  expect checked_tree(field(), [:group("a", [:leaf("b", 0.3)])], options) is :fitted(layout)
    and layout.steps == 0
}

test "errors don't pile up over six levels" {
  nodes = even_tree(3, 6, k => F64(k + 1))
  :fitted(layout) =
    checked_tree(field(), nodes, TreeOptions { tolerance: 0.01 }) else panic("missed")
  expect layout.regions.size == 1092
  leaves = layout.regions.filter(region => region.is_leaf)
  expect_each_near(areas_of(leaves), List.filled_by(729, k => 6000.0 * F64(k + 1) / 266085.0), 0.01)
}

test "with no steps allowed, every group is still divided" {
  outcome = checked_tree(field(), even_tree(3, 6, k => F64(k + 1)), TreeOptions { max_steps: 0 })
  :out_of_steps(layout) = outcome else panic("wrong case")
  expect layout.regions.size == 1092 and layout.steps == 0
  expect layout.regions.all(region => not region.is_empty())
  expect layout.regions
    .filter(region => region.is_leaf)
    .sum(leaf => leaf.area())
    .is_near(6000.0, 1e-9)
}

test "one group that runs out decides the verdict, whether or not others stall" {
  uneven = Node.group("uneven", even_tree(8, 1, k => 10.0.powi(k)))
  hopeless = Node.group("hopeless", [:leaf("large", 1e7), :leaf("small", 1e-40)])
  nodes: List<Node> = [:group("all", each([uneven, hopeless], [hopeless, uneven]))]
  expect checked_tree(field(), nodes, TreeOptions { max_steps: 5, centering_rounds: 0 })
    is :out_of_steps(_)
  expect checked_tree(field(), nodes) is :stalled(_)
}

test "the steps of every group are counted" {
  options = TreeOptions { tolerance: 1e-12, max_steps: 1, centering_rounds: 0 }
  expect checked_tree(field(), even_tree(3, 3, k => F64(k + 1)), options).layout().steps
    == 1 + 3 + 9
}

test "ordinary trees are fitted, and the same way each time" (shape: Shape, seed: u32) {
  var rng = random.new(seed)
  nodes = random_tree(edit rng, 1e6)
  options = TreeOptions {
    tolerance: [0.5, 0.01, 1e-6, 1e-8][rng.below(4)],
    centering_rounds: [0, 1, 20][rng.below(3)],
  }

  outcome = checked_tree(shape.boundary(), nodes, options)
  expect outcome is :fitted(_) and fit_tree(shape.boundary(), nodes, options) == outcome
}

test "any tree obeys the rules, at any scale and with any options" (shape: Shape, seed: u32) {
  var rng = random.new(seed)
  unit = [1.0, 1.0, 2e-100, 2.5e99][rng.below(4)]
  offset = if unit == 1.0 and rng.chance(0.5) { 1e12.pow(rng.float()) } else { 0.0 }
  boundary = Boundary(shape.boundary().corners.map(corner => corner * unit + point(offset, 0.0)))
  nodes = random_tree(edit rng, [10.0, 1e15, 1e30, 1e300][rng.below(4)])
  _ = checked_tree(boundary, nodes, TreeOptions {
    tolerance: [0.0, 1e-6, 0.5, 2.0][rng.below(4)],
    max_steps: [0, 2, 40][rng.below(3)],
    centering_rounds: rng.below(3),
  })
}

test "a tree whose shares are 1e29 apart obeys the rules, with hardly any steps" {
  nodes = [
    group([
      leaf(3.695630751444356e20),
      group([leaf(630813273841.8572)]),
      group([
        group([
          leaf(2556478086786108.5),
          leaf(5.372945669674599e24),
          leaf(9755.587898586475),
          leaf(3.1046948230766132e29),
        ]),
      ]),
    ]),
    leaf(1.3609239644438202e26),
    leaf(579.9074209132006),
    leaf(1.0),
  ]

  options = TreeOptions { tolerance: 2.0, max_steps: 2, centering_rounds: 1 }
  _ = checked_tree(Shape.strip.boundary(), nodes, options)
}

test "cells that the tip of a wedge keeps apart aren't neighbors" {
  nodes = [leaf(3.422333836314611), leaf(943066254130329.8), leaf(610971641010197.8), leaf(1.0)]
  _ = checked_tree(Shape.strip.boundary(), nodes, TreeOptions { max_steps: 1, centering_rounds: 1 })
}

test "a tree is fitted in the smallest boundary" {
  expect checked_tree(Boundary.rectangle(1e-100, 2e-100), [home(), food()]) is :fitted(_)
}

test "a tree may be 1,000 deep" {
  options = TreeOptions { tolerance: each(0.1, 1e-6) }
  expect checked_tree(field(), [staircase(1000)], options) is :fitted(_)
}

test "deep leaves find each other across a long, slanting border" {
  nodes = [staircase(1000), staircase(700)]
  options = TreeOptions { centering_rounds: each(0, 20) }
  expect checked_tree(each(Shape.strip, Shape.disk).boundary(), nodes, options) is :fitted(_)
}

// With enough centering, these settle into a grid, whose corners meet to within rounding.
test "leaves that meet at a point aren't neighbors" {
  boundary = Boundary.rectangle(100.0, 80.0)
  options = TreeOptions { tolerance: 1e-14, centering_rounds: 500 }
  leaves = checked_tree(boundary, even_tree(2, 4, _ => 1.0), options)
    .layout().regions
    .filter(region => region.is_leaf)
  expect leaves.map(leaf => leaf.leaf_neighbors.size).sorted()
    == [2, 2, 2, 2, 3, 3, 3, 3, 3, 3, 3, 3, 4, 4, 4, 4]
}

test "10,000 leaves are fitted, roundish, and know all their neighbors" {
  set_time_limit(120s)
  regions = fitted(even_tree(10, 4, k => F64(k % 10 + 1)))
  expect regions.size == 11_110
  leaves = regions.filter(region => region.is_leaf)
  expect_each_near(
    areas_of(leaves),
    List.filled_by(10_000, k => 6000.0 * F64(k % 10 + 1) / 55_000.0),
  )
  roundness = leaves.map(leaf => perimeter(leaf.corners).powi(2) / leaf.area())
  expect roundness.sorted_by(ratio => ratio)[5000] < 18.0
}

test "shares may be too large to add up" {
  pair = Node.group("pair", [:leaf("a", 1e308), :leaf("b", 1e308)])
  expect_each_near(areas_of(fit_tree(field(), [pair, pair]).layout().regions), [
    3000.0, 1500.0, 1500.0, 3000.0, 1500.0, 1500.0,
  ])
  expect fit_tree(field(), [pair, pair]) is :fitted(_)
}

// Its resolution is 0.01, so there's no room in it for two cells.
fn speck() -> Boundary {
  Boundary([point(1e12, 0.0), point(1e12 + 0.032, 0.0), point(1e12, 0.032)])
}

test "rounding doesn't break a tie between a leaf and a group" {
  (a, b) = (F64(each(1..10)), F64(each(1..10)))
  (sum, pair) = (Node.leaf("sum", a + b), Node.group("pair", [:leaf("a", a), :leaf("b", b)]))
  nodes = each([sum, pair], [pair, sum])[..] + [Node.leaf("other", 0.7)]
  expect not checked_tree(speck(), nodes).layout().regions[0].is_empty()
}

test "a cell that's too thin to divide goes to its largest child, or the first that ties" {
  pair = Node.group("pair", [:leaf("a", 1.0), :leaf("b", 2.0)])
  (nodes, kept) = each(
    ([Node.leaf("c", 2.5), pair, Node.leaf("d", 3.0)], "pair b"),
    ([Node.leaf("c", 2.5), Node.leaf("d", 3.0), pair], "d"),
    ([Node.leaf("c", 0.0), pair, Node.leaf("d", 3.1)], "d"),
  )

  :stalled(layout) = checked_tree(speck(), nodes) else panic("wrong case")
  expect layout.regions
      .filter(region => not region.is_empty())
      .map(region => region.label)
      .join(" ")
    == kept
}

test "bad trees are refused, and the first bad share is named" {
  bad = each(-1.0, F64.nan(), F64.infinity())
  expect fit_tree(field(), []) fails :no_nodes
  expect fit_tree(field(), unspent()) fails :no_shares
  expect fit_tree(field(), [:group("Spare", [])]) fails :no_shares
  expect fit_tree(field(), [:leaf("a", bad)]) fails :bad_share([0])
  expect fit_tree(field(), [home(), food(bad)]) fails :bad_share([1, 1])
  expect fit_tree(field(), [home(F64.nan()), food(bad)]) fails :bad_share([0, 1])
}

expect "{TreeError.bad_share([1, 0])}"
  == "the share of the leaf at [1, 0] is negative or isn't finite"

expect TreeOptions {} == TreeOptions { tolerance: 1e-6, max_steps: 1000, centering_rounds: 20 }
