// Shares that are too small to draw, or nearly so, mustn't put the other cells off.

import ../cells { Boundary, FitOptions, Node, Target, TreeOptions, fit, fit_tree }
import ./rules { expect_each_near, expect_power_diagram, point }
import ./tree_rules { expect_treemap }

fn screen() -> Boundary { Boundary.rectangle(1200.0, 800.0) }

fn leaves(shares: [F64]) -> List<Node> { shares.map(share => Node.leaf("{share}", share)) }

fn stalled_leaf_areas(nodes: [Node]) -> List<F64> {
  outcome = fit_tree(screen(), nodes)
  expect_treemap(screen(), nodes, TreeOptions {}, outcome)
  expect outcome is :stalled(_)
  outcome.layout().regions.filter(region => region.is_leaf).map(leaf => leaf.area())
}

test "what's left of a subtraction doesn't take area from its siblings" {
  nodes = leaves([1e-25, 1e-24, 500.0, 5.551115123125783e-17, 100.0])
  expect_each_near(stalled_leaf_areas(nodes), [0.0, 0.0, 800_000.0, 0.0, 160_000.0])
}

test "tiny leaves don't put a small sibling off, at the top or in a group" {
  flat = leaves([
    100.0, 2.5504751024150186e-16, 7.987604342745909e-19, 100.0, 3.9011543926069824e-22, 1.0, 20.0,
  ])

  areas = stalled_leaf_areas(each(flat, [Node.group("all", flat)]))
  expect_each_near(areas, [434_389.14, 0.0, 0.0, 434_389.14, 0.0, 4343.8914, 86_877.828])
}

test "tiny shares don't put a centered fit off" {
  targets = [
    Target { label: "a", position: point(170.0, 600.0), share: 2.5157739537966868e-24 },
    Target { label: "b", position: point(471.0, 680.0), share: 500.0 },
    Target { label: "c", position: point(1112.0, 50.0), share: 1.0 },
    Target { label: "d", position: point(923.0, 0.0), share: 500.0 },
    Target { label: "e", position: point(164.0, 40.0), share: 4.493716596104062e-26 },
    Target { label: "f", position: point(225.0, 640.0), share: 4.274672325352362e-21 },
  ]

  :stalled(layout) =
    fit(screen(), targets, FitOptions { centering_rounds: 20 }) else panic("wrong case")
  expect_power_diagram(screen(), layout.cells)
  areas = layout.cells.map(cell => cell.area())
  expect_each_near(areas, [0.0, 479_520.48, 959.04096, 479_520.48, 0.0, 0.0])
}
