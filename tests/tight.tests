// A tolerance that's tighter than the default mustn't give a worse layout than the default does.

import ../cells { Boundary, FitOptions, Node, Target, TreeOptions, fit, fit_tree }
import ./rules { expect_each_near, expect_fitted, point }
import ./tree_rules { expect_treemap }

fn field() -> Boundary { Boundary.rectangle(100.0, 60.0) }

fn crops() -> List<Target> {
  [
    Target { label: "a", position: point(20.0, 40.0), share: 1.0 },
    Target { label: "b", position: point(90.0, 50.0), share: 2.0 },
    Target { label: "c", position: point(10.0, 40.0), share: 3.0 },
    Target { label: "d", position: point(80.0, 40.0), share: 1e-13 },
  ]
}

test "a tolerance of 0 leaves a tiny cell as close as the default does" {
  expect_fitted(field(), crops(), FitOptions {}, fit(field(), crops()))
  :stalled(layout) = fit(field(), crops(), FitOptions { tolerance: 0.0 }) else panic("wrong case")
  expect_each_near(layout.cells.map(cell => cell.area()), [1000.0, 2000.0, 3000.0, 1e-10])
}

test "a tolerance of 0 leaves a tiny leaf as close as the default does" {
  nodes: List<Node> = [
    :group("first", [:leaf("a", 8.0), :leaf("b", 2.0)]),
    :group("second", [:leaf("c", 9.0), :leaf("d", 8.0), :leaf("e", 1e-13)]),
  ]

  expect fit_tree(field(), nodes) is :fitted(_)
  options = TreeOptions { tolerance: 0.0 }
  outcome = fit_tree(field(), nodes, options)
  expect_treemap(field(), nodes, options, outcome)
  :stalled(layout) = outcome else panic("wrong case")
  expect_each_near(
    layout.regions.map(region => region.area()),
    layout.regions.map(region => region.target_area),
  )
}
