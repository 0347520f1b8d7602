// A site that's too far away to get a cell mustn't leave the others untuned.

import ../cells { Boundary, FitOptions, Target, fit }
import ./rules { expect_each_near, expect_fitted, expect_power_diagram, point }

fn field() -> Boundary { Boundary.rectangle(100.0, 60.0) }

fn target(x: F64, y: F64, share: F64 = 1.0) -> Target {
  Target { label: "{x},{y}", position: point(x, y), share }
}

fn crops() -> List<Target> {
  [target(10.0, 10.0, 1.0), target(50.0, 30.0, 2.0), target(80.0, 50.0, 3.0)]
}

test "a missing position is left empty, and the others share the boundary" {
  options = FitOptions { centering_rounds: each(0, 20) }
  targets = crops() + [target(-3.4e38, -3.4e38, 4.0)]
  :stalled(layout) = fit(field(), targets, options) else panic("wrong case")
  expect_power_diagram(field(), layout.cells)
  expect_each_near(layout.cells.map(cell => cell.area()), [1000.0, 2000.0, 3000.0, 0.0])
  expect_each_near(layout.target_areas, [600.0, 1200.0, 1800.0, 2400.0], 1e-15)
  for i, cell in layout.cells {
    expect layout.area_errors[i] == cell.area() - layout.target_areas[i]
  }
}

test "a site that's a billion away is still fitted" {
  targets = [target(10.0, 10.0), target(50.0, 30.0), target(1e9, 1e9)]
  options = FitOptions { centering_rounds: each(0, 20) }
  expect_fitted(field(), targets, options, fit(field(), targets, options))
}
