// Fits whose sites are at very uneven distances from each other.

import ../cells { Boundary, FitOptions, Point, Target, fit }
import ./rules { expect_fitted, point }

fn expect_met(boundary: Boundary, positions: [Point], options: FitOptions = FitOptions {}) {
  targets = List.filled_by(positions.size, i => {
    Target { label: "{i}", position: positions[i], share: F64(1 + i * 7 % 10) }
  })

  expect_fitted(boundary, targets, options, fit(boundary, targets, options))
}

fn grid(side: Int, corner: Point, step: F64) -> List<Point> {
  List.filled_by(side * side, i => corner + point(F64(i % side), F64(i / side)) * step)
}

test "a field on a map is fitted, though one site was left at the map's origin" {
  corner = point(500_000.0, 5_000_000.0)
  field = Boundary(Boundary.rectangle(50.0, 50.0).corners.map(at => corner + at))
  positions = grid(5, corner + point(5.0, 5.0), 10.0) + [point(0.0, 0.0)]
  expect_met(field, positions)
}

test "a round of centering separates a tight cluster" {
  positions = grid(3, point(0.1, 0.1), 0.4) + grid(6, point(0.3, 0.3), 1e-12)
  expect_met(Boundary.rectangle(1.0, 1.0), positions, FitOptions { centering_rounds: 1 })
}
