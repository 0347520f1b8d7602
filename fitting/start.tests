fn smallest_start(boundary: Boundary, positions: [Point]) -> F64 {
  targets = positions.map(_ => 1.0 / F64(positions.size))
  cold(Goal { boundary, targets, tolerance: 1e-6 }, positions).smallest_area()
}

fn lattice(side: Int, step: F64) -> List<Point> {
  List.filled_by(side * side, i => vec2(F64(i % side) + 0.5, F64(i / side) + 0.5) * step)
}

test "no cell starts out crushed in a thin, slanting boundary" {
  turn = vec2(0.96, 0.28)
  boundary = Boundary(Boundary.rectangle(1.0, 1e-6).corners.map(corner => corner.rotate(turn)))
  expect smallest_start(boundary, lattice(4, 1.0)) > 1e-3
}

// Without weights, nearly every cell would have the right area already.
test "no cell starts out crushed by a small cluster among even sites" {
  cluster = lattice(3, 1e-10).map(at => at + vec2(0.3, 0.3))
  expect smallest_start(Boundary.rectangle(1.0, 1.0), lattice(30, 1.0 / 30.0) + cluster) > 1e-6
}
