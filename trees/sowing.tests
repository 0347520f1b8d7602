import random
import ../tests/helpers/inputs { Shape }

test "positions are inside the boundary, and apart" (shape: Shape, seed: u32) {
  var rng = random.new(seed)
  shares = List.filled_by(1 + rng.below(40), _ => 1e-20.pow(rng.float()))
  boundary = shape.boundary()
  center = polygons.center(boundary.corners) else panic("no center")
  found = positions(boundary, shares)
  for i, position in found {
    // The last ones may be on the outline, up to rounding.
    expect polygons.holds(boundary.corners, position.mix(center, 1e-12))
    expect not found[..i].has(position)
  }
}

test "equal shares fill a long boundary evenly" {
  found = positions(Boundary.rectangle(100.0, 1.0), List.filled(1000, 1.0))
  for tenth in 0..10 {
    expect 90 <= found.count(position => (position.x / 10.0).floor() == F64(tenth)) <= 110
  }
}
