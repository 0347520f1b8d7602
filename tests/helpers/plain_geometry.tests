// Slow, plain geometry for the checks. It shares no code with the package, so that one slip can't
// change both.

import math { exact_dot }
import ../../cells { Point }

// This is README.md's figure. Reading `boundary.resolution` would let the checks loosen with it.
pub fn promised_resolution(corners: [Point]) -> F64 {
  1e-14 * (corners.flat_map(corner => [corner.x.abs(), corner.y.abs()]).max() else 0.0)
}

// This is the true area, rounded once. Any more rounding would hide the same fault in the package.
pub fn shoelace_area(corners: [Point]) -> F64 {
  next = List.filled_by(corners.size, i => corners[(i + 1) % corners.size])
  exact_dot(corners.flat_map(at => [at.x, -at.y]), next.flat_map(at => [at.y, at.x])) / 2.0
}

pub fn diameter(corners: [Point]) -> F64 {
  corners.flat_map(a => corners.map(b => (a - b).length())).max() else 0.0
}

pub fn perimeter(corners: [Point]) -> F64 {
  List.filled_by(corners.size, i => (corners[(i + 1) % corners.size] - corners[i]).length()).sum()
}

pub fn holds(corners: [Point], inner: Point, slack: F64) -> Bool {
  for i, corner in corners {
    side = corners[(i + 1) % corners.size] - corner
    if side.cross(inner - corner) < -slack * side.length() { return false }
  }

  true
}

pub fn distance_to_outline(at: Point, corners: [Point]) -> F64 {
  var least = F64.infinity()
  for i, corner in corners {
    side = corners[(i + 1) % corners.size] - corner
    along = ((at - corner).dot(side) / side.length_squared()).clamp(0.0, 1.0)
    least = min(least, (at - corner - side * along).length())
  }

  least
}

// Returns the corners of either polygon that are within reach of the other's outline.
pub fn common_corners(a: [Point], b: [Point], reach: F64) -> List<Point> {
  a.filter(corner => distance_to_outline(corner, b) <= reach)
    + b.filter(corner => distance_to_outline(corner, a) <= reach)
}

pub fn box_around(corners: [Point], slack: F64) -> (Point, Point) {
  margin = Point { x: slack, y: slack }
  var low = margin * F64.infinity(), high = -low
  for corner in corners {
    (low, high) = (low.min(corner - margin), high.max(corner + margin))
  }

  (low, high)
}

pub fn boxes_overlap(a: (Point, Point), b: (Point, Point)) -> Bool {
  a.0.x <= b.1.x and b.0.x <= a.1.x and a.0.y <= b.1.y and b.0.y <= a.1.y
}
