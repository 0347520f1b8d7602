// Convex polygons. Each is a list of corners in counterclockwise order, and may be empty.

import math { ExactSum }
import ./exact { Point, turn }

// The area is rounded only once, since the terms for a thin, slanting polygon nearly cancel.
pub fn area(corners: [Point]) -> F64 {
  var twice = ExactSum.new()
  for i, corner in corners {
    next = corners[(i + 1) % corners.size]
    twice.add_product(corner.x, next.y)
    twice.add_product(-corner.y, next.x)
  }

  twice.value() / 2.0
}

// This is faster, and is good enough to tell a sliver. It may be off by a float's precision times
// the square of the polygon's length.
pub fn rough_area(corners: [Point]) -> F64 {
  var twice = 0.0

  // Measuring from a corner keeps the digits of a small polygon that's far from the origin.
  for i in 2..corners.size {
    twice += (corners[i - 1] - corners[0]).cross(corners[i] - corners[0])
  }

  twice / 2.0
}

pub fn perimeter(corners: [Point]) -> F64 {
  var total = ExactSum.new()
  for i, corner in corners {
    total.add((corners[(i + 1) % corners.size] - corner).length())
  }

  total.value()
}

// Returns the center of the polygon's area, or none if it has no area.
pub fn center(corners: [Point]) -> Point? {
  claim (result is none) == (corners.size < 3 or area(corners) <= 0.0)

  total = area(corners)
  if corners.size < 3 or total <= 0.0 { return none }

  var offset = Point.zero()
  for i in 2..corners.size {
    (a, b) = (corners[i - 1], corners[i])
    offset += ((a - corners[0]) + (b - corners[0])) * (area([corners[0], a, b]) / total)
  }

  corners[0] + offset / 3.0
}

// Returns the lowest and highest corners of the upright box around the points.
pub fn bounds(points: [Point]) -> (Point, Point) {
  require not points.is_empty()

  var low = points[0], high = points[0]
  for point in points {
    low = low.min(point)
    high = high.max(point)
  }

  (low, high)
}

// Whether the point is inside the polygon or on its outline. The polygon has to turn left at every
// corner.
pub fn holds(corners: [Point], point: Point) -> Bool {
  require corners.size >= 3

  // Find the triangle that faces the point, in a fan from the first corner.
  last = corners.size - 1
  at = 1 + corners[2..last].partition_point(corner => turn(corners[0], corner, point) > 0)
  turn(corners[0], corners[at], point) >= 0
    and turn(corners[at], corners[at + 1], point) >= 0
    and turn(corners[at + 1], corners[0], point) >= 0
}

// Whether the polygon is empty, or no wider on average than the resolution.
pub fn is_sliver(corners: [Point], resolution: F64) -> Bool {
  if corners.size < 3 { return true }
  (low, high) = bounds(corners)
  rough_area(corners) <= resolution * (high - low).length()
}

// Returns the smallest convex polygon around the points, starting at its leftmost corner. It turns
// left at every corner, so it's empty if the points are all on one line.
pub fn hull(take points: List<Point>) -> List<Point> {
  claim every corner in result { is_among(corner, old points) }

  points.sort_with((a, b) => a.x < b.x or (a.x == b.x and a.y < b.y))
  var corners = List<Point>()
  for point in points { extend_chain(edit corners, 0, point) }
  rightmost = max(corners.size - 1, 0)
  for point in reverse points[..max(points.size - 1, 0)] {
    extend_chain(edit corners, rightmost, point)
  }

  _ = corners.pop()  // The second chain ends where the first one began.
  if corners.size < 3 { [] } else { corners }
}

pub spec fn is_among(point: Point, points: [Point]) -> Bool {
  any other in points { identical(other, point) }
}

// Adds a point to the chain that begins at `start`, and drops the corners that it makes needless.
fn extend_chain(edit corners: List<Point>, start: Size, point: Point) {
  claim every corner in corners { identical(corner, point) or is_among(corner, old corners) }

  while corners.size - start >= 2 {
    decreases corners.size

    if turn(corners[corners.size - 2], corners[corners.size - 1], point) > 0 { break }
    _ = corners.pop()
  }

  corners.push(point)
}

// Turns an outline that rounding has roughened into a convex polygon. Corners that are within the
// resolution of each other become one, unless nothing would be left.
pub fn tidy(outline: [Point], resolution: F64) -> List<Point> {
  var kept = List<Point>()
  for point in outline {
    is_repeat = kept.last() is some(last)
      and min((point - last).length(), (point - outline[0]).length()) <= resolution
    if not is_repeat { kept.push(point) }
  }

  corners = hull(kept)
  if corners.is_empty() { hull(copy outline) } else { corners }
}
