// The convex region that's divided into cells.

import vectors { vec2 }
import ./geometry/exact { Point }
import ./geometry/polygons

// Areas and weights are products of two lengths. These limits keep them well inside a float's
// range.
const max_coordinate = 1e100
const min_area = 1e-200

// Lengths under this fraction of the boundary's largest coordinate are taken to be rounding errors.
// It's about 45 times a float's precision.
const relative_resolution = 1e-14

pub type BoundaryError = bad_corner(Size) | no_area | not_convex

BoundaryError is Shown {
  fn text(self) -> Text {
    match self {
      :bad_corner(i) => "corner {i} of the boundary has a coordinate outside -1e100 to 1e100"
      :no_area => "the boundary has no area, or too little to tell from rounding"
      :not_convex => "the boundary's corners don't go once around a convex shape"
    }
  }
}

pub type Boundary {
  // These run counterclockwise if y points up, and no three are on one line.
  pub readonly corners: List<Point>,
  pub readonly area: F64,
  // The length below which a difference is taken to be a rounding error.
  pub readonly resolution: F64,
} where corners.size >= 3
  claim identical(@area, polygons.area(@corners)) and not @area <= 0.0

// The corners may run in either direction. Repeated corners, corners along a side and dents no
// deeper than rounding are dropped.
pub fn Boundary.new(corners: [Point]) -> Boundary fails BoundaryError {
  claim if succeeds {
    every corner in result.corners { polygons.is_among(corner, corners) }
  }

  claim if succeeds { not result.area < 1e-200 }
  claim (fails :bad_corner(_))
    == any corner in corners { not (corner.x.abs() <= 1e100 and corner.y.abs() <= 1e100) }

  var largest = 0.0
  for i, corner in corners {
    if not is_in_range(corner) { fail :bad_corner(i) }
    largest = max(largest, corner.max_abs_component())
  }

  resolution = largest * relative_resolution
  hull = polygons.hull(copy corners)
  area = polygons.area(hull)
  if hull.size < 3 or area < min_area or polygons.is_sliver(hull, resolution) { fail :no_area }
  if not traces(corners, hull, resolution) and not traces(corners.reversed(), hull, resolution) {
    fail :not_convex
  }

  Boundary { corners: hull, area, resolution }
}

// Returns the rectangle from the origin to (width, height).
pub fn Boundary.rectangle(width: F64, height: F64) -> Boundary fails BoundaryError {
  Boundary.new([vec2(0.0, 0.0), vec2(width, 0.0), vec2(width, height), vec2(0.0, height)])
}

// Returns one of the boundary's cells as a boundary with the same resolution, or none if it has no
// area. It may be smaller than a boundary that a caller can make.
pub fn part_of(whole: Boundary, cell: [Point]) -> Boundary? {
  corners = copy cell
  area = polygons.area(corners)
  if corners.size < 3 or area <= 0.0 { return none }
  Boundary { corners, area, resolution: whole.resolution }
}

// This is false for a NaN.
pub fn is_in_range(point: Point) -> Bool {
  point.x.abs() <= max_coordinate and point.y.abs() <= max_coordinate
}

// Whether the path goes once around its own hull, counterclockwise, and never leaves its sides.
// allow(slow-guard): It's one pass, and importers would prove a `proved require` again.
fn traces(path: [Point], hull: [Point], resolution: F64) -> Bool {
  require hull.size >= 3 and path.has(hull[0])

  start = path.find(hull[0]) else never

  // Near a sharp corner, rounding can't tell which side a point is on, so each is kept in mind.
  var sides: List<Size> = [0]
  for step in start..start + path.size {
    sides =
      sides_after(sides, path[step % path.size], path[(step + 1) % path.size], hull, resolution)
  }

  sides.has(hull.size)
}

// Returns the sides of the hull that a path may be on after a move, given those that it may have
// been on before. Both lists rise. Side `hull.size` is just the first corner, where a lap ends.
fn sides_after(
  before: [Size],
  from: Point,
  to: Point,
  hull: [Point],
  resolution: F64,
) -> List<Size> {
  require hull.size >= 3

  var after = List<Size>(), untried = 0
  for first in before {
    if first < untried { continue }
    for side in first..=hull.size {
      begin = hull[side % hull.size]
      end = hull[min(side + 1, hull.size) % hull.size]

      // A move only gets to a later side by passing each corner on the way.
      if side > first and distance_to_side(begin, from, to) > resolution { break }
      untried = side + 1
      is_finished = side < hull.size and to == end
      if not is_finished and distance_to_side(to, begin, end) <= resolution { after.push(side) }
    }
  }

  after
}

fn distance_to_side(point: Point, from: Point, to: Point) -> F64 {
  direction = (to - from).normalize_or_zero()
  along = (point - from).dot(direction).clamp(0.0, (to - from).length())
  (point - from - direction * along).length()
}
