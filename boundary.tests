fn path(pairs: [(F64, F64)]) -> List<Point> { pairs.map(((x, y)) => vec2(x, y)) }

test "a boundary may start anywhere, run either way, and have needless corners" {
  ring = path([(0.0, 0.0), (2.0, 0.0), (4.0, 0.0), (4.0, 3.0), (4.0, 3.0), (0.0, 3.0), (0.0, 0.0)])
  start = each(0..7)
  turned = ring[start..] + ring[..start]
  boundary = Boundary(if each(false, true) { turned.reversed() } else { turned })
  expect boundary.corners == Boundary.rectangle(4.0, 3.0).corners
  expect boundary.corners == path([(0.0, 0.0), (4.0, 0.0), (4.0, 3.0), (0.0, 3.0)])
  expect boundary.area == 12.0
}

test "the resolution is 1e-14 of the largest coordinate, whatever its sign or axis" {
  far = each(vec2(8.0, 1.0), vec2(-8.0, 1.0), vec2(1.0, 8.0), vec2(1.0, -8.0))
  expect Boundary([vec2(0.0, 0.0), far, vec2(1.0, 1.0)]).resolution == 8e-14
}

test "a dent is forgiven only if rounding could have made it" {
  expect Boundary(path([(0.0, 0.0), (1.0, 1e-15), (2.0, 0.0), (0.0, 2.0)])).corners.size == 3
  expect Boundary(path([(0.0, 0.0), (1.0, 1e-9), (2.0, 0.0), (0.0, 2.0)])) fails :not_convex
}

test "a path that crosses itself or goes around twice isn't convex" {
  bow_tie = path([(0.0, 0.0), (1.0, 1.0), (1.0, 0.0), (0.0, 1.0)])
  star = path([(0.0, 3.0), (2.0, -3.0), (-3.0, 1.0), (3.0, 1.0), (-2.0, -3.0)])
  triangle = path([(0.0, 0.0), (1.0, 0.0), (0.0, 1.0)])
  expect Boundary(each(bow_tie, star, triangle + triangle)) fails :not_convex
}

test "a path that doubles back from a corner isn't convex" {
  (a, b, c, middle) = (vec2(0.0, 0.0), vec2(2.0, 0.0), vec2(0.0, 2.0), vec2(1.0, 0.0))
  expect Boundary([a, b, middle, c]) fails :not_convex
  expect Boundary([a, b, a, b, c]) fails :not_convex
  expect Boundary([a, b, c, a, c]) fails :not_convex
}

test "a sharp corner is accepted, though rounding has crossed its two sides" {
  needle = path([
    (3242.8963081535794, -1689.734260341695),
    (3242.839728457432, -1691.1099283262147),
    (3242.839728460572, -1691.1099282498637),
    (3242.9051335851523, -1689.51968159619),
  ])

  expect Boundary(each(needle, needle.reversed())) succeeds
}

test "a boundary needs an area" {
  expect Boundary([]) fails :no_area
  expect Boundary(path([(0.0, 0.0), (1.0, 1.0), (2.0, 2.0)])) fails :no_area
  expect Boundary.rectangle(1.0, each(0.0, 1e-15)) fails :no_area
  expect Boundary.rectangle(1e-170, 1e-170) fails :no_area
}

test "a boundary is accepted as soon as it's wide enough and large enough" {
  expect Boundary.rectangle(1.0, 0.9e-14) fails :no_area
  expect Boundary.rectangle(1.0, 1.1e-14) succeeds
  expect Boundary.rectangle(1e-100, 0.9e-100) fails :no_area
  expect Boundary.rectangle(1e-100, 1.1e-100) succeeds
}

test "a corner that's out of range is named" {
  expect Boundary.rectangle(1.0, each(F64.nan(), F64.infinity(), -2e100)) fails :bad_corner(2)
}

expect "{BoundaryError.bad_corner(2)}"
  == "corner 2 of the boundary has a coordinate outside -1e100 to 1e100"

test "a part of a boundary keeps its resolution, however small it is" {
  whole = Boundary.rectangle(2e-100, 2e-100)
  part = part_of(whole, [vec2(0.0, 0.0), vec2(1e-105, 0.0), vec2(0.0, 1e-105)]) else panic("none")
  expect part.resolution == whole.resolution and part.area.is_near(5e-211, 1e-220)
  expect part_of(whole, []) is none
}
