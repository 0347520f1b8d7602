import random
import vectors { vec2 }

test "a small triangle far from the origin keeps its area" {
  far = vec2(1e12, -1e12)
  expect area([far, far + vec2(3.0, 0.0), far + vec2(0.0, 1.0)]) == 1.5
}

test "a hull is made of the points, turns left, and holds them all" (pairs: List<(u8, u8)>) {
  points = pairs.map(((x, y)) => vec2(F64(x % 5), F64(y % 5)))
  corners = hull(points)
  if corners.is_empty() {
    expect points.all(a => points.all(b => turn(points[0], a, b) == 0))
  }

  for i, corner in corners {
    next = corners[(i + 1) % corners.size]
    expect points.has(corner) and corners.count(other => other == corner) == 1
    expect turn(corner, next, corners[(i + 2) % corners.size]) == 1
    expect points.all(point => turn(corner, next, point) >= 0)
  }
}

test "the center is that of the area, and not of the corners" {
  house = [vec2(0.0, 0.0), vec2(6.0, 0.0), vec2(6.0, 3.0), vec2(3.0, 9.0), vec2(0.0, 3.0)]
  expect center(house) == vec2(3.0, 3.25)
  expect center([]) is none
}

// The corners are whole numbers that floats hold exactly, so the answers are known.
test "a thin, slanting parallelogram has the right area and center" (seed: u32) {
  var rng = random.new(seed)
  (x, y) = (1 + rng.below(1 << 45), 1 + rng.below(1 << 45))
  (left, up) = (rng.below(100), 1 + rng.below(100))
  (long, short) = (vec2(F64(x), F64(y)), vec2(-F64(left), F64(up)))
  start = vec2(F64(rng.below(1 << 45)), -F64(rng.below(1 << 45)))
  corners = [start, start + long, start + long + short, start + short]
  expect area(corners) == F64(x * up + y * left)
  expect center(corners) is some(at)
    and (at - start - (long + short) / 2.0).length() <= 1e-15 * (start.length() + long.length())
}

test "a polygon holds the points that are left of all its sides" (pairs: List<(u8, u8)>) {
  corners = hull(pairs.map(((x, y)) => vec2(F64(x % 7), F64(y % 7))))
  if corners.is_empty() { return }
  for n in 0..81 {
    point = vec2(F64(n % 9 - 1), F64(n / 9 - 1))
    sides =
      List.filled_by(corners.size, i => turn(corners[i], corners[(i + 1) % corners.size], point))
    expect holds(corners, point) == not sides.has(-1)
  }
}

test "corners become one only if they're within the resolution" {
  gap = each(0.009, 0.011)
  outline = [vec2(0.0, 0.0), vec2(1.0, 0.0), vec2(1.0, gap), vec2(0.5, 1.0), vec2(0.0, gap)]
  expect tidy(outline, 0.01)
    == if gap < 0.01 { [outline[0], outline[1], outline[3]] } else { outline[..] }
}
