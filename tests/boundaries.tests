// Generated outlines, and what `Boundary` makes of them.

import math { tau }
import random { Rng }
import ../cells { Boundary, FitOptions, Point, Site, Target, divide, fit }
import ./helpers/cell_checks { expect_fitted, expect_power_diagram }
import ./helpers/generators { scattered }
import ./helpers/inputs { point, ring }
import ./helpers/plain_geometry { diameter, promised_resolution, shoelace_area }

// Returns twice the area of the triangle, which is negative if it runs clockwise.
fn twice_area(a: (Int, Int), b: (Int, Int), c: (Int, Int)) -> Int {
  (b.0 - a.0) * (c.1 - a.1) - (b.1 - a.1) * (c.0 - a.0)
}

// A path with no repeated corner is convex if no corner is to the right of any side, or none is to
// the left, and no side turns back on the one before.
fn is_convex(path: [(Int, Int)]) -> Bool {
  var hands = Set<Int>()
  for i, from in path {
    (to, next) = (path[(i + 1) % path.size], path[(i + 2) % path.size])
    for corner in path { hands.add(twice_area(from, to, corner).sign()) }
    is_back = (to.0 - from.0) * (next.0 - to.0) + (to.1 - from.1) * (next.1 - to.1) < 0
    if is_back and twice_area(from, to, next) == 0 { return false }
  }

  hands.has(1) != hands.has(-1)
}

test "every short path on a small grid is accepted exactly if it's convex" {
  size = each(3, 4, 5)
  for code in 0..9.pow(size) {
    path = List.filled_by(size, i => (code / 9.pow(i) % 3, code / 9.pow(i) % 9 / 3))
    if Set.of(path).size < size { continue }

    corners = path.map(((x, y)) => point(F64(x), F64(y)))
    if path.all(corner => twice_area(path[0], path[1], corner) == 0) {
      expect Boundary(corners) fails :no_area
    } else if is_convex(path) {
      expect Boundary(corners).area == shoelace_area(corners).abs()
    } else {
      expect Boundary(corners) fails :not_convex
    }
  }
}

// Takes the unit disk to an ellipse, at some size and place. Rounding moves each point a little.
data Frame { squash: F64, turn: Point, origin: Point, scale: F64 }

// The ellipse is at most this many times as long as it's wide, counting from the origin.
fn Frame.random(edit rng: Rng, max_aspect: F64) -> Frame {
  angle = if rng.chance(0.3) { 0.0 } else { tau * rng.float() }
  aspect = max_aspect.pow(rng.float())
  distance = if rng.chance(0.5) { 1.0 } else { aspect.pow(rng.float()) }
  Frame {
    squash: distance / aspect,
    turn: point(angle.cos(), angle.sin()),
    origin: point(rng.float() - 0.5, rng.float() - 0.5) * distance,
    scale: [1e-80, 1.0, 1e80][rng.below(3)],
  }
}

fn Frame.place(self, at: Point) -> Point {
  (@origin + point(at.x, at.y * @squash).rotate(@turn)) * @scale
}

// Returns corners on the unit circle, in order. Three are far apart, so that it has some width.
// The others may be bunched so tightly that only rounding tells them apart.
fn convex_outline(edit rng: Rng) -> List<Point> {
  first = rng.float()
  var turns: List<F64> = [first, first + 0.3, first + 0.6]
  for _ in 0..rng.below([4, 12, 60][rng.below(3)]) {
    beside = turns[rng.below(turns.size)]
    turns.push(beside + if rng.chance(0.5) { rng.float() } else { 1e-17.pow(rng.float()) })
  }

  turns
    .map(turn => turn.floor_mod(1.0))
    .sorted()
    .map(turn => point((tau * turn).cos(), (tau * turn).sin()))
}

// Returns the same path from another corner, and perhaps the other way around.
fn restarted(edit rng: Rng, path: [Point]) -> List<Point> {
  start = rng.below(path.size)
  turned = path[start..] + path[..start]
  if rng.chance(0.5) { turned.reversed() } else { turned }
}

test "a convex outline is accepted, however it's drawn" (seed: u32) {
  var rng = random.new(seed), path = List<Point>()
  frame = Frame.random(edit rng, 1e12)
  outline = convex_outline(edit rng).map(corner => frame.place(corner))
  for i, corner in outline {
    path.push(corner)
    if rng.chance(0.2) { path.push(corner) }
    if rng.chance(0.2) {
      path.push(corner.mix(outline[(i + 1) % outline.size], rng.float()))
    }
  }

  boundary = Boundary(restarted(edit rng, path))
  slack = promised_resolution(path)
  expect boundary.resolution == slack
  expect boundary.corners.all(corner => path.has(corner))
  expect boundary.area.is_near(shoelace_area(outline), slack * diameter(outline))
  expect boundary.area == shoelace_area(boundary.corners)
  expect Boundary(restarted(edit rng, boundary.corners)).corners == boundary.corners
}

test "a dent is refused as soon as it's deeper than the resolution" (seed: u32) {
  var rng = random.new(seed)
  frame = Frame.random(edit rng, 1e6)
  outline = ring(3 + rng.below(10), point(0.0, 0.0), 1.0).map(corner => frame.place(corner))
  at = rng.below(outline.size)
  (from, to) = (outline[at], outline[(at + 1) % outline.size])
  inward = (to - from).perpendicular().normalize_or_zero()
  for resolutions in [0.1, 0.8, 1.2, 10.0, 1e3] {
    dent =
      from.mix(to, 0.1 + 0.8 * rng.float()) + inward * resolutions * promised_resolution(outline)
    path = restarted(edit rng, outline[..at + 1] + [dent] + outline[at + 1..])
    if resolutions < 1.0 {
      expect Boundary(path).corners == Boundary(outline).corners
    } else {
      expect Boundary(path) fails :not_convex
    }
  }
}

test "a convex outline is refused with two corners swapped, or if it goes around twice" (
  seed: u32,
) {
  var rng = random.new(seed)
  frame = Frame.random(edit rng, 1e6)
  var path = ring(4 + rng.below(40), point(0.0, 0.0), 1.0).map(corner => frame.place(corner))
  expect Boundary(restarted(edit rng, path + path)) fails :not_convex

  // Swapping opposite corners of a quadrilateral would only reverse it.
  path.swap(0, if path.size == 4 { 1 } else { 1 + rng.below(path.size - 1) })
  expect Boundary(restarted(edit rng, path)) fails :not_convex
}

test "any boundary is divided by the rules" (seed: u32) {
  var rng = random.new(seed)
  frame = Frame.random(edit rng, 1e12)
  boundary = Boundary(convex_outline(edit rng).map(corner => frame.place(corner)))
  spread = [0.0, 0.01, 1.0][rng.below(3)] * frame.scale * frame.scale
  sites = List.filled_by(1 + rng.below(20), i => Site {
    label: "{i}",
    position: frame.place(point(rng.normal(), rng.normal())),
    weight: rng.float() * spread,
  })

  expect_power_diagram(boundary, divide(boundary, sites))
}

test "any boundary that isn't very thin is fitted" (seed: u32) {
  var rng = random.new(seed)
  frame = Frame.random(edit rng, 100.0)
  boundary = Boundary(convex_outline(edit rng).map(corner => frame.place(corner)))
  targets = scattered(edit rng)
    .map(each => Target { ..each, position: frame.place(each.position / 2.0 - point(1.0, 1.0)) })
  options = FitOptions { centering_rounds: rng.below(2) }
  expect_fitted(boundary, targets, options, fit(boundary, targets, options))
}
