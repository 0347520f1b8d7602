import math { pi }
import random
import ../cells { Boundary, Site, divide }
import ./helpers/cell_checks { expect_power_diagram }
import ./helpers/inputs { Shape, point, ring, site }

fn areas(sites: [Site]) -> List<F64> {
  divide(Boundary.rectangle(4.0, 4.0), sites).map(cell => cell.area())
}

fn neighbors(sites: [Site]) -> List<List<Size>> {
  divide(Boundary.rectangle(4.0, 4.0), sites).map(cell => cell.neighbors)
}

test "a weight pushes a straight border away" {
  found = divide(Boundary.rectangle(4.0, 2.0), [site(1.0, 1.0, 2.0), site(3.0, 1.0)])
  expect found[0].corners == [point(0.0, 0.0), point(2.5, 0.0), point(2.5, 2.0), point(0.0, 2.0)]
  expect found[1].area() == 3.0 and found[1].center() == point(3.25, 1.0)
}

test "a lone site gets the whole boundary, wherever it is" {
  boundary = each(Shape.all).boundary()
  expect divide(boundary, [site(-1e100, 7.0, -1e300)])[0].corners == boundary.corners
}

test "a site that wins nothing still gets a result" {
  sites = [site(1.0, 2.0), site(2.0, 2.0, -9.0), site(3.0, 2.0), site(50.0, 2.0)]
  found = divide(Boundary.rectangle(4.0, 4.0), sites)
  expect found.map(cell => cell.site) == sites
  expect found.map(cell => cell.is_empty()) == [false, true, false, true]
  expect found[1].area() == 0.0 and found[1].center() is none
}

test "of the sites at one position, the first of the heaviest gets the cell" {
  expect areas([site(1.0, 1.0), site(1.0, 1.0, 1.0), site(1.0, 1.0, 1.0)]) == [0.0, 16.0, 0.0]
  expect areas([site(0.0, 1.0), site(-0.0, 0.0), site(-0.0, 1.0)]) == [14.0, 2.0, 0.0]
}

test "a cell that's thinner than rounding is empty" {
  expect areas([site(1.0, 2.0), site(2.0, 2.0, -1.0 + 1e-14), site(3.0, 2.0)]) == [8.0, 0.0, 8.0]
}

// The square's resolution is 4e-14, and the middle cell is as wide as its site's weight is over -1.
test "a cell is kept as soon as it's wider than the resolution" {
  resolutions = each(0.5, 0.9, 1.1, 2.0, 10.0, 1000.0)
  middle = site(2.0, 2.0, -1.0 + resolutions * 4e-14)
  found = areas([site(1.0, 2.0), middle, site(3.0, 2.0)])
  expect found[1].is_near(if resolutions < 1.0 { 0.0 } else { 4.0 * resolutions * 4e-14 }, 1e-14)
}

test "extreme numbers are handled" {
  expect areas([site(1.0, 1.0, F64.min_value()), site(2.0, 1.0, F64.max_value())]) == [0.0, 16.0]
  expect areas([site(0.0, 1.0), site(5e-324, 1.0)]) == [0.0, 16.0]
  expect areas([site(1.0, 0.0), site(1.0 + F64.epsilon(), 0.0)]) == [4.0, 12.0]
}

test "distant sites still meet at one point" {
  // Each weight makes its site's power exactly 0 at the meeting point.
  meeting = point(1.0, 3.0)
  positions = [point(3e7, 1e7 + 1.0), point(-2e7, 3e7 + 7.0), point(-1e7, -5e7 + 3.0)]
  sites = positions.map(p => site(p.x, p.y, (p - meeting).length_squared()))
  for cell in divide(Boundary.rectangle(4.0, 4.0), sites) {
    expect cell.corners.any(corner => (corner - meeting).length() < 1e-14)
  }
}

test "cells that only meet at a point aren't neighbors" {
  sites = [site(0.1, 0.3), site(0.7, 0.3), site(0.1, 2.9), site(0.7, 2.9)]
  expect neighbors(sites) == [[1, 2], [0, 3], [0, 3], [1, 2]]
}

// The first two cells share a border that's as long as their sites' weight.
test "a border counts as soon as it's longer than four times the resolution" {
  resolutions = each(0.5, 3.5, 4.5, 10.0, 100.0, 1e4, 1e8)
  weight = resolutions * 4e-14
  across = each(point(1.0, 0.0), point(0.0, 1.0), point(0.6, 0.8), point(1.0, -1.0) / 2.0.sqrt())
  along = across.perpendicular()
  sites = [(across, weight), (-across, weight), (along, 0.0), (-along, 0.0)].map(
    ((offset, heft)) => site(2.0 + offset.x, 2.0 + offset.y, heft)
  )

  expect neighbors(sites)
    == if resolutions < 4.0 {
      [[2, 3], [2, 3], [0, 1], [0, 1]]
    } else {
      [[1, 2, 3], [0, 2, 3], [0, 1], [0, 1]]
    }
}

test "cells whose border is outside the boundary aren't neighbors" {
  expect neighbors([site(1.0, 0.1), site(2.0, 0.2), site(3.0, 0.1)]) == [[1], [0, 2], [1]]
}

test "the cells on each side of a vanished one are neighbors" {
  squeezed = site(2.0, 2.0, -1.0 + each(-1e-14, 0.0, 1e-14))
  expect neighbors([site(1.0, 2.0), squeezed, site(3.0, 2.0)]) == [[2], [], [0]]
}

test "two sites that rounding barely separates both border the cell across from them" {
  sites = [site(1.0, 1.0), site(1.0 + F64.epsilon(), 1.0), site(1.0, 3.0)]
  expect neighbors(sites) == [[1, 2], [0, 2], [0, 1]]
}

test "bad sites are named" {
  expect areas([]) fails :no_sites
  expect areas([site(1.0, 1.0), site(each(F64.nan(), 2e100), 1.0)]) fails :bad_position(1)
  expect areas([site(1.0, 1.0, each(F64.nan(), F64.infinity()))]) fails :bad_weight(0)

  (good, far, heavy) = (site(1.0, 1.0), site(1.0, 2e100), site(2.0, 1.0, F64.infinity()))
  expect areas([good, good, far, good]) fails :bad_position(2)
  expect areas([good, good, heavy, good]) fails :bad_weight(2)
}

// A coarse lattice is full of ties, which are exact for steps of 1 and blurred for steps of 0.7.
test "sites on a lattice obey the rules" (
  shape: Shape,
  is_blurred: Bool,
  picks: List<(u8, u8, u8)>,
) {
  if picks.is_empty() { return }
  step = if is_blurred { 0.7 } else { 1.0 }
  sites = picks.map(((x, y, weight)) => {
    site(step * F64(x % 7) - 1.0, step * F64(y % 7) - 1.0, step * step * F64(weight % 4))
  })

  expect_power_diagram(shape.boundary(), divide(shape.boundary(), sites))
}

test "scattered sites obey the rules, at any scale and offset" (shape: Shape, seed: u32) {
  var rng = random.new(seed)
  scale = [1e-90, 1.0, 1e90][rng.below(3)]
  origin = point(1.0, -3.0) * [0.0, 1e6][rng.below(2)]
  spread = [0.0, 0.3, 10.0][rng.below(3)]
  boundary = Boundary(shape.boundary().corners.map(corner => (origin + corner) * scale))
  sites = List.filled_by(1 + rng.below(40), _ => {
    position = (origin + point(rng.float() * 6.0 - 1.0, rng.float() * 6.0 - 1.0)) * scale
    site(position.x, position.y, rng.float() * spread * scale * scale)
  })

  expect_power_diagram(boundary, divide(boundary, sites))
}

test "sites on a circle obey the rules" {
  boundary = each(Shape.all).boundary()
  sites = ring(60, point(2.0, 2.0), 1.0).map(position => site(position.x, position.y))
  expect_power_diagram(boundary, divide(boundary, sites))
}

test "a site in the middle of a ring borders all of it" {
  count = 1000
  sites = ring(count, point(2.0, 2.0), 1.0).map(at => site(at.x, at.y)) + [site(2.0, 2.0)]
  found = divide(Boundary.rectangle(4.0, 4.0), sites)
  expect found[count].area().is_near(F64(count) * (pi / F64(count)).tan() / 4.0, 1e-12)
  expect found[count].neighbors == List<Size>.filled_by(count, i => i)
  for i in 0..count {
    expect found[i].neighbors == [(i + 1) % count, (i + count - 1) % count, count][..].sorted()
  }
}

test "a short border is found, though it leaves no corner on the larger cell" {
  sites = [
    site(2.0000000000000004, 1.0),
    site(1.0, 0.0, 3.0),
    site(2.0, 0.9999999999777145),
    site(3.0, 3.0000000000000004, 3.9999999999999543),
  ]

  expect divide(Shape.disk.boundary(), sites)[0].neighbors == [1, 2, 3]
}
