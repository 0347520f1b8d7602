// Fits whose sites are at very uneven distances from each other.

import math { tau }
import random { Rng }
import ../cells { Boundary, FitOptions, Point, Target, fit }
import ./helpers/cell_checks { expect_fitted }
import ./helpers/inputs { Shape, point }

fn expect_met(boundary: Boundary, positions: [Point], options: FitOptions = FitOptions {}) {
  targets = List.filled_by(positions.size, i => {
    Target { label: "{i}", position: positions[i], share: F64(1 + i * 7 % 10) }
  })

  expect_fitted(boundary, targets, options, fit(boundary, targets, options))
}

fn grid(side: Int, corner: Point, step: F64) -> List<Point> {
  List.filled_by(side * side, i => corner + point(F64(i % side), F64(i / side)) * step)
}

// Returns points in a square of this width.
fn cloud(edit rng: Rng, count: Size, corner: Point, width: F64) -> List<Point> {
  List.filled_by(count, _ => corner + point(rng.float(), rng.float()) * width)
}

fn any_direction(edit rng: Rng) -> Point {
  angle = tau * rng.float()
  point(angle.cos(), angle.sin())
}

test "a field on a map is fitted, though one site was left at the map's origin" {
  corner = point(500_000.0, 5_000_000.0)
  field = Boundary(Boundary.rectangle(50.0, 50.0).corners.map(at => corner + at))
  positions = grid(5, corner + point(5.0, 5.0), 10.0) + [point(0.0, 0.0)]
  expect_met(field, positions)
}

test "a round of centering separates a tight cluster" {
  positions = grid(3, point(0.1, 0.1), 0.4) + grid(6, point(0.3, 0.3), 1e-12)
  expect_met(Boundary.rectangle(1.0, 1.0), positions, FitOptions { centering_rounds: 1 })
}

test "two sites that only rounding tells apart are fitted where they are" {
  positions = grid(3, point(0.3, 0.3), 0.3) + [point(0.2 + 0.4, 0.6)]
  expect_met(Boundary.rectangle(1.0, 1.0), positions)
}

test "sites are fitted, though a few are up to a million away" (shape: Shape, seed: u32) {
  var rng = random.new(seed)
  near = cloud(edit rng, 2 + rng.below(20), point(0.0, 0.0), 4.0)
  far = List.filled_by(1 + rng.below(3), _ => any_direction(edit rng) * 1e6.pow(rng.float()))
  expect_met(shape.boundary(), near + far, FitOptions { centering_rounds: rng.below(2) })
}

test "a round of centering separates several clusters" (shape: Shape, seed: u32) {
  var rng = random.new(seed), positions = List<Point>()
  for corner in cloud(edit rng, 2 + rng.below(3), point(0.0, 0.0), 4.0) {
    positions.extend(cloud(edit rng, 1 + rng.below(12), corner, 1e-10.pow(rng.float())))
  }

  expect_met(shape.boundary(), positions, FitOptions { centering_rounds: 1 })
}

test "a pair of sites is fitted, however close they are" (shape: Shape, seed: u32) {
  var rng = random.new(seed)
  others = cloud(edit rng, 2 + rng.below(20), point(0.0, 0.0), 4.0)
  twin = others[0] + any_direction(edit rng) * 1e-15.pow(rng.float())
  expect_met(shape.boundary(), others + [twin])
}

// The cluster is at the origin, where floats can make it as tight as 1e-40.
test "one tight cluster is fitted where it is" (shape: Shape, seed: u32) {
  var rng = random.new(seed)
  others = cloud(edit rng, 1 + rng.below(10), point(-2.0, -2.0), 6.0)
  cluster = cloud(edit rng, 2 + rng.below(20), point(0.0, 0.0), 1e-40.pow(rng.float()))
  expect_met(shape.boundary(), others + cluster)
}

test "a cluster is solved for, though its changes of weight are 1e-38 of the others'" {
  positions = [
    point(2.4634118118128256, 0.0022273999650095355),
    point(1.0413702806168006, -1.8367032009140078),
    point(2.5548914925171013, -1.6655096754218832),
    point(-1.022390411413323, 0.9116462315987364),
    point(1.4896899252336757, -0.1747899696510291),
    point(3.6633548537433933, 0.3611957424326775),
    point(1.5692033833431047, -0.9224499069909426),
    point(2.9060623883401604, -0.7192481583252814),
    point(1.3740021771843383, 0.5295782567224041),
    point(1.5444259915556097e-38, 7.116139461146559e-41),
    point(1.1585031860378095e-38, 8.028083981504062e-39),
    point(1.3929936649779352e-38, 1.7435942350142257e-40),
    point(1.3391955860357197e-38, 1.384490024523356e-38),
    point(1.7226934723219277e-38, 1.874998182370559e-38),
    point(4.402070337914069e-40, 9.824800847992507e-39),
    point(2.710610067764499e-38, 1.548357749112713e-38),
    point(1.974586903252911e-38, 2.1867590964445945e-38),
    point(2.681040941205032e-38, 1.5240314995950185e-38),
    point(1.8032609851797752e-38, 1.6820773304453863e-38),
    point(2.5057573478394785e-38, 2.5219842580068875e-38),
  ]

  expect_met(Shape.triangle.boundary(), positions)
}
