// Chooses the positions that a group's children start from.

import ../boundary { Boundary }
import ../geometry/exact { Point }
import ../geometry/polygons

// Turning by this fraction of a circle never comes back near an earlier direction.
const golden_turn = 0.3819660112501051

// Returns a position inside the boundary for each share. They lie like a sunflower's seeds,
// stretched to the boundary's shape, and each has room around it in proportion to its share.
pub fn positions(boundary: Boundary, shares: [F64]) -> List<Point> {
  claim result.size == shares.size

  center = polygons.center(boundary.corners) else never
  spokes = boundary.corners.map(corner => corner - center)
  slices = List.filled_by(spokes.size, i => spokes[i].cross(spokes[(i + 1) % spokes.size]))
  turns = running_fractions(slices)
  rings = running_fractions(shares)
  List.filled_by(shares.size, i => {
    // Directions are measured by the area that they sweep, so that a long boundary fills evenly.
    turn = ((F64(i) + 0.5) * golden_turn) % 1.0
    side = turns[1..spokes.size].partition_point(start => start <= turn)
    along = (turn - turns[side]) / (turns[side + 1] - turns[side])
    edge = spokes[side].mix(spokes[(side + 1) % spokes.size], along)
    center + edge * ((rings[i] + rings[i + 1]) / 2.0).sqrt()
  })
}

// Returns the fraction of the total that comes before each amount, and then 1.
fn running_fractions(amounts: [F64]) -> List<F64> {
  claim result.size == amounts.size + 1

  var total = 0.0, sums: List<F64> = [0.0]
  for amount in amounts {
    total += amount
    sums.push(total)
  }

  sums.map(sum => sum / total)
}
