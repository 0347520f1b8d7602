// Chooses the weights that tuning starts from.

import ../boundary { Boundary }
import ../geometry/exact { Point, Seed }
import ../geometry/polygons
import ./newton { Goal, Trial, are_at }

// Returns a trial in which every cell has some area, unless rounding prevents it.
pub fn cold(goal: Goal, positions: [Point]) -> Trial {
  require goal.targets.size == positions.size
  claim are_at(result.seeds, positions)

  plain = Trial(goal.boundary, positions.map(position => Seed { position, weight: 0.0 }))
  if positions.all(position => position == positions[0]) { return plain }
  better(goal, plain, Trial(goal.boundary, spread_out(goal.boundary, positions)))
}

// The same, for seeds that have just moved to their cells' centers. Their old weights are nearly
// right, but may squeeze out a small cell, so they're scaled down until none is lost.
pub fn warm(goal: Goal, seeds: [Seed]) -> Trial {
  require goal.targets.size == seeds.size
  claim result.seeds.size == seeds.size

  for scale in [1.0, 0.9, 0.5] {
    trial = Trial(goal.boundary, seeds.map(seed => Seed { ..seed, weight: seed.weight * scale }))
    if trial.has_every_cell() { return trial }
  }

  cold(goal, seeds.map(seed => seed.position))
}

fn better(goal: Goal, take a: Trial, take b: Trial) -> Trial {
  require goal.targets.size == a.seeds.size == b.seeds.size

  if a.has_every_cell() != b.has_every_cell() {
    return if a.has_every_cell() { a } else { b }
  }

  if a.misfit(goal) <= b.misfit(goal) { a } else { b }
}

// Returns seeds with the cells that unweighted sites would have, if they were all moved and scaled
// to just fit inside the boundary. Each such site is in its own cell, so none is empty.
fn spread_out(boundary: Boundary, positions: [Point]) -> List<Seed> {
  require not positions.is_empty()

  center = polygons.center(boundary.corners) else never
  (low, high) = polygons.bounds(positions)
  middle = (low + high) / 2.0
  extent = (high - low).max_abs_component()
  size = largest_fit(boundary, center, positions.map(position => (position - middle) / extent))

  positions.map(position => {
    offset = position - middle
    weight = offset.dot(offset + (middle - center) * 2.0 - offset / extent * size)
    Seed { position, weight }
  })
}

// Returns the most that the offsets from the center can be multiplied by, and stay in the boundary.
fn largest_fit(boundary: Boundary, center: Point, offsets: [Point]) -> F64 {
  var size = F64.infinity()
  for i, corner in boundary.corners {
    side = boundary.corners[(i + 1) % boundary.corners.size] - corner
    room = side.cross(center - corner)
    for offset in offsets {
      reach = offset.cross(side)
      if reach > 0.0 { size = min(size, room / reach) }
    }
  }

  size
}
