// Chooses the weights that tuning starts from.

import vectors { vec2 }
import ../boundary { Boundary }
import ../geometry/exact { Point, Seed }
import ../geometry/ordering
import ../geometry/polygons
import ./newton { Goal, Trial, are_at }

// Returns a trial in which every cell has some area, unless rounding prevents it.
pub fn cold(goal: Goal, positions: [Point]) -> Trial {
  require goal.targets.size == positions.size
  claim are_at(result.seeds, positions)

  plain = Trial(goal.boundary, positions.map(position => Seed { position, weight: 0.0 }))
  if positions.size < 2 { return plain }
  better(goal, plain, Trial(goal.boundary, spread_out(goal.boundary, positions)))
}

// The same, for seeds that have just moved to their cells' centers. Their old weights are nearly
// right, but may squeeze out a small cell, so they're scaled down until none is lost.
pub fn warm(goal: Goal, seeds: [Seed]) -> Trial {
  require goal.targets.size == seeds.size
  claim result.seeds.size == seeds.size

  for scale in [1.0, 0.9, 0.5] {
    trial = Trial(goal.boundary, seeds.map(seed => Seed { ..seed, weight: seed.weight * scale }))
    if trial.has_every_cell() { return trial }
  }

  cold(goal, seeds.map(seed => seed.position))
}

// A cell only grows a few times over in a step, so the smallest one decides how many are needed.
fn better(goal: Goal, take a: Trial, take b: Trial) -> Trial {
  require goal.targets.size == a.seeds.size == b.seeds.size

  if (a.smallest_area(), -a.misfit(goal)) >= (b.smallest_area(), -b.misfit(goal)) { a } else { b }
}

// Returns seeds whose cells are spread over the boundary, however bunched or distant the sites are.
// It lays a grid along the boundary, with a column and a row for each site, in the order that they
// stand in. Each site wins at least the box where its own two cross, so no cell is empty.
fn spread_out(boundary: Boundary, positions: [Point]) -> List<Seed> {
  require positions.size >= 2

  // Sites that are close together need the finest weights, so theirs are kept near 0.
  anchor = most_crowded(positions)
  axis = longest_side(boundary).normalize_or_zero()
  places = positions.map(position => seen_along(axis, position - positions[anchor]))
  columns = ordering.ranks(places.map(place => (place.x, place.y)))
  rows = ordering.ranks(places.map(place => (place.y, place.x)))

  // The grid has the boundary's proportions, and the middles of those boxes just fit inside it.
  center = polygons.center(boundary.corners) else never
  (low, high) = polygons.bounds(boundary.corners.map(corner => seen_along(axis, corner - center)))
  shape = (high - low) / (high - low).max_abs_component()
  half = F64(positions.size) / 2.0
  middles = List.filled_by(positions.size, i => {
    (vec2(F64(columns[i]) + 0.5 - half, F64(rows[i]) + 0.5 - half) * shape).rotate(axis)
  })

  box = shape * largest_fit(boundary, center, middles)
  start = seen_along(axis, center - positions[anchor]) - box * half
  across = weights_on_line(places.map(place => place.x), columns, anchor, start.x, box.x)
  up = weights_on_line(places.map(place => place.y), rows, anchor, start.y, box.y)
  List.filled_by(positions.size, i => Seed { position: positions[i], weight: across[i] + up[i] })
}

// Returns one of the closest two sites, among those that are next to each other in x or in y.
fn most_crowded(positions: [Point]) -> Size {
  require not positions.is_empty()
  claim result < positions.size

  var found = 0, least = F64.infinity()
  for axis in [vec2(1.0, 0.0), vec2(0.0, 1.0)] {
    order = ordering.indexes(positions.size)
      .sorted_by(i => (axis.dot(positions[i]), axis.cross(positions[i])))
    for at in 1..order.size {
      gap = (positions[order[at]] - positions[order[at - 1]]).max_abs_component()
      if gap < least { (found, least) = (order[at], gap) }
    }
  }

  found
}

fn longest_side(boundary: Boundary) -> Point {
  corners = boundary.corners
  sides = List.filled_by(corners.size, i => corners[(i + 1) % corners.size] - corners[i])
  sides.max_by(side => side.length()) else never
}

// Returns how far the offset goes along the axis, and how far to its left.
fn seen_along(axis: Point, offset: Point) -> Point { vec2(axis.dot(offset), axis.cross(offset)) }

// Returns the weights with which sites on a line each win a stretch of this width, in order of rank
// from `start`. The anchor's is 0.
// allow(slow-guard): It's one pass, and importers would prove a `proved require` again.
fn weights_on_line(
  places: [F64],
  ranks: [Size],
  anchor: Size,
  start: F64,
  width: F64,
) -> List<F64> {
  require ranks.size == places.size and anchor < ranks.size and ranks.all(rank => rank < ranks.size)
  claim result.size == places.size

  var sorted = List.filled(places.size, 0.0), weights = List.filled(places.size, 0.0)
  for i, rank in ranks { sorted[rank] = places[i] }
  for rank in ranks[anchor] + 1..places.size {
    border = start + F64(rank) * width
    weights[rank] = weights[rank - 1] + lead(sorted[rank], sorted[rank - 1], border)
  }

  for rank in reverse 0..ranks[anchor] {
    border = start + F64(rank + 1) * width
    weights[rank] = weights[rank + 1] + lead(sorted[rank], sorted[rank + 1], border)
  }

  ranks.map(rank => weights[rank])
}

// How much heavier than its rival a site on a line has to be, for them to meet at the border.
fn lead(place: F64, rival: F64, border: F64) -> F64 {
  (place - rival) * ((place - border) + (rival - border))
}

// Returns the most that the offsets from the center can be multiplied by, and stay in the boundary.
fn largest_fit(boundary: Boundary, center: Point, offsets: [Point]) -> F64 {
  var size = F64.infinity()
  for i, corner in boundary.corners {
    side = boundary.corners[(i + 1) % boundary.corners.size] - corner
    room = side.cross(center - corner)
    for offset in offsets {
      reach = offset.cross(side)
      if reach > 0.0 { size = min(size, room / reach) }
    }
  }

  size
}
