// The straight border between two seeds, where their powers are equal.

import math { ExactSum }
import ./exact { Point, Seed }

// The points whose dot product with `normal` is `offset`. The normal points toward the rival, and
// its larger component is 1 or -1. The offset may be infinite.
pub type Border { normal: Point, offset: F64 }

// The seeds have to be at different positions. Swapping them gives exactly the same line, so the
// cells on its two sides agree.
pub fn Border.between(owner: Seed, rival: Seed, resolution: F64) -> Border {
  gap = rival.position - owner.position
  span = gap.max_abs_component()
  normal = gap / span
  middle = (owner.position + rival.position) / 2.0

  // For seeds that are far from the boundary, the terms are huge and nearly cancel.
  if normal.abs().dot(middle.abs()) * F64.epsilon() > resolution / 16.0 {
    return Border { normal, offset: power_gap_at_origin(owner, rival) / span / 2.0 }
  }

  Border { normal, offset: normal.dot(middle) + (owner.weight - rival.weight) / span / 2.0 }
}

fn power_gap_at_origin(owner: Seed, rival: Seed) -> F64 {
  var sum = ExactSum.new()
  sum.add_product(rival.position.x, rival.position.x)
  sum.add_product(rival.position.y, rival.position.y)
  sum.add(-rival.weight)
  sum.add_product(-owner.position.x, owner.position.x)
  sum.add_product(-owner.position.y, owner.position.y)
  sum.add(owner.weight)
  sum.value()
}

// How far a point is on the rival's side. It's between 1 and 1.42 times the distance.
fn Border.excess(self, point: Point) -> F64 { @normal.dot(point) - @offset }

// Replaces the contents of `kept` with the part of the outline that's on the owner's side.
pub fn Border.clip(self, outline: [Point], edit kept: List<Point>) {
  kept.clear()
  var from = outline.last() else return
  var before = @excess(from)
  for to in outline {
    after = @excess(to)
    if (before < 0.0 and after > 0.0) or (before > 0.0 and after < 0.0) {
      kept.push(from.mix(to, before / (before - after)))
    }

    if after <= 0.0 { kept.push(to) }
    from = to
    before = after
  }
}

// Returns the length of border that the two polygons both lie along, or none if they're apart or
// only meet at a point.
pub fn Border.shared_length(self, a: [Point], b: [Point], resolution: F64) -> F64? {
  @overlap(@touch(a, resolution), @touch(b, resolution), resolution)
}

// The same, given where each polygon touches the border.
pub fn Border.overlap(self, first: Touch, second: Touch, resolution: F64) -> F64? {
  // A shared border ends at a corner of one polygon or the other. It may not be a corner of both,
  // since rounding can erase one that's almost flat.
  var shared = Span {}
  for end in [first.corners.start, first.corners.end, second.corners.start, second.corners.end] {
    if first.sides.has(end) and second.sides.has(end) { shared.add(end) }
  }

  length = (shared.end - shared.start) / @normal.length()
  if length > slack_for(resolution) { length } else { none }
}

// A corner may have been merged with a nearby one, and so be a little off the line.
fn slack_for(resolution: F64) -> F64 { 4.0 * resolution }

// A range of positions along a border. It starts out empty.
type Span { start: F64 = F64.infinity(), end: F64 = -F64.infinity() }

fn Span.has(self, position: F64) -> Bool { @start <= position <= @end }

fn Span.add(edit self, position: F64) {
  @start = min(@start, position)
  @end = max(@end, position)
}

// Where a polygon's corners are on a border, and the wider range where any of its outline is.
pub type Touch { corners: Span = Span {}, sides: Span = Span {} }

pub fn Touch.is_empty(self) -> Bool { @corners.start > @corners.end }

pub fn Border.touch(self, polygon: [Point], resolution: F64) -> Touch {
  claim polygon.size > 0 or result.is_empty()

  slack = slack_for(resolution)
  var touch = Touch {}
  for i, corner in polygon {
    gap = @excess(corner).abs()
    if gap > slack { continue }

    touch.corners.add(@normal.cross(corner))
    touch.sides.add(@normal.cross(corner))
    for next in [polygon[(i + 1) % polygon.size], polygon[(i + polygon.size - 1) % polygon.size]] {
      next_gap = @excess(next).abs()
      if next_gap > slack {
        touch.sides.add(@normal.cross(corner.mix(next, (slack - gap) / (next_gap - gap))))
      }
    }
  }

  touch
}
