// The sites that a fit is tuning, with their goal and their cells so far. Newton's method moves all
// the weights together, so a site that can't get its area holds back the rest, and is left out.

import math
import ../boundary { Boundary }
import ../geometry/exact { Point }
import ../geometry/ordering
import ../geometry/polygons
import ./centering
import ./newton { Goal, Trial }
import ./start

// A share under this fraction of the total is too small to draw. It's about a float's precision.
const least_fraction = 1e-16

// One under this fraction may be too, if its cell has to be a strip or is far from the origin.
const doubtful_fraction = 1e-9

// A site may be too far away for its cell to be tuned, if it's this many times the square root of
// the boundary's area from it.
const doubtful_distance = 1e6

// From this many times the boundary's length away, the finest change of a site's weight moves its
// border past the whole boundary.
const hopeless_distance = 1e18

// A site that has a share, and its index in the caller's list.
pub data Member { index: Size, position: Point, share: F64 }

// The goal divides the boundary among the members alone, and each has a seed in the trial.
pub type Tuning {
  pub readonly members: List<Member>,
  pub readonly goal: Goal,
  pub readonly trial: Trial,
}
  claim @members.size > 0 and @goal.targets.size == @members.size
  claim newton.are_at(@trial.seeds, @members.map(member => member.position))

pub spec fn are_among(members: [Member], all: [Member]) -> Bool {
  every member in members {
    any other in all { identical(other, member) }
  }
}

pub fn Tuning.new(
  boundary: Boundary,
  tolerance: F64,
  given: [Member],
  will_center: Bool,
) -> Tuning {
  require not given.is_empty()
  claim are_among(result.members, given)

  // The sites that are out of reach go first, so that their shares don't make others look tiny.
  var tuning = cold(boundary, tolerance, given)
  _ = tuning.keep(tuning.within_reach(will_center))
  _ = tuning.keep(tuning.goal.targets.map(fraction => is_drawable(fraction)))
  tuning
}

pub fn is_drawable(fraction: F64) -> Bool { fraction >= least_fraction }

fn cold(take boundary: Boundary, tolerance: F64, given: [Member]) -> Tuning {
  require not given.is_empty()
  claim are_among(result.members, given) and result.members.size == given.size

  members = ordering.along_curve(given.map(member => member.position)).map(at => given[at])
  targets = fractions_of_total(members.map(member => member.share))
  goal = Goal { boundary, targets, tolerance }
  Tuning { members, goal, trial: start.cold(goal, members.map(member => member.position)) }
}

pub fn fractions_of_total(shares: [F64]) -> List<F64> {
  require not shares.is_empty()

  // The plain total could overflow.
  largest = shares.max() else never
  scaled = shares.map(share => share / largest)
  total = math.exact_sum(scaled)
  scaled.map(share => share / total)
}

// Does a round of centering, and returns the number of steps that it took.
pub fn Tuning.center(edit self, max_steps: Size) -> Size {
  claim result <= max_steps and @members.size == old @members.size
  claim every at, member in @members { member.index == (old @members)[at].index }

  steps = centering.round(edit @trial, @goal, max_steps)
  for at, seed in @trial.seeds { @members[at].position = seed.position }
  steps
}

// Tunes the weights, and returns the number of steps that it took. If that stalls with a visible
// cell off its target, it starts again without the members that may be to blame.
pub fn Tuning.settle(edit self, max_steps: Size) -> Size {
  claim result <= max_steps and are_among(@members, old @members)

  // Each pass but the last leaves out a member.
  var steps = 0
  for _ in 0..@members.size {
    steps += newton.tune(edit @trial, @goal, max_steps - steps)
    is_spoiled = @trial.worst_error(@goal, least_target: doubtful_fraction) > @goal.tolerance
    if steps == max_steps or not is_spoiled { break }

    is_large = @goal.targets.map(fraction => fraction >= doubtful_fraction)
    if not @keep(@without_farthest()) and not @keep(is_large) { break }
  }

  steps
}

// Tunes the weights to this tolerance from now on, and returns the number of steps that it took.
pub fn Tuning.aim_for(edit self, tolerance: F64, max_steps: Size) -> Size {
  claim result <= max_steps and identical(@members, old @members)

  @goal.tolerance = tolerance
  newton.tune(edit @trial, @goal, max_steps)
}

// Starts again with just the members that are marked, unless that's all or none of them. Returns
// whether it did.
fn Tuning.keep(edit self, is_kept: [Bool]) -> Bool {
  require is_kept.size == @members.size
  claim are_among(@members, old @members)

  kept = ordering.indexes(@members.size).filter(at => is_kept[at]).map(at => @members[at])
  if kept.is_empty() or kept.size == @members.size { return false }
  self = cold(@goal.boundary, @goal.tolerance, kept)
  true
}

// Marks all but the hopeless sites, so that the rest are tuned while they're centered. If rounding
// happens to give one a cell, the fit may still succeed, so they all stay for now.
fn Tuning.within_reach(self, will_center: Bool) -> List<Bool> {
  (low, high) = polygons.bounds(@goal.boundary.corners)
  limit = hopeless_distance * (high - low).length()
  is_near = @distances().map(distance => distance <= limit)
  is_lucky = if will_center {
    ordering.indexes(@members.size).any(at => not is_near[at] and @trial.has_cell(at))
  } else {
    @trial.has_every_cell()
  }

  is_near.map(each => each or is_lucky)
}

// Marks all but the farthest of the doubtful sites. The nearer ones may do well without those.
fn Tuning.without_farthest(self) -> List<Bool> {
  distances = @distances()
  farthest = distances.max() else never
  limit = max(doubtful_distance * @goal.boundary.area.sqrt(), farthest / 10.0)
  distances.map(distance => distance <= limit)
}

// Returns how far each member is from the upright box around the boundary.
fn Tuning.distances(self) -> List<F64> {
  (low, high) = polygons.bounds(@goal.boundary.corners)
  @members.map(member => (member.position - member.position.max(low).min(high)).length())
}
