// The sites that a fit is tuning, with their goal and their cells so far. leaving_out.stet says
// which sites it gives up on, and when.

import math
import ../boundary { Boundary }
import ../geometry/exact { Point }
import ../geometry/ordering
import ./centering
import ./leaving_out
import ./newton { Goal, Trial }
import ./start

// A site that has a share, and its index in the caller's list.
pub data Member { index: Size, position: Point, share: F64 }

// The goal divides the boundary among the members alone, and each has a seed in the trial.
pub type Tuning {
  pub readonly members: List<Member>,
  pub readonly goal: Goal,
  pub readonly trial: Trial,
}
  claim @members.size > 0 and @goal.targets.size == @members.size
  claim newton.are_at(@trial.seeds, @members.map(member => member.position))

pub spec fn are_among(members: [Member], all: [Member]) -> Bool {
  every member in members {
    any other in all { identical(other, member) }
  }
}

pub fn Tuning.new(
  boundary: Boundary,
  tolerance: F64,
  given: [Member],
  will_center: Bool,
) -> Tuning {
  require not given.is_empty()
  claim are_among(result.members, given)

  var tuning = cold(boundary, tolerance, given)
  if leaving_out.without_hopeless_sites(tuning, will_center) is some(kept) { tuning.restart(kept) }
  if leaving_out.without_undrawable_shares(tuning) is some(kept) { tuning.restart(kept) }
  tuning
}

fn cold(take boundary: Boundary, tolerance: F64, given: [Member]) -> Tuning {
  require not given.is_empty()
  claim are_among(result.members, given) and result.members.size == given.size

  members = ordering.along_curve(given.map(member => member.position)).map(at => given[at])
  targets = fractions_of_total(members.map(member => member.share))
  goal = Goal { boundary, targets, tolerance }
  Tuning { members, goal, trial: start.cold(goal, members.map(member => member.position)) }
}

pub fn fractions_of_total(shares: [F64]) -> List<F64> {
  require not shares.is_empty()

  // The plain total could overflow.
  largest = shares.max() else never
  scaled = shares.map(share => share / largest)
  total = math.exact_sum(scaled)
  scaled.map(share => share / total)
}

// Does a round of centering, and returns the number of steps that it took.
pub fn Tuning.center(edit self, max_steps: Size) -> Size {
  claim result <= max_steps and @members.size == old @members.size
  claim every at, member in @members { member.index == (old @members)[at].index }

  steps = centering.round(edit @trial, @goal, max_steps)
  for at, seed in @trial.seeds { @members[at].position = seed.position }
  steps
}

// Tunes the weights, and returns the number of steps that it took. If that stalls with a large
// cell off its target, it starts again without the members that may be to blame.
pub fn Tuning.settle(edit self, max_steps: Size) -> Size {
  claim result <= max_steps and are_among(@members, old @members)

  // Each pass but the last leaves out a member.
  var steps = 0
  for _ in 0..@members.size {
    steps += newton.tune(edit @trial, @goal, max_steps - steps)
    if steps == max_steps or not leaving_out.has_large_cell_off(self) { break }

    kept = leaving_out.without_farthest_sites(self)
      else leaving_out.without_doubtful_shares(self)
      else break
    @restart(kept)
  }

  steps
}

// Tunes the weights to this tolerance from now on, and returns the number of steps that it took.
pub fn Tuning.aim_for(edit self, tolerance: F64, max_steps: Size) -> Size {
  claim result <= max_steps and identical(@members, old @members)

  @goal.tolerance = tolerance
  newton.tune(edit @trial, @goal, max_steps)
}

// Starts again from nothing, with just these members.
fn Tuning.restart(edit self, kept: [Member]) {
  require not kept.is_empty()
  claim are_among(@members, kept)

  self = cold(@goal.boundary, @goal.tolerance, kept)
}
