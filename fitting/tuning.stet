// The sites that a fit is tuning, with their goal and their cells so far.

import math
import ../boundary { Boundary }
import ../geometry/exact { Point }
import ../geometry/ordering
import ./centering
import ./newton { Goal, Trial }
import ./start

// A site that has a share, and its index in the caller's list.
pub data Member { index: Size, position: Point, share: F64 }

// The goal divides the boundary among the members, and each has a seed in the trial.
pub type Tuning {
  pub readonly members: List<Member>,
  pub readonly goal: Goal,
  pub readonly trial: Trial,
}
  claim @members.size > 0 and @goal.targets.size == @members.size
  claim newton.are_at(@trial.seeds, @members.map(member => member.position))

pub spec fn are_among(members: [Member], all: [Member]) -> Bool {
  every member in members {
    any other in all { identical(other, member) }
  }
}

pub fn Tuning.new(boundary: Boundary, tolerance: F64, given: [Member]) -> Tuning {
  require not given.is_empty()
  claim are_among(result.members, given)

  members = ordering.along_curve(given.map(member => member.position)).map(at => given[at])
  targets = fractions_of_total(members.map(member => member.share))
  goal = Goal { boundary, targets, tolerance }
  Tuning { members, goal, trial: start.cold(goal, members.map(member => member.position)) }
}

pub fn fractions_of_total(shares: [F64]) -> List<F64> {
  require not shares.is_empty()

  // The plain total could overflow.
  largest = shares.max() else never
  scaled = shares.map(share => share / largest)
  total = math.exact_sum(scaled)
  scaled.map(share => share / total)
}

// Does a round of centering, and returns the number of steps that it took.
pub fn Tuning.center(edit self, max_steps: Size) -> Size {
  claim result <= max_steps and @members.size == old @members.size
  claim every at, member in @members { member.index == (old @members)[at].index }

  steps = centering.round(edit @trial, @goal, max_steps)
  for at, seed in @trial.seeds { @members[at].position = seed.position }
  steps
}

// Tunes the weights to this tolerance from now on, and returns the number of steps that it took.
pub fn Tuning.aim_for(edit self, tolerance: F64, max_steps: Size) -> Size {
  claim result <= max_steps and identical(@members, old @members)

  @goal.tolerance = tolerance
  newton.tune(edit @trial, @goal, max_steps)
}
