// Chooses the sites that a fit leaves out. Newton's method moves all the weights together, so a
// site that can't get its area holds back the rest. There are four limits, which are tried in this
// order.
//
// Before any tuning or centering, `Tuning.new` leaves out:
// 1. Sites that are hopelessly far away. They go first, so that their shares don't make others look
//    tiny.
// 2. Shares that are too small to draw.
//
// Each time that the last tuning stalls with a large cell off, `Tuning.settle` leaves out:
// 3. The farthest of the sites that are doubtfully far away.
// 4. Or, if none of those can go, the shares that are doubtfully small.
//
// Each `without_` function returns the members that stay, or none if that would be all or none of
// them.

import ../geometry/ordering
import ../geometry/polygons
import ./tuning { Member, Tuning, are_among }

// From this many times the boundary's length away, the finest change of a site's weight moves its
// border past the whole boundary.
const hopeless_distance = 1e18

// A share under this fraction of the total is too small to draw. It's about a float's precision.
const least_fraction = 1e-16

// A site may be too far away for its cell to be tuned, if it's this many times the square root of
// the boundary's area from it.
const doubtful_distance = 1e6

// A share under this fraction may be too small to draw, if its cell has to be a strip or is far
// from the origin.
const doubtful_fraction = 1e-9

// Rounding may happen to give such sites cells. They all stay for now if the fit could then
// succeed.
pub fn without_hopeless_sites(tuning: Tuning, will_center: Bool) -> List<Member>? {
  claim if result is some(kept) { is_part_of(kept, tuning) }

  (low, high) = polygons.bounds(tuning.goal.boundary.corners)
  limit = hopeless_distance * (high - low).length()
  is_near = distances(tuning).map(distance => distance <= limit)
  if will_center {
    // Centering brings in any one of them that has a cell.
    has_hopeless_cell =
      ordering.indexes(is_near.size).any(at => not is_near[at] and tuning.trial.has_cell(at))
    if has_hopeless_cell { return none }
  } else if tuning.trial.has_every_cell() {
    return none  // They won't move, and tuning can only start if every site has a cell.
  }

  only(tuning, is_near)
}

pub fn without_undrawable_shares(tuning: Tuning) -> List<Member>? {
  claim if result is some(kept) { is_part_of(kept, tuning) }

  only(tuning, tuning.goal.targets.map(fraction => is_drawable(fraction)))
}

// A tree applies this limit to each leaf's fraction of the whole, before it divides any group.
pub fn is_drawable(fraction: F64) -> Bool { fraction >= least_fraction }

// If only the doubtful shares miss, nobody is holding the others back.
pub fn has_large_cell_off(tuning: Tuning) -> Bool {
  tuning.trial.worst_error(tuning.goal, least_target: doubtful_fraction) > tuning.goal.tolerance
}

// Only those over a tenth as far away as the farthest go, since the rest may do well without them.
pub fn without_farthest_sites(tuning: Tuning) -> List<Member>? {
  claim if result is some(kept) { is_part_of(kept, tuning) }

  all = distances(tuning)
  farthest = all.max() else never
  limit = max(doubtful_distance * tuning.goal.boundary.area.sqrt(), farthest / 10.0)
  only(tuning, all.map(distance => distance <= limit))
}

pub fn without_doubtful_shares(tuning: Tuning) -> List<Member>? {
  claim if result is some(kept) { is_part_of(kept, tuning) }

  only(tuning, tuning.goal.targets.map(fraction => fraction >= doubtful_fraction))
}

fn only(tuning: Tuning, is_kept: [Bool]) -> List<Member>? {
  require is_kept.size == tuning.members.size
  claim if result is some(kept) { is_part_of(kept, tuning) }

  kept = ordering.indexes(is_kept.size).filter(at => is_kept[at]).map(at => tuning.members[at])
  if kept.is_empty() or kept.size == tuning.members.size { none } else { kept }
}

// Returns how far each member is from the upright box around the boundary.
fn distances(tuning: Tuning) -> List<F64> {
  (low, high) = polygons.bounds(tuning.goal.boundary.corners)
  tuning.members.map(member => (member.position - member.position.max(low).min(high)).length())
}

spec fn is_part_of(kept: [Member], tuning: Tuning) -> Bool {
  kept.size > 0 and are_among(kept, tuning.members)
}
