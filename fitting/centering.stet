// Moves sites to the centers of their cells, while the cells keep their target areas.

import ../geometry/exact { Seed }
import ../geometry/keys
import ../geometry/polygons
import ./newton { Goal, Trial }
import ./start

// The sites are about to move again, so closer areas than this would be wasted work.
const rough_tolerance = 0.01

// Tunes the weights roughly, and then moves each site to its cell's center. The areas need tuning
// again afterward. Returns the number of steps that the tuning took.
pub fn round(edit trial: Trial, goal: Goal, max_steps: Size) -> Size {
  require goal.targets.size == trial.seeds.size
  claim result <= max_steps and trial.seeds.size == old trial.seeds.size

  steps = newton.tune(edit trial, Goal { ..goal, tolerance: rough_tolerance }, max_steps)
  is_staying =
    trial.diagram.polygons.map(corners => polygons.is_sliver(corners, goal.boundary.resolution))
  var taken = Set<(u64, u64)>()
  for i, seed in trial.seeds {
    if is_staying[i] { _ = taken.add(keys.by_bits(seed.position)) }
  }

  moved = List.filled_by(trial.seeds.size, i => {
    seed = trial.seeds[i]
    corners = trial.diagram.polygons[i]
    if is_staying[i] { return seed }
    center = polygons.center(corners) else return seed

    // Distant sites can win the whole boundary in turn, and two at one point couldn't be tuned.
    aside = center.mix(corners[0], 1.0 / (F64(i) + 2.0))
    Seed { ..seed, position: if taken.has(keys.by_bits(center)) { aside } else { center } }
  })

  trial = start.warm(goal, moved)
  steps
}
