// Moves sites to the centers of their cells, while the cells keep their target areas.

import ../geometry/exact { Seed }
import ../geometry/polygons
import ./newton { Goal, Trial }
import ./start

// The sites are about to move again, so closer areas than this would be wasted work.
const rough_tolerance = 0.01

// Tunes the weights roughly, and then moves each site to its cell's center. The areas need tuning
// again afterward. Returns the number of steps that the tuning took.
pub fn round(edit trial: Trial, goal: Goal, max_steps: Size) -> Size {
  require goal.targets.size == trial.seeds.size
  claim result <= max_steps and trial.seeds.size == old trial.seeds.size

  steps = newton.tune(edit trial, Goal { ..goal, tolerance: rough_tolerance }, max_steps)
  moved = List.filled_by(trial.seeds.size, i => {
    seed = trial.seeds[i]
    corners = trial.diagram.polygons[i]
    if polygons.is_sliver(corners, goal.boundary.resolution) { return seed }
    Seed { ..seed, position: polygons.center(corners) else seed.position }
  })

  trial = start.warm(goal, moved)
  steps
}
