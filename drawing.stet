// The end of a fit, which turns a tuning into the cells that the caller gets.

part of cells

// What the caller of `fit` asked for.
data Request { boundary: read Boundary, targets: [Target], options: FitOptions }

// There's a cell for each target. An exact area is slow to measure, so each cell's is kept.
type Drawing { cells: List<Cell>, areas: List<F64> }
  claim @areas.size == @cells.size and every i, cell in @cells { identical(@areas[i], cell.area()) }

// Goes on from the tuning's tolerance to the caller's, if that's tighter. Chasing the large cells'
// rounding can put a tiny one off, so the result is only used if it still meets the tuning's. It
// adds any steps that it takes to those already taken.
// allow(slow-guard): It's one pass, and importers would prove a `proved require` again.
fn Request.finish(self, take tuning: Tuning, edit steps: Size) -> Drawing {
  require steps <= @options.max_steps
  require every member in tuning.members { member.index < @targets.size }
  claim are_cells_of_their_sites(@boundary, result.cells, @options.least_border)

  if @options.tolerance < tuning.goal.tolerance {
    var tighter = copy tuning
    steps += tighter.aim_for(@options.tolerance, @options.max_steps - steps)
    drawing = @draw_with_one_retry(tighter, edit steps)
    if drawing.meets(tuning) { return drawing }
  }

  @draw_with_one_retry(tuning, edit steps)
}

// The tuning measures its own cells, which rounding may have put just inside its tolerance while
// the drawn ones are just outside. Then it's tuned a little closer, and drawn again.
// allow(slow-guard): It's one pass, and importers would prove a `proved require` again.
fn Request.draw_with_one_retry(self, take tuning: Tuning, edit steps: Size) -> Drawing {
  require steps <= @options.max_steps
  require every member in tuning.members { member.index < @targets.size }
  claim are_cells_of_their_sites(@boundary, result.cells, @options.least_border)

  drawing = @draw(tuned_sites(@boundary, @targets, tuning))
  if not tuning.trial.meets(tuning.goal) or drawing.meets(tuning) { return drawing }

  steps += tuning.aim_for(tuning.goal.tolerance / 2.0, @options.max_steps - steps)
  @draw(tuned_sites(@boundary, @targets, tuning))
}

fn Request.draw(self, sites: [Site]) -> Drawing {
  cells = cells_around(@boundary, sites, @options.least_border)
  areas = cells.map(cell => cell.area())
  Drawing { cells, areas }
}

// Whether the cells of the tuning's members meet its goal.
fn Drawing.meets(self, tuning: Tuning) -> Bool {
  require every member in tuning.members { member.index < @cells.size }

  wanted = tuning.goal.targets.map(fraction => fraction * tuning.goal.boundary.area)
  errors = List.filled_by(wanted.size, at => @areas[tuning.members[at].index] - wanted[at])
  tolerances.are_within(errors, wanted, tuning.goal.tolerance)
}

// Returns a site for each target. Those that aren't members get no area.
fn tuned_sites(boundary: Boundary, targets: [Target], tuning: Tuning) -> List<Site> {
  require every member in tuning.members { member.index < targets.size }
  claim result.size == targets.size and every i, site in result {
    site.label == targets[i].label
      and (identical(site.position, targets[i].position) or any member in tuning.members {
        member.index == i and identical(site.position, member.position)
      })
  }

  weight = losing_weight(boundary, tuning.trial.seeds[0])
  var all = targets.map(target => Seed { position: target.position, weight })
  for at, member in tuning.members { all[member.index] = tuning.trial.seeds[at] }
  List.filled_by(targets.size, i => Site {
    label: targets[i].label,
    position: all[i].position,
    weight: all[i].weight,
  })
}

// Returns a weight with which a site, wherever it is, loses all of the boundary to the seed.
fn losing_weight(boundary: Boundary, seed: Seed) -> F64 {
  var farthest = 0.0
  for corner in boundary.corners {
    farthest = max(farthest, (corner - seed.position).length_squared())
  }

  -2.0 * (farthest + seed.weight.abs())
}
