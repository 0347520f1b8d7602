// Tunes weights toward target areas, by the damped Newton method of Kitagawa, Mérigot and Thibert.
// It needs every cell to have some area at the start, and takes no step that empties one.

import math
import ../boundary { Boundary }
import ../diagram { Diagram }
import ../geometry/exact { Point, Seed }
import ../geometry/ordering
import ../geometry/polygons
import ../pairs { Contact }
import ./laplacian { Link }

// Newton's step changes nothing that a float can hold once it's halved more often than this.
const max_halvings = 53

type Halvings = Int where 0 <= it <= max_halvings

// If floats are too coarse for one weight, as a distant site's is, short strides can go on helping
// the others a little for ever. Tuning has stalled once it has taken this many such steps.
const max_coarse_steps = 100

// A step that was taken. It's coarse if rounding lost all of the change to some weight.
type Step { halvings: Halvings, is_coarse: Bool }

// The part of the area that's shared evenly while the cells find their places.
const padding = 0.3

// The targets are fractions of the boundary's area. They're positive, and add up to 1.
pub data Goal { boundary: Boundary, targets: List<F64>, tolerance: F64 }

// Some seeds, and the cells that they get. The areas are fractions too, and a sliver's is 0.
pub type Trial { pub readonly seeds: List<Seed>, pub readonly diagram: Diagram, areas: List<F64> }
  claim @diagram.polygons.size == @seeds.size and @areas.size == @seeds.size

pub spec fn are_at(seeds: [Seed], positions: [Point]) -> Bool {
  seeds.size == positions.size and every i, seed in seeds { identical(seed.position, positions[i]) }
}

pub spec fn are_unmoved(seeds: [Seed], before: [Seed]) -> Bool {
  seeds.size == before.size
    and every i, seed in seeds { identical(seed.position, before[i].position) }
}

pub fn Trial.new(boundary: Boundary, take seeds: List<Seed>) -> Trial {
  claim identical(result.seeds, old seeds)

  diagram = Diagram(boundary, seeds)
  areas = diagram.polygons.map(corners => {
    is_sliver = polygons.is_sliver(corners, boundary.resolution)
    if is_sliver { 0.0 } else { polygons.area(corners) / boundary.area }
  })

  Trial { seeds, diagram, areas }
}

pub fn Trial.has_cell(self, seed: Size) -> Bool {
  require seed < @seeds.size

  @areas[seed] > 0.0
}

pub fn Trial.has_every_cell(self) -> Bool { @areas.all(area => area > 0.0) }

pub fn Trial.smallest_area(self) -> F64 { @areas.min() else 0.0 }

// The sum of the squares of the errors. It leaves out half of each cell's tolerance, or rounding in
// the large cells would hide all progress in the tiny ones.
pub fn Trial.misfit(self, goal: Goal) -> F64 {
  require goal.targets.size == @seeds.size

  var sum = 0.0
  for i, target in goal.targets {
    sum += max((@areas[i] - target).abs() - target * goal.tolerance / 2.0, 0.0).powi(2)
  }

  sum
}

pub fn Trial.meets(self, goal: Goal) -> Bool {
  require goal.targets.size == @seeds.size

  @worst_error(goal) <= goal.tolerance
}

// Cells whose targets are under the least don't count.
pub fn Trial.worst_error(self, goal: Goal, least_target: F64 = 0.0) -> F64 {
  require goal.targets.size == @seeds.size

  var worst = 0.0
  for i, target in goal.targets {
    if target >= least_target { worst = max(worst, (@areas[i] - target).abs() / target) }
  }

  worst
}

// Improves the trial until it meets the goal, no step helps, or it has taken `max_steps`. Returns
// the number of steps that it took.
pub fn tune(edit trial: Trial, goal: Goal, max_steps: Size) -> Size {
  require goal.targets.size == trial.seeds.size
  claim result <= max_steps and are_unmoved(trial.seeds, old trial.seeds)

  if not trial.has_every_cell() or trial.meets(goal) { return 0 }

  var steps = 0

  // Tiny cells are easily emptied, which keeps steps short. So while much of the area is still
  // misplaced, they're held larger.
  misplaced = math.sum_of_pairs(trial.areas, goal.targets, (area, target) => (area - target).abs())
  if misplaced > padding {
    even = 1.0 / F64(goal.targets.size)
    targets = goal.targets.map(target => (1.0 - padding) * target + padding * even)
    steps = approach(edit trial, Goal { ..goal, targets, tolerance: 0.5 }, max_steps)
  }

  steps + approach(edit trial, goal, max_steps - steps)
}

fn approach(edit trial: Trial, goal: Goal, max_steps: Size) -> Size {
  require goal.targets.size == trial.seeds.size
  claim result <= max_steps and are_unmoved(trial.seeds, old trial.seeds)

  var halvings: Halvings = 0, coarse_steps = 0
  for steps in 0..max_steps {
    if trial.meets(goal) or coarse_steps == max_coarse_steps { return steps }

    // A stride that was just needed is a good guess at the next one.
    taken = step(edit trial, goal, max(halvings - 1, 0)) else return steps
    halvings = taken.halvings
    if taken.is_coarse { coarse_steps += 1 }
  }

  max_steps
}

// Moves the weights by the longest stride that helps, which is Newton's halved some times.
fn step(edit trial: Trial, goal: Goal, fewest: Halvings) -> Step? {
  require goal.targets.size == trial.seeds.size
  claim are_unmoved(trial.seeds, old trial.seeds)

  anchor = try most_sensitive(trial, goal)
  changes = newton_changes(trial, goal, anchor)

  // Only the differences between weights matter, and floats are finest near 0.
  base = trial.seeds.map(seed => Seed { ..seed, weight: seed.weight - trial.seeds[anchor].weight })
  misfit = trial.misfit(goal)
  for halvings in fewest..=max_halvings {
    stride = 1.0.ldexp(-halvings)
    seeds = List.filled_by(changes.size, i => {
      Seed { ..base[i], weight: base[i].weight + stride * changes[i] }
    })

    if seeds == base or seeds.any(seed => not seed.weight.is_finite()) { return none }
    next = Trial(goal.boundary, seeds)
    if keeps_cells(trial, next, goal) and next.misfit(goal) < (1.0 - stride / 2.0) * misfit {
      is_coarse = ordering.indexes(changes.size).any(i => changes[i] != 0.0 and seeds[i] == base[i])
      trial = next
      return Step { halvings, is_coarse }
    }
  }

  none
}

// A cell that all but vanished would make the steps after it very short.
fn keeps_cells(before: Trial, after: Trial, goal: Goal) -> Bool {
  require goal.targets.size == before.seeds.size == after.seeds.size

  for i, target in goal.targets {
    if after.areas[i] <= 0.1 * min(before.areas[i], target) { return false }
  }

  true
}

// A unit of weight moves a border by 1 / (2 * distance), and it sweeps that times its length.
fn Trial.conductance(self, contact: Contact) -> F64 {
  require contact.a < @seeds.size and contact.b < @seeds.size

  gap = @seeds[contact.a].position - @seeds[contact.b].position
  distance = gap.x.hypot(gap.y)  // Its square may be too small for a float.
  contact.length / (2.0 * distance)
}

// Returns the cell whose area a unit of weight changes by the largest fraction.
fn most_sensitive(trial: Trial, goal: Goal) -> Size? {
  require goal.targets.size == trial.seeds.size

  var rates = List.filled(trial.seeds.size, 0.0)
  for contact in trial.diagram.contacts {
    conductance = trial.conductance(contact)
    for end in [contact.a, contact.b] {
      rates[end] += conductance / min(trial.areas[end], goal.targets[end])
    }
  }

  rates.find_max_by(rate => rate)
}

// Returns the changes of weight that would meet the targets, if areas were linear in the weights.
// The anchor's is 0.
fn newton_changes(trial: Trial, goal: Goal, anchor: Size) -> List<F64> {
  require goal.targets.size == trial.seeds.size and anchor < trial.seeds.size

  links = trial.diagram.contacts.map(contact => {
    Link { a: contact.a, b: contact.b, conductance: trial.conductance(contact) }
  })

  // The total area can't change, so what rounding has added to it is spread over the targets. It's
  // taken from the small differences, since all that's left over falls on one cell, however tiny.
  wanted = List.filled_by(trial.areas.size, i => goal.targets[i] - trial.areas[i])
  excess = math.exact_sum(wanted)
  growth = List.filled_by(wanted.size, i => wanted[i] - excess * goal.targets[i])
  precision = 0.01 * min(trial.worst_error(goal), 1.0)
  allowances = List.filled_by(growth.size, i => precision * min(trial.areas[i], goal.targets[i]))
  laplacian.solve(links, growth, allowances, anchor).map(level => level * goal.boundary.area)
}
