// Divides a convex region into power diagram cells around weighted sites, and adjusts the weights
// until every cell has the area asked for.

pub module

part drawing, tree

must only panic explicitly
must terminate

import math
import ./boundary as boundaries
import ./diagram
import ./fitting/centering
import ./fitting/leaving_out
import ./fitting/tuning { Member, Tuning, fractions_of_total }
import ./geometry/exact { Seed }
import ./geometry/keys
import ./geometry/ordering
import ./geometry/polygons
import ./pairs
import ./tolerances { default_tolerance }
import ./trees/nesting { Nesting, Plan, is_nesting_of }
import ./trees/outline as outlines { Outline }
import ./trees/touching

// This is std's two-dimensional vector, as in `Point { x: 1.0, y: 2.0 }`.
pub type Point = exact.Point
pub type Boundary = boundaries.Boundary
pub type BoundaryError = boundaries.BoundaryError

// A fraction from 0 to 1. Two cells are neighbors only if their border is at least this much of
// either one's perimeter.
pub type LeastBorder = pairs.LeastBorder

// A site claims the points where its squared distance minus its weight is least. It may be outside
// the boundary, and its weight may be negative.
pub data Site { label: Text, position: Point, weight: F64 = 0.0 }

pub data Cell {
  site: Site,
  // A convex polygon that runs counterclockwise if y points up. An empty cell has no corners.
  corners: List<Point>,
  // The indexes of the cells that share a border with this one, in rising order. Meeting at a point
  // doesn't count, and nor does a border that's under the least border for both cells.
  neighbors: List<Size>,
}

// Each number is a site's index in the caller's list.
pub type SiteError =
  | no_sites
  | bad_position(Size)
  | bad_weight(Size)
  | bad_share(Size)
  | no_shares
  | same_position(Size, Size)

SiteError is Shown {
  fn text(self) -> Text {
    match self {
      :no_sites => "there are no sites to divide the boundary among"
      :bad_position(i) => "site {i} has a coordinate outside -1e100 to 1e100"
      :bad_weight(i) => "the weight of site {i} isn't finite"
      :bad_share(i) => "the share of site {i} is negative or isn't finite"
      :no_shares => "no site has a share above zero"
      :same_position(a, b) =>
        "sites {a} and {b} are at the same position, so only one can have a cell"
    }
  }
}

pub fn Cell.is_empty(self) -> Bool { @corners.is_empty() }

pub fn Cell.area(self) -> F64 { polygons.area(@corners) }

// Returns the center of the cell's area, or none if the cell is empty.
pub fn Cell.center(self) -> Point? { polygons.center(@corners) }

// Returns a cell for each site, in the same order. Of several sites at one position, the heaviest
// gets the cell, or the first of those that tie.
pub fn divide(boundary: Boundary, sites: [Site], least_border: LeastBorder = 0.0) -> List<Cell>
    fails SiteError {
  claim succeeds == (sites.size > 0 and every site in sites { is_usable(site) })
  claim if succeeds {
    is_cell_per_site(result, sites) and has_sound_neighbors(result)
  }

  // The claims of `relax` and `fit` about `divide` rest on this.
  claim if succeeds {
    identical(result, cells_around(boundary, sites, least_border))
  }

  if sites.is_empty() { fail :no_sites }
  for i, site in sites {
    if not boundaries.is_in_range(site.position) { fail :bad_position(i) }
    if not site.weight.is_finite() { fail :bad_weight(i) }
  }

  cells_around(boundary, sites, least_border)
}

// Moves each site to its cell's center and divides the boundary again, `rounds` times over. The
// weights don't change, and a site whose cell is empty stays where it is.
pub fn relax(
  boundary: Boundary,
  sites: [Site],
  rounds: Size,
  least_border: LeastBorder = 0.0,
) -> List<Cell> fails SiteError {
  claim succeeds == (sites.size > 0 and every site in sites { is_usable(site) })
  claim if succeeds {
    is_cell_per_moved_site(result, sites) and has_sound_neighbors(result)
  }

  claim if succeeds { cells_around.calls.size == rounds + 1 }
  claim if succeeds { are_cells_of_their_sites(boundary, result, least_border) }

  var cells = divide(boundary, sites, least_border)
  for _ in 0..rounds {
    moved = cells.map(cell => Site { ..cell.site, position: cell.center() else cell.site.position })
    cells = cells_around(boundary, moved, least_border)
  }

  cells
}

fn cells_around(boundary: Boundary, sites: [Site], least_border: LeastBorder) -> List<Cell> {
  claim is_cell_per_site(result, sites) and has_sound_neighbors(result)

  seeds = sites.map(site => Seed { position: site.position, weight: site.weight })
  found = diagram.without_slivers(boundary, seeds)
  neighbors = found.neighbors(least_border, boundary.resolution)
  List.filled_by(sites.size, i => {
    Cell { site: sites[i], corners: found.polygons[i], neighbors: neighbors[i] }
  })
}

// A site that asks for a part of the boundary's area. Shares are in any unit, since each is divided
// by their total. A share of 0 gets an empty cell, and so does one that's too small to draw.
pub data Target { label: Text, position: Point, share: F64 }

// This is any finite number that isn't negative.
pub type Tolerance = tolerances.Tolerance

pub data FitOptions {
  // How far an area may be from its target, as a fraction of that target.
  tolerance: Tolerance = default_tolerance,
  // How many times the weights may be adjusted, for each position of the sites.
  max_steps: Size = 1000,
  // How many times each site is moved to its cell's center, which makes the cells rounder.
  centering_rounds: Size = 0,
  // How much of either cell's perimeter a border has to be, for the two to be listed as neighbors.
  least_border: LeastBorder = 0.0,
}

// Each list has an item for each target, in the same order.
pub data Layout {
  cells: List<Cell>,
  target_areas: List<F64>,
  // Each is a cell's area minus its target area.
  area_errors: List<F64>,
  // How many times the weights were adjusted, in all.
  steps: Size,
}

// Every case has cells that cover the boundary, but only `fitted` has them all within the
// tolerance.
pub type Fit =
  | fitted(Layout)
  // More steps may help.
  | out_of_steps(Layout)
  // No step helps, as when floats are too coarse to get any closer, or to give some site a cell.
  | stalled(Layout)

// Returns the layout, however close it came.
pub fn Fit.layout(self) -> read Layout {
  match self {
    :fitted(layout) | :out_of_steps(layout) | :stalled(layout) => layout
  }
}

// Looks for the weights that give each site its share of the boundary's area. The cells are those
// that `divide` returns for the sites in the result.
pub fn fit(boundary: Boundary, targets: [Target], options: FitOptions = FitOptions {}) -> Fit
    fails SiteError {
  claim succeeds == are_usable(targets)
  claim if succeeds { is_cell_per_target(result.layout().cells, targets) }
  claim if succeeds { has_sound_neighbors(result.layout().cells) }
  claim if succeeds { reports_true_errors(result.layout()) }
  claim if succeeds {
    (result is :fitted(_)) == meets_targets(result.layout(), options.tolerance)
  }

  // The targets are the caller's shares of the boundary.
  claim if succeeds {
    shares = targets.map(target => target.share)
    largest = shares.max() else 0.0
    total = math.exact_sum(shares.map(share => share / largest))
    whole = polygons.area(boundary.corners)
    every i, target in targets {
      identical(result.layout().target_areas[i], area_of_share(target.share, largest, total, whole))
    }
  }

  // Nobody who asked for area has a target of none, and a success gives none to anyone else.
  claim if succeeds {
    every i, target in targets {
      (result.layout().target_areas[i] == 0.0) == (target.share == 0.0)
    }
  }

  claim if succeeds and result is :fitted(layout) {
    every i, cell in layout.cells {
      if cell.area() > 0.0 { targets[i].share > 0.0 }
    }
  }

  // Only centering moves a site, and never one that has no share.
  claim if succeeds {
    every i, cell in result.layout().cells {
      if options.centering_rounds == 0 or targets[i].share == 0.0 {
        identical(cell.site.position, targets[i].position)
      }
    }
  }

  // It does all the rounds, and takes no more steps than it's allowed for each position.
  claim if succeeds { centering.round.calls.size == options.centering_rounds }
  claim if succeeds {
    result.layout().steps <= (options.centering_rounds + 1) * options.max_steps
  }

  claim if succeeds and result is :out_of_steps(layout) { layout.steps >= options.max_steps }

  // The weights that it reports are those that make its cells.
  claim if succeeds {
    are_cells_of_their_sites(boundary, result.layout().cells, options.least_border)
  }

  // A tighter tolerance than the default is only tried for at the end, by `Request.finish`.
  usual = max(options.tolerance, default_tolerance)
  var tuning = Tuning(boundary, usual, sharers(targets), will_center: options.centering_rounds > 0)
  var steps: Size = 0
  for round in 0..options.centering_rounds {
    invariant 0 <= steps <= round * options.max_steps
    invariant every member in tuning.members {
      is_sharer(member, targets)
        and (round > 0 or identical(member.position, targets[member.index].position))
    }

    steps = total_steps(steps, tuning.center(options.max_steps))
  }

  fractions = fractions_of_total(targets.map(target => target.share))
  target_areas =
    List.filled_by(targets.size, i => target_area(boundary, targets[i].share, fractions[i]))
  prove every i, target in targets { target.share > 0.0 or identical(target_areas[i], 0.0) }

  var last_steps = tuning.settle(options.max_steps)
  request = Request { boundary, targets, options }
  Drawing { cells, areas } = request.finish(tuning, edit last_steps)
  area_errors = List.filled_by(cells.size, i => areas[i] - target_areas[i])
  layout = Layout { cells, target_areas, area_errors, steps: total_steps(steps, last_steps) }

  prove every cell in layout.cells {
    if (cell.area() - 0.0).abs() <= options.tolerance * 0.0 { not cell.area() > 0.0 }
  } by {
    zero_needs_no_area(cell.area(), options.tolerance)
  }

  is_met = tolerances.are_within(layout.area_errors, layout.target_areas, options.tolerance)
  if is_met { return :fitted(layout) }
  if last_steps < options.max_steps { :stalled(layout) } else { :out_of_steps(layout) }
}

internal fn total_steps(earlier: Size, later: Size) -> Size {
  Size.of(earlier + later) else panic("no fit runs long enough to take 2^56 steps")
}

// Checks the targets, and returns those that have a share.
fn sharers(targets: [Target]) -> List<Member> fails SiteError {
  claim succeeds == are_usable(targets)
  claim if succeeds {
    result.size > 0 and every member in result {
      is_sharer(member, targets) and identical(member.position, targets[member.index].position)
    }
  }

  if targets.is_empty() { fail :no_sites }
  var members = List<Size>(), owners = Map<(u64, u64), Size>()
  for i, target in targets {
    invariant every j in 0..i {
      if targets[j].share > 0.0 { owners.get(keys.by_value(targets[j].position)) == j }
    }

    invariant every key, j in owners {
      j < i and targets[j].share > 0.0 and keys.by_value(targets[j].position) == key
    }

    if not boundaries.is_in_range(target.position) { fail :bad_position(i) }
    if not (0.0 <= target.share < F64.infinity()) { fail :bad_share(i) }
    if target.share == 0.0 { continue }

    owner = owners.get_or_insert(keys.by_value(target.position), i)
    if owner != i { fail :same_position(owner, i) }
    members.push(i)
  }

  if members.is_empty() { fail :no_shares }
  members.map(i => Member { index: i, position: targets[i].position, share: targets[i].share })
}

// If a tiny share's area were rounded to 0, an empty cell would meet it.
fn target_area(boundary: Boundary, share: F64, fraction: F64) -> F64 {
  if share > 0.0 { max(fraction * boundary.area, F64.smallest_normal()) } else { 0.0 }
}

// The claims above are written in these terms.

spec fn is_usable(site: Site) -> Bool {
  site.position.x.abs() <= 1e100 and site.position.y.abs() <= 1e100 and site.weight.is_finite()
}

spec fn are_usable(targets: [Target]) -> Bool {
  (any target in targets { target.share > 0.0 }) and every i, target in targets {
    target.position.x.abs() <= 1e100
      and target.position.y.abs() <= 1e100
      and target.share >= 0.0
      and target.share.is_finite()
      and every other in targets[..i] {
        other.share == 0.0 or target.share == 0.0 or other.position != target.position
      }
  }
}

spec fn is_sharer(member: Member, targets: [Target]) -> Bool {
  member.index < targets.size and targets[member.index].share > 0.0
}

spec fn is_cell_per_site(cells: [Cell], sites: [Site]) -> Bool {
  cells.size == sites.size and every i, cell in cells { identical(cell.site, sites[i]) }
}

spec fn is_cell_per_moved_site(cells: [Cell], sites: [Site]) -> Bool {
  cells.size == sites.size and every i, cell in cells {
    cell.site.label == sites[i].label and identical(cell.site.weight, sites[i].weight)
  }
}

spec fn is_cell_per_target(cells: [Cell], targets: [Target]) -> Bool {
  cells.size == targets.size and every i, cell in cells { cell.site.label == targets[i].label }
}

spec fn are_cells_of_their_sites(
  boundary: Boundary,
  cells: [Cell],
  least_border: LeastBorder,
) -> Bool {
  if divide(boundary, cells.map(cell => cell.site), least_border) returns again {
    identical(again, cells)
  }
}

// Neighbors are mutual, and are listed once each in rising order. None is empty or the cell itself.
internal spec fn has_sound_neighbors(cells: [Cell]) -> Bool {
  every a, cell in cells {
    ordering.is_rising(cell.neighbors) and every b in cell.neighbors {
      b != a and b < cells.size and cells[b].neighbors.has(a) and cells[b].corners.size > 0
    }
  }
}

// The total is that of the shares, when each is divided by the largest.
spec fn area_of_share(share: F64, largest: F64, total: F64, whole: F64) -> F64 {
  if share == 0.0 { 0.0 } else { max(share / largest / total * whole, F64.smallest_normal()) }
}

spec fn reports_true_errors(layout: Layout) -> Bool {
  layout.target_areas.size == layout.cells.size
    and layout.area_errors.size == layout.cells.size
    and every i, cell in layout.cells {
      identical(layout.area_errors[i], cell.area() - layout.target_areas[i])
    }
}

spec fn meets_targets(layout: Layout, tolerance: F64) -> Bool {
  layout.target_areas.size == layout.cells.size and every i, cell in layout.cells {
    (cell.area() - layout.target_areas[i]).abs() <= tolerance * layout.target_areas[i]
  }
}

proof fn zero_needs_no_area(area: F64, tolerance: Tolerance) {
  claim if (area - 0.0).abs() <= tolerance * 0.0 { not area > 0.0 }
}
