// Divides one cell among some siblings.

import ../boundary as boundaries { Boundary }
import ../cells { Cell, Fit, FitOptions, Target }
import ../geometry/borders { Border }
import ../geometry/exact { Point, Seed }
import ../geometry/ordering
import ../pairs { Contact, joins_two_cells }
import ./sowing

// One group's cell, divided. There's a polygon for each sibling, in the same order.
pub data Division {
  polygons: List<List<Point>>,
  seams: List<Seam> = [],
  steps: Size = 0,
  has_run_out: Bool = false,
}

// A contact between two siblings, and the line that it's on. Their leaves may meet along that line.
pub data Seam { contact: Contact, border: Border }

// A seam names the earlier sibling first.
pub fn Seam.is_sound(self, polygons: [List<Point>]) -> Bool {
  @contact.a < @contact.b and joins_two_cells(@contact, polygons)
}

pub fn Seam.renumbered(self, indexes: [Size]) -> Seam {
  require @contact.a < indexes.size and @contact.b < indexes.size

  Seam { ..self, contact: @contact.renumbered(indexes) }
}

// The cell is a part of the whole boundary, and may be empty. Each sibling's share is the sum of
// its drawn leaves', and their total has to be finite.
pub fn Division.new(
  whole: Boundary,
  cell: [Point],
  shares: [F64],
  options: FitOptions,
) -> Division {
  claim result.polygons.size == shares.size
  claim every seam in result.seams { seam.is_sound(result.polygons) }

  var division = Division { polygons: List.filled(shares.size, List<Point>()) }
  boundary = boundaries.part_of(whole, cell) else return division
  largest = shares.find_max_by(share => share) else return division
  members = larger_than_slivers(boundary, shares)
  if members.size > 1 and fitted(boundary, members.map(i => shares[i]), options) is some(fit) {
    found = fit.layout().cells
    for at, each in found { division.polygons[members[at]] = each.corners }
    division.seams = seams_among(found, boundary.resolution).map(seam => seam.renumbered(members))
    division.steps = fit.layout().steps
    division.has_run_out = fit is :out_of_steps(_)
  }

  // It's an only child, or else the cell is too thin to divide.
  if division.polygons[largest].is_empty() {
    for edit corners in division.polygons { corners.clear() }
    division.polygons[largest] = copy cell
    division.seams.clear()
  }

  division
}

// Returns the indexes of the shares whose parts of this cell are over the resolution squared. Any
// smaller one is a sliver, and chasing it would only squeeze the others. This limit is an area, and
// comes before those that `fit` applies, in fitting/leaving_out.stet.
fn larger_than_slivers(boundary: Boundary, shares: [F64]) -> List<Size> {
  claim ordering.is_rising(result) and every i in result { i < shares.size }

  least = shares.sum() * (boundary.resolution.powi(2) / boundary.area)
  ordering.indexes(shares.size).filter(i => shares[i] > least)
}

// Returns none if the boundary is so small that two starting positions round to the same point.
fn fitted(boundary: Boundary, shares: [F64], options: FitOptions) -> Fit? {
  claim if result is some(fit) {
    fit.layout().cells.size == shares.size and cells.has_sound_neighbors(fit.layout().cells)
  }

  positions = sowing.positions(boundary, shares)
  targets = List.filled_by(shares.size, i => {
    Target { label: "", position: positions[i], share: shares[i] }
  })

  cells.fit(boundary, targets, options) catch _ { return none }
}

// allow(slow-guard): It's one pass, and importers would prove a `proved require` again.
fn seams_among(found: [Cell], resolution: F64) -> List<Seam> {
  require every cell in found {
    every b in cell.neighbors { b < found.size }
  }

  claim not cells.has_sound_neighbors(found)
    or every seam in result { seam.is_sound(found.map(cell => cell.corners)) }

  seeds = found.map(cell => Seed { position: cell.site.position, weight: cell.site.weight })
  var seams = List<Seam>()
  for a, cell in found {
    for b in cell.neighbors {
      if a >= b { continue }

      // The fit measured the same length to call them neighbors, but a Cell doesn't keep it.
      border = Border.between(seeds[a], seeds[b], resolution)
      length = border.shared_length(cell.corners, found[b].corners, resolution) else continue
      seams.push(Seam { contact: Contact { a, b, length }, border })
    }
  }

  seams
}
