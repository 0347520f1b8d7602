// Divides one cell among some siblings.

import ../boundary as boundaries { Boundary }
import ../cells { Cell, FitOptions, Target }
import ../geometry/borders { Border }
import ../geometry/exact { Point, Seed }
import ../geometry/ordering
import ./sowing

// There's a polygon for each sibling, in the same order.
pub data Division {
  polygons: List<List<Point>>,
  seams: List<Seam> = [],
  steps: Size = 0,
  has_run_out: Bool = false,
}

// The siblings at indexes a and b meet along this border. The first is a.
pub data Seam { a: Size, b: Size, border: Border }

// The cell is a part of the whole boundary, and may be empty. No share is above 2^56.
pub fn Division.new(
  whole: Boundary,
  cell: [Point],
  shares: [F64],
  options: FitOptions,
) -> Division {
  claim result.polygons.size == shares.size

  var division = Division { polygons: List.filled(shares.size, List<Point>()) }
  boundary = boundaries.part_of(whole, cell) else return division
  largest = shares.find_max_by(share => share) else return division
  members = drawable(boundary, shares)
  if members.size > 1 and fitted(boundary, members.map(i => shares[i]), options) is some(fit) {
    division.steps = fit.layout().steps
    division.has_run_out = fit is :out_of_steps(_)
    for at, found in fit.layout().cells { division.polygons[members[at]] = found.corners }
    division.seams = seams_among(fit.layout().cells, boundary.resolution)
      .map(seam => Seam { ..seam, a: members[seam.a], b: members[seam.b] })
  }

  // It's an only child, or else the cell is too thin to divide.
  if division.polygons[largest].is_empty() {
    for edit corners in division.polygons { corners.clear() }
    division.polygons[largest] = copy cell
    division.seams.clear()
  }

  division
}

// Returns the indexes of the shares that could have a cell. Any cell that's smaller than the
// resolution squared is a sliver, and chasing one would only squeeze the others.
fn drawable(boundary: Boundary, shares: [F64]) -> List<Size> {
  least = shares.sum() * (boundary.resolution.powi(2) / boundary.area)
  ordering.indexes(shares.size).filter(i => shares[i] > least)
}

// Returns none if the boundary is so small that two starting positions round to the same point.
fn fitted(boundary: Boundary, shares: [F64], options: FitOptions) -> cells.Fit? {
  positions = sowing.positions(boundary, shares)
  targets = List.filled_by(shares.size, i => {
    Target { label: "", position: positions[i], share: shares[i] }
  })

  cells.fit(boundary, targets, options) catch _ { return none }
}

fn seams_among(found: [Cell], resolution: F64) -> List<Seam> {
  seeds = found.map(cell => Seed { position: cell.site.position, weight: cell.site.weight })
  var seams = List<Seam>()
  for a, cell in found {
    for b in cell.neighbors {
      if a < b {
        seams.push(Seam { a, b, border: Border.between(seeds[a], seeds[b], resolution) })
      }
    }
  }

  seams
}
