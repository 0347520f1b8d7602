// Divides one cell among some siblings.

import ../boundary as boundaries { Boundary }
import ../cells { FitOptions, Target }
import ../geometry/exact { Point }
import ../geometry/ordering
import ./sowing

// There's a polygon for each sibling, in the same order.
pub data Division { polygons: List<List<Point>>, steps: Size = 0, has_run_out: Bool = false }

// The cell is a part of the whole boundary, and may be empty. No share is above 2^56.
pub fn Division.new(
  whole: Boundary,
  cell: [Point],
  shares: [F64],
  options: FitOptions,
) -> Division {
  claim result.polygons.size == shares.size

  var division = Division { polygons: List.filled(shares.size, List<Point>()) }
  boundary = boundaries.part_of(whole, cell) else return division
  largest = shares.find_max_by(share => share) else return division
  members = drawable(boundary, shares)
  if members.size > 1 and fitted(boundary, members.map(i => shares[i]), options) is some(fit) {
    division.steps = fit.layout().steps
    division.has_run_out = fit is :out_of_steps(_)
    for at, found in fit.layout().cells { division.polygons[members[at]] = found.corners }
  }

  // It's an only child, or else the cell is too thin to divide.
  if division.polygons[largest].is_empty() {
    for edit corners in division.polygons { corners.clear() }
    division.polygons[largest] = copy cell
  }

  division
}

// Returns the indexes of the shares that could have a cell. Any cell that's smaller than the
// resolution squared is a sliver, and chasing one would only squeeze the others.
fn drawable(boundary: Boundary, shares: [F64]) -> List<Size> {
  least = shares.sum() * (boundary.resolution.powi(2) / boundary.area)
  ordering.indexes(shares.size).filter(i => shares[i] > least)
}

// Returns none if the boundary is so small that two starting positions round to the same point.
fn fitted(boundary: Boundary, shares: [F64], options: FitOptions) -> cells.Fit? {
  positions = sowing.positions(boundary, shares)
  targets = List.filled_by(shares.size, i => {
    Target { label: "", position: positions[i], share: shares[i] }
  })

  cells.fit(boundary, targets, options) catch _ { return none }
}
