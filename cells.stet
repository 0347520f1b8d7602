// Divides a convex region into power diagram cells around weighted sites, and adjusts the weights
// until every cell has the area asked for.

pub module

import ./boundary as boundaries
import ./diagram
import ./geometry/exact { Seed }
import ./geometry/polygons

// This is std's two-dimensional vector, as in `Point { x: 1.0, y: 2.0 }`.
pub type Point = exact.Point
pub type Boundary = boundaries.Boundary
pub type BoundaryError = boundaries.BoundaryError

// A site claims the points where its squared distance minus its weight is least. It may be outside
// the boundary, and its weight may be negative.
pub data Site { label: Text, position: Point, weight: F64 = 0.0 }

pub data Cell {
  site: Site,
  // A convex polygon that runs counterclockwise if y points up. An empty cell has no corners.
  corners: List<Point>,
  // The indexes of the cells that share a border with this one, in rising order. Meeting at a point
  // doesn't count.
  neighbors: List<Size>,
}

// Each number is a site's index in the caller's list.
pub type SiteError = no_sites | bad_position(Size) | bad_weight(Size)

SiteError is Shown {
  fn text(self) -> Text {
    match self {
      :no_sites => "there are no sites to divide the boundary among"
      :bad_position(i) => "site {i} has a coordinate outside -1e100 to 1e100"
      :bad_weight(i) => "the weight of site {i} isn't finite"
    }
  }
}

pub fn Cell.is_empty(self) -> Bool { @corners.is_empty() }

pub fn Cell.area(self) -> F64 { polygons.area(@corners) }

// Returns the center of the cell's area, or none if the cell is empty.
pub fn Cell.center(self) -> Point? { polygons.center(@corners) }

// Returns a cell for each site, in the same order. Of several sites at one position, the heaviest
// gets the cell, or the first of those that tie.
pub fn divide(boundary: Boundary, sites: [Site]) -> List<Cell> fails SiteError {
  if sites.is_empty() { fail :no_sites }
  for i, site in sites {
    if not boundaries.is_in_range(site.position) { fail :bad_position(i) }
    if not site.weight.is_finite() { fail :bad_weight(i) }
  }

  seeds = sites.map(site => Seed { position: site.position, weight: site.weight })
  found = diagram.without_slivers(boundary, seeds)
  neighbors = found.neighbors()
  List.filled_by(sites.size, i => {
    Cell { site: sites[i], corners: found.polygons[i], neighbors: neighbors[i] }
  })
}
