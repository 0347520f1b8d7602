// Rules that compare two calls.

import ./cells { Boundary, Cell, LeastBorder, Site, divide }

pub proof fn least_border_only_thins_divide(
  boundary: Boundary,
  sites: [Site],
  least_border: LeastBorder,
) {
  claim if divide(boundary, sites) returns all
      and divide(boundary, sites, least_border) returns kept {
    is_thinned(all, kept)
  }
}

// The cells are the same, except that some neighbors may have been left out.
spec fn is_thinned(all: [Cell], kept: [Cell]) -> Bool {
  kept.size == all.size and every i, cell in kept {
    identical(cell.site, all[i].site)
      and identical(cell.corners, all[i].corners)
      and every other in cell.neighbors { all[i].neighbors.has(other) }
  }
}
