// Slow, plain checks of who borders whom, for cells and trees alike.

import ../../cells { Boundary, Point }
import ./plain_geometry {
  box_around, boxes_overlap, common_corners, diameter, distance_to_outline, perimeter,
  promised_resolution, shoelace_area,
}

// How closely the lists are checked against the corners. Each length is a multiple of the slack.
pub data Leeway {
  // Neighbors have to touch for longer than this.
  shortest_border: F64,
  // Two cells seem to touch if they're this close together, for ten times as long.
  reach: F64,
  // Those on each side of a wedge may seem to touch near its tip, for less than this.
  longest_wedge: F64,
}

// A caller's sites can be placed so that only rounding tells them apart. A border at the very limit
// of four resolutions may then measure less, and a wedge may be as sharp, and so as long, as any.
pub const for_cells = Leeway { shortest_border: 0.1, reach: 1.0, longest_wedge: F64.infinity() }

// A tree chooses its own positions, and no search has found either in one, so it's held to more.
// Its reach is shorter, to find short borders and to pass over a gap with several cells' tips in
// it.
pub const for_trees = Leeway { shortest_border: 0.4, reach: 0.1, longest_wedge: 1e4 }

// The polygons in the pool list only each other, and do so when they share a border. That's left
// open where the shared length is close to the limit, or what's between them is about that thin.
pub fn expect_neighbors(
  polygons: [List<Point>],
  lists: [List<Size>],
  pool: [Size],
  slack: F64,
  leeway: Leeway,
) {
  members = Set.of(pool)
  boxes = pool.map(i => box_around(polygons[i], slack))
  narrow = pool.filter(i => is_narrow(polygons[i], slack))
  for at, i in pool {
    expect lists[i].is_sorted() and Set.of(lists[i]).size == lists[i].size and not lists[i].has(i)
    for j in lists[i] {
      expect members.has(j) and lists[j].has(i) and not polygons[j].is_empty()
      length = diameter(common_corners(polygons[i], polygons[j], slack))
      expect length > leeway.shortest_border * slack
    }

    for earlier, j in pool[..at] {
      if not boxes_overlap(boxes[at], boxes[earlier]) or lists[i].has(j) { continue }
      common = common_corners(polygons[i], polygons[j], leeway.reach * slack)
      if diameter(common) < 10.0 * leeway.reach * slack { continue }

      // The cells on each side of very thin ones seem to touch, though those are between them.
      is_by_narrow =
        narrow.any(k => common.any(end => distance_to_outline(end, polygons[k]) <= slack))
      if is_by_narrow and reached_through(lists, narrow, i).has(j) { continue }

      // The only others that seem to touch are those on each side of a wedge, near its tip.
      expect diameter(common) < leeway.longest_wedge * slack and lists[i].any(k => {
        lists[j].has(k) and common.all(end => distance_to_outline(end, polygons[k]) <= slack)
      })
    }
  }
}

fn is_narrow(corners: [Point], slack: F64) -> Bool {
  not corners.is_empty() and shoelace_area(corners) <= slack * diameter(corners)
}

// Returns the cells that a walk from neighbor to neighbor can reach, if it only crosses narrow
// ones.
fn reached_through(lists: [List<Size>], narrow: [Size], start: Size) -> Set<Size> {
  var reached = Set<Size>(), waiting = copy lists[start]
  while waiting.pop() is some(at) {
    if reached.add(at) and narrow.has(at) { waiting.extend(lists[at]) }
  }

  reached
}

// Checks the lists that a least border has `kept`, against `all` those that there are without one.
// Borders are measured from the corners, and one that's within rounding of its limit may go either
// way.
pub fn expect_long_borders(
  boundary: Boundary,
  polygons: [List<Point>],
  all: [List<Size>],
  kept: [List<Size>],
  least_border: F64,
) {
  slack = 10.0 * promised_resolution(boundary.corners)
  for i, mine in polygons {
    expect kept[i] == all[i].filter(j => kept[i].has(j))
    for j in all[i] {
      theirs = polygons[j]
      length = diameter(common_corners(mine, theirs, slack))
      expect kept[i].has(j) == kept[j].has(i)
      if kept[i].has(j) {
        expect length >= least_border * min(perimeter(mine), perimeter(theirs)) - slack
      } else {
        // Two cells also seem to touch along the tip of a wedge that's between them.
        wedged = all[i].filter(k => all[j].has(k)).sum(k => {
          corners = mine + theirs + polygons[k]
          diameter(
            corners.filter(
              at => [i, j, k].all(cell => distance_to_outline(at, polygons[cell]) <= slack)
            )
          )
        })

        expect length - wedged < least_border * perimeter(mine) + slack
      }
    }
  }
}
