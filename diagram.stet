// The power diagram of some seeds, cut to a boundary.

import ./boundary { Boundary }
import ./geometry/borders { Border }
import ./geometry/exact { Point, Seed }
import ./geometry/polygons

// There's a polygon for each seed, in the same order.
pub data Diagram { polygons: List<List<Point>> }

// No two seeds may be at the same position.
pub fn Diagram.new(boundary: Boundary, seeds: [Seed]) -> Diagram {
  var cells = List<List<Point>>(), outline = List<Point>(), clipped = List<Point>()
  for i, seed in seeds {
    outline.clear()
    outline.extend(boundary.corners)
    for j, rival in seeds {
      if j == i { continue }
      Border.between(seed, rival, boundary.resolution).clip(outline, edit clipped)
      swap(edit outline, edit clipped)
    }

    cells.push(polygons.tidy(outline, boundary.resolution))
  }

  Diagram { polygons: cells }
}

// Returns the diagram of any seeds. A cell that's too thin to tell from rounding is left empty, and
// the cells around it close the gap.
pub fn without_slivers(boundary: Boundary, seeds: [Seed]) -> Diagram {
  var members = contenders(seeds)
  var diagram = Diagram(boundary, members.map(i => seeds[i]))

  // The largest cell always stays, so that something covers the boundary.
  largest = diagram.polygons.find_max_by(corners => polygons.area(corners))
  var survivors = List<Size>()
  for at, corners in diagram.polygons {
    if at == largest or not polygons.is_sliver(corners, boundary.resolution) {
      survivors.push(members[at])
    }
  }

  if survivors.size < members.size {
    members = survivors
    diagram = Diagram(boundary, members.map(i => seeds[i]))
  }

  var cells = List.filled(seeds.size, List<Point>())
  for at, corners in take diagram.polygons { cells[members[at]] = corners }
  Diagram { polygons: cells }
}

// Returns the index of one seed at each position: the heaviest, or the first of those that tie.
fn contenders(seeds: [Seed]) -> List<Size> {
  var order = List<Size>.filled_by(seeds.size, i => i)
  order.sort_by(i => (seeds[i].position.x, seeds[i].position.y, -seeds[i].weight))
  order.dedup_by(i => seeds[i].position)
  order
}
