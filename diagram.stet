// The power diagram of some seeds, cut to a boundary.

import ./boundary { Boundary }
import ./geometry/borders { Border }
import ./geometry/exact { Point, Seed }
import ./geometry/ordering { are_distinct_indexes, is_rising }
import ./geometry/polygons
import ./geometry/triangulation { Triangulation }
import ./pairs { Contact, LeastBorder, joins_two_cells }
import ./slivers

// Above this, it's faster to cut a cell from the boundary's box and then see whether it's inside.
const many_corners = 32

// There's a polygon for each seed, in the same order, and one contact for each pair of neighbors.
pub type Diagram { pub readonly polygons: List<List<Point>>, pub readonly contacts: List<Contact> }
  claim every contact in @contacts { joins_two_cells(contact, @polygons) }

// It's fastest if the seeds are in `along_curve` order. Of the heaviest seeds at one position, any
// one may get the cell.
pub fn Diagram.new(boundary: Boundary, seeds: [Seed]) -> Diagram {
  claim result.polygons.size == seeds.size

  mesh = Triangulation(seeds, boundary.corners)
  rivals = mesh.rivals()
  var cells = List<List<Point>>(), contacts = List<Contact>()
  var borders = List<Border>(), cutter = Cutter(boundary)
  for a, seed in seeds {
    invariant cells.size == a and every contact in contacts { joins_two_cells(contact, cells) }

    borders.clear()
    for b in rivals[a] {
      borders.push(Border.between(seed, mesh.seeds[b], boundary.resolution))
    }

    cells.push(cutter.cell(boundary, borders))
    for k, b in rivals[a] {
      if b >= a or cells[a].is_empty() or cells[b].is_empty() { continue }
      length = borders[k].shared_length(cells[a], cells[b], boundary.resolution) else continue
      contacts.push(Contact { a, b, length })
    }
  }

  Diagram { polygons: cells, contacts }
}

// Cuts cells out of a boundary, and reuses its memory from one to the next.
type Cutter { box: [Point; 4], outline: List<Point> = [], spare: List<Point> = [] }

fn Cutter.new(boundary: Boundary) -> Cutter {
  (low, high) = polygons.bounds(boundary.corners)
  Cutter { box: [low, Point { x: high.x, y: low.y }, high, Point { x: low.x, y: high.y }] }
}

// A seed with no borders has been hidden by the others, and its cell is empty.
fn Cutter.cell(edit self, boundary: Boundary, borders: [Border]) -> List<Point> {
  if borders.is_empty() { return [] }

  // Most cells don't reach the boundary, so they needn't pay for all of its corners.
  if boundary.corners.size > many_corners {
    @cut(@box, borders)
    if @outline.all(point => polygons.holds(boundary.corners, point)) {
      return polygons.tidy(@outline, boundary.resolution)
    }
  }

  @cut(boundary.corners, borders)
  polygons.tidy(@outline, boundary.resolution)
}

fn Cutter.cut(edit self, start: [Point], borders: [Border]) {
  @outline.clear()
  @outline.extend(start)
  for border in borders {
    border.clip(@outline, edit @spare)
    swap(edit @outline, edit @spare)
  }
}

// Returns the indexes of each cell's neighbors, in rising order.
pub fn Diagram.neighbors(self, least_border: LeastBorder, resolution: F64) -> List<List<Size>> {
  claim result.size == @polygons.size
  claim every a, list in result {
    is_rising(list) and every b in list {
      b != a and b < result.size and result[b].has(a) and @polygons[b].size > 0
    }
  }

  // No contact is left out, unless the caller asks for that.
  claim least_border > 0.0 or every contact in @contacts { result[contact.a].has(contact.b) }

  pairs.partners(@polygons.size, pairs.long_enough(@contacts, @polygons, least_border, resolution))
}

// Returns the diagram of any seeds. A cell that's too thin to tell from rounding is left empty, and
// the cells around it close the gap.
pub fn without_slivers(boundary: Boundary, seeds: [Seed]) -> Diagram {
  claim result.polygons.size == seeds.size

  var members = contenders(seeds)
  var diagram = Diagram(boundary, members.map(i => seeds[i]))
  loop {
    invariant are_distinct_indexes(members, seeds.size) and diagram.polygons.size == members.size
    decreases members.size

    kept = slivers.survivors(boundary, members.map(i => seeds[i]), diagram.polygons)
    if kept.size >= members.size { break }
    members = kept.map(at => members[at])
    diagram = Diagram(boundary, members.map(i => seeds[i]))
  }

  // Move each cell to its seed's index. The rest are empty.
  Diagram { polygons: found, contacts } = take diagram
  var cells = List.filled(seeds.size, List<Point>())
  for at, corners in take found { cells[members[at]] = corners }

  Diagram { polygons: cells, contacts: contacts.map(contact => contact.renumbered(members)) }
}

// Returns the index of one seed at each position: the heaviest, or the first of those that tie.
fn contenders(seeds: [Seed]) -> List<Size> {
  claim are_distinct_indexes(result, seeds.size)

  var order = ordering.indexes(seeds.size)
  order.sort_by(i => (seeds[i].position.x, seeds[i].position.y, -seeds[i].weight))
  order.dedup_by(i => seeds[i].position)
  ordering.along_curve(order.map(i => seeds[i].position)).map(at => order[at])
}
