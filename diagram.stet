// The power diagram of some seeds, cut to a boundary.

import ./boundary { Boundary }
import ./geometry/borders { Border }
import ./geometry/exact { Point, Seed }
import ./geometry/ordering
import ./geometry/polygons
import ./geometry/triangulation { Triangulation }
import ./slivers

// Above this, it's faster to cut a cell from the boundary's box and then see whether it's inside.
const many_corners = 32

// There's a polygon for each seed, in the same order, and one contact for each pair of neighbors.
pub data Diagram { polygons: List<List<Point>>, contacts: List<Contact> }

// The cells of the seeds at indexes a and b share a border of this length.
pub data Contact { a: Size, b: Size, length: F64 }

// It's fastest if the seeds are in `along_curve` order. Of the heaviest seeds at one position, any
// one may get the cell.
pub fn Diagram.new(boundary: Boundary, seeds: [Seed]) -> Diagram {
  mesh = Triangulation(seeds, boundary.corners)
  rivals = mesh.rivals()
  var cells = List<List<Point>>(), contacts = List<Contact>()
  var borders = List<Border>(), cutter = Cutter(boundary)
  for a, seed in seeds {
    borders.clear()
    for b in rivals[a] {
      borders.push(Border.between(seed, mesh.seeds[b], boundary.resolution))
    }

    cells.push(cutter.cell(boundary, borders))
    for k, b in rivals[a] {
      if b > a { continue }
      length = borders[k].shared_length(cells[a], cells[b], boundary.resolution) else continue
      contacts.push(Contact { a, b, length })
    }
  }

  Diagram { polygons: cells, contacts }
}

// Cuts cells out of a boundary, and reuses its memory from one to the next.
type Cutter { box: [Point; 4], outline: List<Point> = [], spare: List<Point> = [] }

fn Cutter.new(boundary: Boundary) -> Cutter {
  (low, high) = polygons.bounds(boundary.corners)
  Cutter { box: [low, Point { x: high.x, y: low.y }, high, Point { x: low.x, y: high.y }] }
}

// A seed with no borders has been hidden by the others, and its cell is empty.
fn Cutter.cell(edit self, boundary: Boundary, borders: [Border]) -> List<Point> {
  if borders.is_empty() { return [] }

  // Most cells don't reach the boundary, so they needn't pay for all of its corners.
  if boundary.corners.size > many_corners {
    @cut(@box, borders)
    if @outline.all(point => polygons.holds(boundary.corners, point)) {
      return polygons.tidy(@outline, boundary.resolution)
    }
  }

  @cut(boundary.corners, borders)
  polygons.tidy(@outline, boundary.resolution)
}

fn Cutter.cut(edit self, start: [Point], borders: [Border]) {
  @outline.clear()
  @outline.extend(start)
  for border in borders {
    border.clip(@outline, edit @spare)
    swap(edit @outline, edit @spare)
  }
}

// Returns the indexes of each cell's neighbors, in rising order.
pub fn Diagram.neighbors(self) -> List<List<Size>> {
  claim result.size == @polygons.size and are_mutual(result)

  var lists = List.filled(@polygons.size, List<Size>())
  for contact in @contacts {
    lists[contact.a].push(contact.b)
    lists[contact.b].push(contact.a)
  }

  for edit list in lists { list.sort() }
  lists
}

pub spec fn are_mutual(lists: [List<Size>]) -> Bool {
  every a, list in lists {
    every b in list { b < lists.size and lists[b].has(a) }
  }
}

// Returns the diagram of any seeds. A cell that's too thin to tell from rounding is left empty, and
// the cells around it close the gap.
pub fn without_slivers(boundary: Boundary, seeds: [Seed]) -> Diagram {
  var members = contenders(seeds)
  var diagram = Diagram(boundary, members.map(i => seeds[i]))
  loop {
    decreases members.size

    kept = slivers.survivors(boundary, members.map(i => seeds[i]), diagram.polygons)
    if kept.size == members.size { break }
    members = kept.map(at => members[at])
    diagram = Diagram(boundary, members.map(i => seeds[i]))
  }

  var cells = List.filled(seeds.size, List<Point>())
  for at, corners in take diagram.polygons { cells[members[at]] = corners }
  for edit contact in diagram.contacts {
    contact = Contact { ..contact, a: members[contact.a], b: members[contact.b] }
  }

  Diagram { polygons: cells, contacts: diagram.contacts }
}

// Returns the index of one seed at each position: the heaviest, or the first of those that tie.
fn contenders(seeds: [Seed]) -> List<Size> {
  var order = ordering.indexes(seeds.size)
  order.sort_by(i => (seeds[i].position.x, seeds[i].position.y, -seeds[i].weight))
  order.dedup_by(i => seeds[i].position)
  ordering.along_curve(order.map(i => seeds[i].position)).map(at => order[at])
}
