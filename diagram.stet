// The power diagram of some seeds, cut to a boundary.

import ./boundary { Boundary }
import ./geometry/borders { Border }
import ./geometry/exact { Point, Seed }
import ./geometry/polygons

// There's a polygon for each seed, in the same order, and one contact for each pair of neighbors.
pub data Diagram { polygons: List<List<Point>>, contacts: List<Contact> }

// The cells of the seeds at indexes a and b share a border of this length.
pub data Contact { a: Size, b: Size, length: F64 }

// No two seeds may be at the same position.
pub fn Diagram.new(boundary: Boundary, seeds: [Seed]) -> Diagram {
  var cells = List<List<Point>>(), outline = List<Point>(), clipped = List<Point>()
  for i, seed in seeds {
    outline.clear()
    outline.extend(boundary.corners)
    for j, rival in seeds {
      if j == i { continue }
      Border.between(seed, rival, boundary.resolution).clip(outline, edit clipped)
      swap(edit outline, edit clipped)
    }

    cells.push(polygons.tidy(outline, boundary.resolution))
  }

  var contacts = List<Contact>()
  for a in 0..seeds.size {
    for b in 0..a {
      border = Border.between(seeds[a], seeds[b], boundary.resolution)
      length = border.shared_length(cells[a], cells[b], boundary.resolution) else continue
      contacts.push(Contact { a, b, length })
    }
  }

  Diagram { polygons: cells, contacts }
}

// Returns the indexes of each cell's neighbors, in rising order.
pub fn Diagram.neighbors(self) -> List<List<Size>> {
  var lists = List.filled(@polygons.size, List<Size>())
  for contact in @contacts {
    lists[contact.a].push(contact.b)
    lists[contact.b].push(contact.a)
  }

  for edit list in lists { list.sort() }
  lists
}

// Returns the diagram of any seeds. A cell that's too thin to tell from rounding is left empty, and
// the cells around it close the gap.
pub fn without_slivers(boundary: Boundary, seeds: [Seed]) -> Diagram {
  var members = contenders(seeds)
  var diagram = Diagram(boundary, members.map(i => seeds[i]))

  // The largest cell always stays, so that something covers the boundary.
  largest = diagram.polygons.find_max_by(corners => polygons.area(corners))
  var survivors = List<Size>()
  for at, corners in diagram.polygons {
    if at == largest or not polygons.is_sliver(corners, boundary.resolution) {
      survivors.push(members[at])
    }
  }

  if survivors.size < members.size {
    members = survivors
    diagram = Diagram(boundary, members.map(i => seeds[i]))
  }

  var cells = List.filled(seeds.size, List<Point>())
  for at, corners in take diagram.polygons { cells[members[at]] = corners }
  for edit contact in diagram.contacts {
    contact = Contact { ..contact, a: members[contact.a], b: members[contact.b] }
  }

  Diagram { polygons: cells, contacts: diagram.contacts }
}

// Returns the index of one seed at each position: the heaviest, or the first of those that tie.
fn contenders(seeds: [Seed]) -> List<Size> {
  var order = List<Size>.filled_by(seeds.size, i => i)
  order.sort_by(i => (seeds[i].position.x, seeds[i].position.y, -seeds[i].weight))
  order.dedup_by(i => seeds[i].position)
  order
}
