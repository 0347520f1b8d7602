// Finds the leaves that border each other. Any two that do are on the two sides of one seam: that
// between the siblings that they descend from.

import ../geometry/borders { Border, Touch }
import ../geometry/exact { Point }
import ../pairs { Contact }
import ./division { Seam }
import ./outline { Outline }

// Returns each pair once. There's a cell for each node, and the seams are those of every group.
// allow(slow-guard): It's one pass, and importers would prove a `proved require` again.
pub fn leaf_contacts(
  outline: Outline,
  cells: [List<Point>],
  seams: [Seam],
  resolution: F64,
) -> List<Contact> {
  require cells.size == outline.entries.size
  require every seam in seams {
    seam.is_sound(cells)
      and outline.entries[seam.contact.a].depth == outline.entries[seam.contact.b].depth
  }

  claim every contact in result {
    contact.a < contact.b
      and is_drawn_leaf(contact.a, outline, cells)
      and is_drawn_leaf(contact.b, outline, cells)
  }

  var contacts = List<Contact>()
  for seam in seams {
    // Two leaves that are siblings have been measured already.
    if [seam.contact.a, seam.contact.b].all(node => outline.entries[node].share is not none) {
      contacts.push(seam.contact)
      continue
    }

    near = leaves_along(seam.border, seam.contact.a, outline, cells, resolution)
    far = leaves_along(seam.border, seam.contact.b, outline, cells, resolution)
    for (a, first) in near {
      for (b, second) in far {
        length = seam.border.overlap(first, second, resolution) else continue
        contacts.push(Contact { a, b, length })
      }
    }
  }

  contacts
}

pub spec fn is_drawn_leaf(node: Size, outline: Outline, cells: [List<Point>]) -> Bool {
  node < outline.entries.size
    and outline.entries[node].share is not none
    and node < cells.size
    and cells[node].size > 0
}

// Returns the leaves at or below a node that reach the border, and where they do.
fn leaves_along(
  border: Border,
  node: Size,
  outline: Outline,
  cells: [List<Point>],
  resolution: F64,
) -> List<(Size, Touch)> {
  require node < cells.size == outline.entries.size
  claim every leaf in result {
    node <= leaf.0 < outline.ends[node] and is_drawn_leaf(leaf.0, outline, cells)
  }

  var found = List<(Size, Touch)>(), at = node
  while at < outline.ends[node] {
    decreases cells.size - at

    touch = border.touch(cells[at], resolution)
    if touch.is_empty() {
      at = outline.ends[at]  // Nothing inside it can reach the border either.
    } else {
      if outline.entries[at].share is not none { found.push((at, touch)) }
      at += 1
    }
  }

  found
}
