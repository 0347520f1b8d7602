// Finds the leaves that border each other. Any two that do are on the two sides of one seam: that
// between the siblings that they descend from.

import ../geometry/borders { Border, Touch }
import ../geometry/exact { Point }
import ./division { Seam }
import ./outline { Outline }

// Returns each pair once. There's a cell for each node, and the seams are those of every group.
pub fn leaf_pairs(
  outline: Outline,
  cells: [List<Point>],
  seams: [Seam],
  resolution: F64,
) -> List<(Size, Size)> {
  require cells.size == outline.entries.size

  ends = outline.ends()
  var pairs = List<(Size, Size)>()
  for seam in seams {
    near = leaves_along(seam.border, seam.a, outline, ends, cells, resolution)
    far = leaves_along(seam.border, seam.b, outline, ends, cells, resolution)
    for (a, first) in near {
      for (b, second) in far {
        if seam.border.overlap(first, second, resolution) is not none { pairs.push((a, b)) }
      }
    }
  }

  pairs
}

// Returns the leaves at or below a node that reach the border, and where they do.
fn leaves_along(
  border: Border,
  node: Size,
  outline: Outline,
  ends: [Size],
  cells: [List<Point>],
  resolution: F64,
) -> List<(Size, Touch)> {
  var found = List<(Size, Touch)>(), at = node
  while at < ends[node] {
    decreases ends.size - at

    touch = border.touch(cells[at], resolution)
    if touch.is_empty() {
      at = ends[at]  // Nothing inside it can reach the border either.
    } else {
      if outline.entries[at].share is not none { found.push((at, touch)) }
      at += 1
    }
  }

  found
}
