// Finds the leaves that border each other. Any two that do are on the two sides of one seam: that
// between the siblings that they descend from.

import ../geometry/borders { Border, Touch }
import ../geometry/exact { Point }
import ./division { Seam }
import ./outline { Outline, are_ends }

// Returns each pair once. There's a cell for each node, and the seams are those of every group.
pub fn leaf_pairs(
  outline: Outline,
  cells: [List<Point>],
  seams: [Seam],
  resolution: F64,
) -> List<(Size, Size)> {
  require cells.size == outline.entries.size
  proved require every seam in seams {
    seam.a < seam.b < cells.size and outline.entries[seam.a].depth == outline.entries[seam.b].depth
  }

  claim every pair in result {
    pair.0 < pair.1
      and is_drawn_leaf(pair.0, outline, cells)
      and is_drawn_leaf(pair.1, outline, cells)
  }

  ends = outline.ends()
  var pairs = List<(Size, Size)>()
  for seam in seams {
    near = leaves_along(seam.border, seam.a, outline, ends, cells, resolution)
    far = leaves_along(seam.border, seam.b, outline, ends, cells, resolution)
    for (a, first) in near {
      for (b, second) in far {
        if seam.border.overlap(first, second, resolution) is not none { pairs.push((a, b)) }
      }
    }
  }

  pairs
}

pub spec fn is_drawn_leaf(node: Size, outline: Outline, cells: [List<Point>]) -> Bool {
  node < outline.entries.size
    and outline.entries[node].share is not none
    and node < cells.size
    and cells[node].size > 0
}

// Returns the leaves at or below a node that reach the border, and where they do.
fn leaves_along(
  border: Border,
  node: Size,
  outline: Outline,
  ends: [Size],
  cells: [List<Point>],
  resolution: F64,
) -> List<(Size, Touch)> {
  proved require are_ends(ends, outline.entries) and node < cells.size == ends.size
  claim every leaf in result {
    node <= leaf.0 < ends[node] and is_drawn_leaf(leaf.0, outline, cells)
  }

  var found = List<(Size, Touch)>(), at = node
  while at < ends[node] {
    decreases ends.size - at

    touch = border.touch(cells[at], resolution)
    if touch.is_empty() {
      at = ends[at]  // Nothing inside it can reach the border either.
    } else {
      if outline.entries[at].share is not none { found.push((at, touch)) }
      at += 1
    }
  }

  found
}
