// Lays out a larger tree than the other tests can afford to, and checks what's cheap to check.

import random
import ../cells { Boundary, Node }

const leaf_count = 50_000

fn main() -> u8 {
  var rng = random.new(1)
  var nodes = List.filled_by(leaf_count, i => Node.leaf("leaf {i}", 100.0.pow(rng.float())))
  for _ in 0..4 {
    nodes = nodes.chunks(10).map(chunk => Node.group("group", copy chunk))
  }

  boundary = Boundary.rectangle(1600.0, 900.0)
  :fitted(layout) = cells.fit_tree(boundary, nodes) else {
    Log.line("the tree missed its targets")
    return 1
  }

  leaves = layout.regions.filter(region => region.is_leaf)
  area = leaves.sum(leaf => leaf.area())

  // Apart from those along the boundary, leaves have six neighbors on average.
  neighbors = F64(leaves.sum(leaf => leaf.leaf_neighbors.size)) / F64(leaf_count)
  Console.print("{layout.steps} steps, an area of {area}, and {neighbors} neighbors for each leaf")
  is_sound = area.is_near(boundary.area, 1e-5) and 5.9 < neighbors < 6.0
  if is_sound and layout.steps <= 4 * leaf_count { 0 } else { 1 }
}
