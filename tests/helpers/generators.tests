// Random inputs that several test files use.

import random { Rng }
import ../../cells { Node, Target }
import ./inputs { point }

// Returns up to 30 targets in and around the shapes. Their shares differ up to a thousandfold, and
// a few are 0.
pub fn scattered(edit rng: Rng) -> List<Target> {
  List.filled_by(1 + rng.below(30), i => {
    position = point(rng.float() * 6.0 - 1.0, rng.float() * 6.0 - 1.0)
    share = if i > 0 and rng.chance(0.1) { 0.0 } else { 1000.0.pow(rng.float()) }
    Target { label: "site {i}", position, share }
  })
}

// Returns a tree in which leaves and groups are mixed. Some shares are 0, and the others are from 1
// to the largest. Some groups are empty or have an only child.
pub fn random_tree(edit rng: Rng, largest: F64) -> List<Node> {
  random_nodes(edit rng, largest, 3) + [Node.leaf("last", 1.0)]
}

fn random_nodes(edit rng: Rng, largest: F64, levels: Int) -> List<Node> {
  List.filled_by(rng.below(5), i => {
    if levels > 0 and rng.chance(0.5) {
      return Node.group("group {i}", random_nodes(edit rng, largest, levels - 1))
    }

    Node.leaf("leaf {i}", if rng.chance(0.1) { 0.0 } else { largest.pow(rng.float()) })
  })
}
