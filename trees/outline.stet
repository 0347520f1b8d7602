// A caller's tree, as a flat list. Nothing here recurses, so a tree may have any depth.

import math

// A leaf has a label and a share. A group has a label and any number of children.
pub type Node = leaf(Text, F64) | group(Text, List<Node>)

// A node, whose parent is given by its index. Only a leaf has a share.
pub data Entry { label: Text, share: F64?, depth: Size, parent: Size? }

// Each list but `top` has an item for each node, and each group comes just before its descendants.
pub type Outline {
  pub readonly entries: List<Entry>,
  pub readonly top: List<Size>,
  pub readonly children: List<List<Size>>,
}

// Some siblings that are still to be listed.
type Pending { nodes: [Node], depth: Size, parent: Size? }

pub fn Outline.new(nodes: [Node]) -> Outline {
  entries = flattened(nodes)
  var top = List<Size>(), children = List.filled(entries.size, List<Size>())
  for i, entry in entries {
    if entry.parent is some(parent) { children[parent].push(i) } else { top.push(i) }
  }

  Outline { entries, top, children }
}

fn flattened(nodes: [Node]) -> List<Entry> {
  var entries = List<Entry>()
  var stack: List<Pending> = [Pending { nodes, depth: 0, parent: none }]
  while stack.pop() is some(next) {
    if next.nodes.is_empty() { continue }

    (depth, parent) = (next.depth, next.parent)
    stack.push(Pending { nodes: next.nodes[1..], depth, parent })
    match next.nodes[0] {
      :leaf(label, share) => entries.push(Entry { label, share, depth, parent })
      :group(label, children) => {
        stack.push(Pending { nodes: children, depth: depth + 1, parent: entries.size })
        entries.push(Entry { label, share: none, depth, parent })
      }
    }
  }

  entries
}

// Returns the child indexes that lead from the top-level list to a node.
pub fn Outline.path_to(self, node: Size) -> List<Size> {
  require node < @entries.size

  var path = List<Size>(), at = node
  while @entries[at].parent is some(parent) {
    path.push(@children[parent].count(sibling => sibling < at))
    at = parent
  }

  path.push(@top.count(sibling => sibling < at))
  path.reversed()
}

// Takes a number for each node, and replaces each group's with the sum of its children's.
pub fn Outline.sum_up(self, take values: List<F64>) -> List<F64> {
  require values.size == @entries.size

  for i, entry in reverse @entries {
    if entry.share is none {
      values[i] = math.exact_sum(@children[i].map(child => values[child]))
    }
  }

  values
}

// Returns, for each node, the most times that a cell is split on the way from it to a leaf.
pub fn Outline.heights(self) -> List<Size> {
  claim result.size == @entries.size

  var found = List<Size>.filled(@entries.size, 0)
  for i, children in reverse @children {
    below = children.map(child => found[child]).max() else 0
    found[i] = if children.size > 1 { below + 1 } else { below }
  }

  found
}

// Returns, for each node, the index just past its last descendant.
pub fn Outline.ends(self) -> List<Size> {
  claim result.size == @entries.size

  var found = List<Size>.filled(@entries.size, @entries.size)
  for i, entry in reverse @entries {
    var end = i + 1
    while end < @entries.size and @entries[end].depth > entry.depth {
      decreases @entries.size - end

      end = found[end]
    }

    found[i] = end
  }

  found
}
