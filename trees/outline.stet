// A caller's tree, as a flat list. Nothing here recurses, so a tree may have any depth.

import math
import ../geometry/ordering

// A leaf has a label and a share. A group has a label and any number of children.
pub type Node = leaf(Text, F64) | group(Text, List<Node>)

// A node, whose parent is given by its index. Only a leaf has a share.
pub data Entry { label: Text, share: F64?, depth: Size, parent: Size? }

// Each list but `top` has an item for each node, and each group comes just before its descendants.
pub type Outline {
  pub readonly entries: List<Entry>,
  pub readonly top: List<Size>,
  pub readonly children: List<List<Size>>,
  // The index just past each node's last descendant.
  pub readonly ends: List<Size>,
}
  claim are_ends(@ends, @entries)
  claim has_sound_parents(@entries) and @children.size == @entries.size
  claim are_children_of(none, @top, @entries)
  claim every i, list in @children { are_children_of(i, list, @entries) }

// Some siblings that are still to be listed.
type Pending { nodes: [Node], depth: Size, parent: Size? }

pub fn Outline.new(nodes: [Node]) -> Outline {
  claim identical(result.entries.map(entry => entry.summary()), summaries(nodes, 0))

  entries = flattened(nodes)
  var top = List<Size>(), children = List.filled(entries.size, List<Size>())
  for i, entry in entries {
    if entry.parent is some(parent) { children[parent].push(i) } else { top.push(i) }
  }

  Outline { ends: ends_of(entries), entries, top, children }
}

fn flattened(nodes: [Node]) -> List<Entry> {
  claim identical(result.map(entry => entry.summary()), summaries(nodes, 0))
  claim has_sound_parents(result)

  var entries = List<Entry>()
  var stack: List<Pending> = [Pending { nodes, depth: 0, parent: none }]
  while stack.pop() is some(next) {
    invariant identical(
      entries.map(entry => entry.summary()) + unlisted(stack),
      summaries(nodes, 0),
    )
    invariant has_sound_parents(entries)
    invariant every level, pending in stack {
      pending.depth == level and is_below(pending.parent, level, entries)
    }

    decreases (unlisted(stack).size, stack.size)

    if next.nodes.is_empty() { continue }

    (depth, parent) = (next.depth, next.parent)
    stack.push(Pending { nodes: next.nodes[1..], depth, parent })
    match next.nodes[0] {
      :leaf(label, share) => entries.push(Entry { label, share, depth, parent })
      :group(label, children) => {
        stack.push(Pending { nodes: children, depth: depth + 1, parent: entries.size })
        entries.push(Entry { label, share: none, depth, parent })
      }
    }
  }

  entries
}

fn ends_of(entries: [Entry]) -> List<Size> {
  claim are_ends(result, entries)

  var found = List<Size>.filled(entries.size, entries.size)
  for i, entry in reverse entries {
    var end = i + 1
    while end < entries.size and entries[end].depth > entry.depth {
      decreases entries.size - end

      end = found[end]
    }

    found[i] = end
  }

  found
}

// Returns the child indexes that lead from the top-level list to a node.
pub fn Outline.path_to(self, node: Size) -> List<Size> {
  require node < @entries.size

  var path = List<Size>(), at = node
  while @entries[at].parent is some(parent) {
    decreases at

    path.push(@children[parent].count(sibling => sibling < at))
    at = parent
  }

  path.push(@top.count(sibling => sibling < at))
  path.reversed()
}

// Takes a number for each node, and replaces each group's with the sum of its children's.
pub fn Outline.sum_up(self, take values: List<F64>) -> List<F64> {
  require values.size == @entries.size
  claim result.size == @entries.size and every i, entry in @entries {
    identical(
      result[i],
      if entry.share is none {
        math.exact_sum(@children[i].map(child => result[child]))
      } else {
        (old values)[i]
      },
    )
  }

  for i, entry in reverse @entries {
    if entry.share is none {
      values[i] = math.exact_sum(@children[i].map(child => values[child]))
    }
  }

  values
}

// Returns, for each node, the most times that a cell is split on the way from it to a leaf.
pub fn Outline.heights(self) -> List<Size> {
  claim result.size == @entries.size

  var found = List<Size>.filled(@entries.size, 0)
  for i, children in reverse @children {
    invariant found.size == @entries.size and every height in found { height <= @entries.size - i }

    below = children.map(child => found[child]).max() else 0
    found[i] = if children.size > 1 { below + 1 } else { below }
  }

  found
}

// The claims above are written in these terms.

// What the caller's tree says of a node. Only a leaf has a share.
pub spec data Summary { label: Text, share: F64?, depth: Int }

// Returns the nodes in order, each group just before its descendants.
pub spec fn summaries(nodes: [Node], depth: Int) -> [Summary] {
  if nodes.size == 0 { return [] }
  match nodes[0] {
    :leaf(label, share) => [Summary { label, share, depth }] + summaries(nodes[1..], depth)
    :group(label, children) => [Summary { label, share: none, depth }]
      + summaries(children, depth + 1)
      + summaries(nodes[1..], depth)
  }
}

pub spec fn Entry.summary(self) -> Summary {
  Summary { label: @label, share: @share, depth: @depth }
}

spec fn unlisted(stack: [Pending]) -> [Summary] {
  next = stack.last() else return []
  summaries(next.nodes, next.depth) + unlisted(stack[..stack.size - 1])
}

pub spec fn has_sound_parents(entries: [Entry]) -> Bool {
  every i, entry in entries { is_below(entry.parent, entry.depth, entries[..i]) }
}

// Whether a node with this parent and depth may come next.
pub spec fn is_below(parent: Size?, depth: Int, entries: [Entry]) -> Bool {
  if parent is some(p) {
    p < entries.size
      and entries[p].share is none
      and depth == entries[p].depth + 1
      and depth <= entries.size
      and every later in p + 1..entries.size { entries[later].depth >= depth }
  } else {
    depth == 0
  }
}

pub spec fn are_children_of(parent: Size?, list: [Size], entries: [Entry]) -> Bool {
  ordering.is_rising(list)
    and (every child in list { child < entries.size and entries[child].parent == parent })
    and every i, entry in entries {
      if entry.parent == parent { list.has(i) }
    }
}

pub spec fn are_ends(ends: [Size], entries: [Entry]) -> Bool {
  ends.size == entries.size and every i, end in ends { is_end(end, i, entries) }
}

pub spec fn is_end(end: Int, node: Int, entries: [Entry]) -> Bool {
  0 <= node < end <= entries.size
    and every i in node + 1..end { entries[i].depth > entries[node].depth }
}
