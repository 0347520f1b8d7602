// Boundaries, sites and trees that several test files use.

import math { tau }
import ../../cells { Boundary, Node, Point, Site, Target }

pub fn point(x: F64, y: F64) -> Point { Point { x, y } }

pub fn site(x: F64, y: F64, weight: F64 = 0.0) -> Site {
  Site { label: "{x},{y}", position: point(x, y), weight }
}

pub fn target(x: F64, y: F64, share: F64 = 1.0) -> Target {
  Target { label: "{x},{y}", position: point(x, y), share }
}

pub fn ring(count: Size, center: Point, radius: F64) -> List<Point> {
  List.filled_by(count, i => {
    angle = tau * F64(i) / F64(count)
    center + point(angle.cos(), angle.sin()) * radius
  })
}

pub fn field() -> Boundary { Boundary.rectangle(100.0, 60.0) }

pub fn square() -> Boundary { Boundary.rectangle(4.0, 4.0) }

// Two pairs of sites that are so close together that they stall a fit in the field.
pub fn crowd() -> List<Target> {
  [
    target(20.0, 20.0, 1.0),
    target(20.0 + 1e-11, 20.0, 2.0),
    target(80.0, 40.0, 3.0),
    target(80.0, 40.0 + 1e-11, 4.0),
  ]
}

// Each of these is about 4 across, and fits between (0, 0) and (4, 4).
pub type Shape = square | triangle | strip | disk

pub fn Shape.boundary(self) -> Boundary {
  match self {
    :square => Boundary.rectangle(4.0, 4.0)
    :triangle => Boundary([point(0.0, 0.0), point(0.0, 4.0), point(4.0, 0.0)])
    :strip => Boundary([point(0.0, 0.0), point(0.1, 0.0), point(4.0, 4.0), point(3.9, 4.0)])
    :disk => Boundary(ring(40, point(2.0, 2.0), 2.0))
  }
}

pub fn leaf(share: F64) -> Node { :leaf("{share}", share) }

pub fn group(children: [Node]) -> Node { :group("group", copy children) }

// This and `food` are the two groups of README.md's budget.
pub fn home(power: F64 = 2.0) -> Node {
  :group("Home", [:leaf("Rent", 6.0), :leaf("Power", power)])
}

pub fn food(dining: F64 = 1.0, more: [Node] = []) -> Node {
  :group("Food", [Node.leaf("Groceries", 3.0), Node.leaf("Dining", dining)] + more)
}

// Returns groups that all have the same number of children. The leaves are numbered from 0.
pub fn even_tree(width: Size, levels: Int, share_of: fn(Int) -> F64) -> List<Node> {
  var nodes = List.filled_by(width.pow(levels), k => Node.leaf("{k}", share_of(k)))
  for _ in 1..levels {
    nodes = nodes.chunks(width).map(chunk => Node.group("group", copy chunk))
  }

  nodes
}

// Returns a group that holds a leaf and another such group, and so on to the given depth.
pub fn staircase(depth: Size) -> Node {
  var node = Node.leaf("last", 1.0)
  for _ in 0..depth { node = :group("group", [:leaf("step", 1.0), node]) }
  node
}
