// Divides a convex region into power diagram cells around weighted sites, and adjusts the weights
// until every cell has the area asked for.

pub module

import ./boundary as boundaries
import ./geometry/exact

// This is std's two-dimensional vector, as in `Point { x: 1.0, y: 2.0 }`.
pub type Point = exact.Point
pub type Boundary = boundaries.Boundary
pub type BoundaryError = boundaries.BoundaryError
