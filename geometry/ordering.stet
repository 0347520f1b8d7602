// Orders in which to visit points, so that each step is short. They only affect speed and rounding.

import splitmix
import ./exact { Point }

// The distance along a curve with more levels than this wouldn't fit in an Int.
const max_levels = 31

// Returns the points' indexes in the order that a Hilbert curve passes them. The curve is drawn
// over the ranks of their coordinates, so that it also finds its way through tight clusters.
pub fn along_curve(points: [Point]) -> List<Size> {
  claim result.size == points.size and are_distinct_indexes(result, points.size)

  columns = ranks(points.map(point => (point.x, point.y)))
  rows = ranks(points.map(point => (point.y, point.x)))
  var levels = 0
  while (1 << levels) < points.size { levels += 1 }

  distances = List.filled_by(points.size, i => hilbert_distance(columns[i], rows[i], levels))
  var order = indexes(points.size)
  order.sort_by_int(i => distances[i])
  order
}

// Returns the indexes below `count` in rounds. Each round is in rising order, and is a random
// sample about twice as large as the one before. The result is the same on every call.
pub fn coarse_to_fine(count: Size) -> List<Size> {
  claim result.size == count and are_distinct_indexes(result, count)

  var order = indexes(count)
  order.sort_by_int(i => -Int(splitmix.mix(u64(i)).trailing_zeros()))
  order
}

pub fn indexes(count: Size) -> List<Size> { List<Size>.filled_by(count, i => i) }

pub spec fn are_distinct_indexes(list: [Size], count: Int) -> Bool {
  every j, index in list {
    index < count and every i in 0..j { list[i] != index }
  }
}

// Nothing in such a list is repeated.
pub spec fn is_rising(list: [Size]) -> Bool {
  every j in 0..list.size {
    every i in 0..j { list[i] < list[j] }
  }
}

// Returns the place that each key has, once they're sorted.
pub fn ranks(keys: [(F64, F64)]) -> List<Size> {
  claim result.size == keys.size

  var order = indexes(keys.size), found = List<Size>.filled(keys.size, 0)
  order.sort_by(i => keys[i])
  for rank, i in order { found[i] = rank }
  found
}

// The curve fills a square whose side is 2^levels. Beyond `max_levels`, nearby points tie.
fn hilbert_distance(column: Size, row: Size, levels: Int) -> Int {
  require 0 <= levels <= 56

  var x = u64(column), y = u64(row), distance = 0
  for depth in 0..min(levels, max_levels) {
    level = levels - 1 - depth
    (is_right, is_high) = (((x >> level) & 1) == 1, ((y >> level) & 1) == 1)

    // Find the quadrant, and turn it to face the way that the whole square does.
    distance *= 4
    if is_high {
      distance += if is_right { 2 } else { 1 }
    } else if is_right {
      (x, y) = (~y, ~x)
      distance += 3
    } else {
      (x, y) = (y, x)
    }
  }

  distance
}
