// Orders in which to visit points, so that each step is short. They only affect speed and rounding.

import splitmix
import ./exact { Point }

// Returns the points' indexes in the order that a Hilbert curve passes them. The curve is drawn
// over the ranks of their coordinates, so that it also finds its way through tight clusters.
pub fn along_curve(points: [Point]) -> List<Size> {
  claim result.size == points.size and are_distinct_indexes(result, points.size)

  columns = ranks(points.map(point => (point.x, point.y)))
  rows = ranks(points.map(point => (point.y, point.x)))
  var side = 1
  while side < points.size { side *= 2 }

  distances = List.filled_by(points.size, i => hilbert_distance(columns[i], rows[i], side))
  var order = indexes(points.size)
  order.sort_by_int(i => distances[i])
  order
}

// Returns the indexes below `count` in rounds. Each round is in rising order, and is a random
// sample about twice as large as the one before. The result is the same on every call.
pub fn coarse_to_fine(count: Size) -> List<Size> {
  var order = indexes(count)
  order.sort_by_int(i => -Int(splitmix.mix(u64(i)).trailing_zeros()))
  order
}

pub fn indexes(count: Size) -> List<Size> { List<Size>.filled_by(count, i => i) }

pub spec fn are_distinct_indexes(list: [Size], count: Int) -> Bool {
  every j, index in list {
    index < count and every i in 0..j { list[i] != index }
  }
}

// Nothing in such a list is repeated.
pub spec fn is_rising(list: [Size]) -> Bool {
  every j in 0..list.size {
    every i in 0..j { list[i] < list[j] }
  }
}

fn ranks(keys: [(F64, F64)]) -> List<Int> {
  var order = indexes(keys.size), found = List.filled(keys.size, 0)
  order.sort_by(i => keys[i])
  for rank, i in order { found[i] = rank }
  found
}

// The side has to be a power of two.
fn hilbert_distance(column: Int, row: Int, side: Int) -> Int {
  var x = column, y = row, half = side / 2, distance = 0
  while half > 0 {
    decreases half

    // Find the quadrant, and turn it to face the way that the whole square does.
    if x < half and y < half {
      (x, y) = (y, x)
    } else if x < half {
      y -= half
      distance += half * half
    } else if y >= half {
      (x, y) = (x - half, y - half)
      distance += 2 * half * half
    } else {
      (x, y) = (half - 1 - y, 2 * half - 1 - x)
      distance += 3 * half * half
    }

    half /= 2
  }

  distance
}
