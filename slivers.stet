// Chooses the seeds that lose their cells, because those are too thin to tell from rounding.

import ./boundary { Boundary }
import ./diagram { Diagram }
import ./geometry/exact { Point, Seed }
import ./geometry/ordering { are_distinct_indexes }
import ./geometry/polygons
import ./geometry/triangulation { Triangulation }

// What a round decides for a seed. One that waits is a sliver, or is beside one.
type Fate = goes | stays | waits

// Returns the indexes of the seeds that keep a cell, in rising order. Slivers that are side by side
// may together be far wider than rounding, so they go a few at a time, while the others grow.
pub fn survivors(boundary: Boundary, seeds: [Seed], cells: [List<Point>]) -> List<Size> {
  require cells.size == seeds.size
  claim are_distinct_indexes(result, seeds.size) and result.size <= seeds.size

  var is_kept = List.filled(seeds.size, false), open = ordering.indexes(seeds.size)
  var round = fates(boundary, seeds, cells)
  loop {
    invariant round.size == open.size and every i in open { i < seeds.size }
    invariant round.has(:goes) or not round.has(:waits)
    decreases open.size

    var waiting = List<Size>()
    for at, fate in round {
      invariant waiting.size == round[..at].count_of(:waits)
      invariant waiting.size <= at - if round[..at].has(:goes) { 1 } else { 0 }

      match fate {
        :goes => {}
        :stays => is_kept[open[at]] = true
        :waits => waiting.push(open[at])
      }
    }

    if waiting.is_empty() { return ordering.indexes(seeds.size).filter(i => is_kept[i]) }

    // This lets an importer's check, which reads no claims, see that the loop ends.
    if waiting.size >= open.size { never }

    // The other seeds don't shape any sliver, so leaving them out only saves time.
    open = waiting
    nearby = open.map(i => seeds[i])
    round = fates(boundary, nearby, Diagram(boundary, nearby).polygons)
  }
}

fn fates(boundary: Boundary, seeds: [Seed], cells: [List<Point>]) -> List<Fate> {
  require cells.size == seeds.size
  claim result.size == seeds.size

  // Every round but the last gets rid of a seed.
  claim result.has(:goes) or not result.has(:waits)

  // The largest cell always stays, so that something covers the boundary.
  largest = cells.find_max_by(corners => polygons.rough_area(corners))
  present = ordering.indexes(cells.size).filter(i => i == largest or not cells[i].is_empty())
  is_thin = present.map(i => i != largest and polygons.is_sliver(cells[i], boundary.resolution))

  var found = List.filled(cells.size, Fate.goes)
  for i in present { found[i] = :stays }
  if not is_thin.has(true) { return found }

  rivals = Triangulation(present.map(i => seeds[i]), boundary.corners).rivals()
  for at, i in present {
    invariant every k in 0..at {
      if is_thin[k] {
        any j in 0..=k { found[present[j]] == :goes }
      }
    }

    if is_thin[at] {
      is_spared = rivals[at].any(rival => rival < at and found[present[rival]] == :goes)
      found[i] = if is_spared { :waits } else { :goes }
    } else if rivals[at].any(rival => rival < present.size and is_thin[rival]) {
      found[i] = :waits
    }
  }

  found
}
