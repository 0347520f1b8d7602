// Turns pairs of cells that touch into a list of neighbors for each cell.

import ./geometry/exact { Point }
import ./geometry/ordering { is_rising }
import ./geometry/polygons

pub type LeastBorder = F64 where 0.0 <= it <= 1.0

// The cells at indexes a and b share a border of this length.
pub data Contact { a: Size, b: Size, length: F64 }

pub fn joins_two_cells(contact: Contact, cells: [List<Point>]) -> Bool {
  contact.a != contact.b
    and contact.a < cells.size
    and cells[contact.a].size > 0
    and contact.b < cells.size
    and cells[contact.b].size > 0
}

// Returns the same contact in another list of cells, where each is at the given index.
pub fn Contact.renumbered(self, indexes: [Size]) -> Contact {
  require @a < indexes.size and @b < indexes.size

  Contact { ..self, a: indexes[@a], b: indexes[@b] }
}

// Returns the pairs whose border is long enough for either cell. If each cell decided for itself,
// being neighbors wouldn't be mutual.
// allow(slow-guard): It's one pass, and importers would prove a `proved require` again.
pub fn long_enough(
  contacts: [Contact],
  cells: [List<Point>],
  least_border: LeastBorder,
  resolution: F64,
) -> List<(Size, Size)> {
  require every contact in contacts { contact.a < cells.size and contact.b < cells.size }
  claim every pair in result {
    any contact in contacts {
      pair == (contact.a, contact.b)
        and (least_border == 0.0
          or contact.length >= least_border * polygons.perimeter(cells[contact.a]) - resolution
          or contact.length >= least_border * polygons.perimeter(cells[contact.b]) - resolution)
    }
  }

  // No cell loses a border that's long enough for it, however large the other cell is.
  claim if 0.0 <= resolution < F64.infinity() {
    every contact in contacts {
      if contact.length >= least_border * polygons.perimeter(cells[contact.a])
          or contact.length >= least_border * polygons.perimeter(cells[contact.b]) {
        result.has((contact.a, contact.b))
      }
    }
  }

  if least_border == 0.0 { return contacts.map(contact => (contact.a, contact.b)) }

  // Taking off the resolution keeps a border of exactly that fraction, however it was rounded.
  needed = cells.map(corners => least_border * polygons.perimeter(corners) - resolution)
  prove every contact in contacts {
    every i, corners in cells {
      if 0.0 <= resolution < F64.infinity()
          and contact.length >= least_border * polygons.perimeter(corners) {
        contact.length >= needed[i]
      }
    }
  } by {
    margin_loses_nothing(contact.length, least_border * polygons.perimeter(corners), resolution)
  }

  contacts
    .filter(contact => contact.length >= needed[contact.a] or contact.length >= needed[contact.b])
    .map(contact => (contact.a, contact.b))
}

// Returns, for each index below `count`, those that it's paired with, in rising order.
// allow(slow-guard): It's one pass, and importers would prove a `proved require` again.
pub fn partners(count: Size, pairs: [(Size, Size)]) -> List<List<Size>> {
  require every pair in pairs { pair.0 < count and pair.1 < count }
  claim result.size == count
  claim every a, list in result {
    is_rising(list) and every b in list { pairs.has((a, b)) or pairs.has((b, a)) }
  }

  claim every pair in pairs { result[pair.0].has(pair.1) and result[pair.1].has(pair.0) }

  var lists = List.filled(count, List<Size>())
  for (a, b) in pairs {
    lists[a].push(b)
    lists[b].push(a)
  }

  spec unsorted = lists
  for at, edit list in lists {
    invariant lists.size == unsorted.size and every a in 0..lists.size {
      (a >= at or is_rising(lists[a])) and every b: Size { lists[a].has(b) == unsorted[a].has(b) }
    }

    sort_without_repeats(edit list)
  }

  lists
}

fn sort_without_repeats(edit list: List<Size>) {
  claim is_rising(list) and every n: Size { list.has(n) == (old list).has(n) }

  list.sort()
  list.dedup()
}

proof fn margin_loses_nothing(length: F64, limit: F64, margin: F64) {
  claim if 0.0 <= margin < F64.infinity() and length >= limit { length >= limit - margin }
}
