// Turns pairs of cells that touch into a list of neighbors for each cell.

import ./geometry/ordering { is_rising }

// Returns, for each index below `count`, those that it's paired with, in rising order.
// allow(slow-guard): It's one pass, and importers would prove a `proved require` again.
pub fn partners(count: Size, pairs: [(Size, Size)]) -> List<List<Size>> {
  require every pair in pairs { pair.0 < count and pair.1 < count }
  claim result.size == count
  claim every a, list in result {
    is_rising(list) and every b in list { pairs.has((a, b)) or pairs.has((b, a)) }
  }

  claim every pair in pairs { result[pair.0].has(pair.1) and result[pair.1].has(pair.0) }

  var lists = List.filled(count, List<Size>())
  for (a, b) in pairs {
    lists[a].push(b)
    lists[b].push(a)
  }

  spec unsorted = lists
  for at, edit list in lists {
    invariant lists.size == unsorted.size and every a in 0..lists.size {
      (a >= at or is_rising(lists[a])) and every b: Size { lists[a].has(b) == unsorted[a].has(b) }
    }

    sort_without_repeats(edit list)
  }

  lists
}

fn sort_without_repeats(edit list: List<Size>) {
  claim is_rising(list) and every n: Size { list.has(n) == (old list).has(n) }

  list.sort()
  list.dedup()
}
