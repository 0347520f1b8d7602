// Times `divide` and `fit` against a fixed limit, for 200,000 sites on a straight line where a run
// of them gets no cell. It also checks every area.

import ../cells { Boundary, Cell, Point, Site, Target }

fn main() -> u8 {
  results = [divides_road(is_upright: false), divides_road(is_upright: true), fits_road()]
  if results.has(false) { 1 } else { 0 }
}

fn post(i: Int) -> Point { Point { x: F64(i) + 0.5, y: 50.0 } }

fn divides_road(is_upright: Bool) -> Bool {
  road = if is_upright { Boundary.rectangle(100.0, 2e5) } else { Boundary.rectangle(2e5, 100.0) }
  sites = List.filled_by(200_000, i => {
    position = if is_upright { Point { x: post(i).y, y: post(i).x } } else { post(i) }
    Site { label: "", position, weight: if i == 40_000 { 1.6e9 } else { 0.0 } }
  })

  start = Clock.monotonic()
  found = cells.divide(road, sites)
  is_within("divide", start, 10s) and has_areas(found, i => match i {
    40_000 => 8e6
    0 | 80_000 => 50.0
    else => if i < 80_000 { 0.0 } else { 100.0 }
  })
}

fn fits_road() -> Bool {
  targets = List.filled_by(200_000, i => {
    Target { label: "", position: post(i), share: if i < 60_000 { 0.0 } else { 1.0 } }
  })

  start = Clock.monotonic()
  outcome = cells.fit(Boundary.rectangle(2e5, 100.0), targets)
  is_within("fit", start, 10s)
    and outcome is :fitted(layout)
    and has_areas(layout.cells, i => if i < 60_000 { 0.0 } else { 2e7 / 140_000.0 })
}

fn is_within(job: Str, start: MonotonicTime, limit: Duration) -> Bool {
  time = Clock.monotonic() - start
  if time >= limit { Console.print("{job} took {time}, and the limit is {limit}") }
  time < limit
}

fn has_areas(found: [Cell], area_of: fn(Int) -> F64) -> Bool {
  for i, cell in found {
    if not cell.area().is_near(area_of(i), 1e-6 * area_of(i)) {
      Console.print("cell {i} has an area of {cell.area()}, and not {area_of(i)}")
      return false
    }
  }

  true
}
