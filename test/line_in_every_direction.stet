// Times `divide` for lines of sites in every direction, with runs that get no cell in every part.
// Each is compared with the same line without a run, since losing a cell should never be much more
// work than having one.

import random
import ../cells { Boundary, Point, Site }

const site_count = 50_000

const directions = [(1.0, 0.0), (0.0, 1.0), (1.0, 1.0), (1.0, -1.0), (0.6, 0.8), (-0.99, 0.1)]

fn main() -> u8 {
  var rng = random.new(1)
  for (x, y) in directions {
    for direction in [Point { x, y }, Point { x: -x, y: -y }] {
      limit = time_to_divide(direction, 0, 0) * 5 + 1s
      for _ in 0..4 {
        length = rng.between(site_count / 10, site_count / 2)
        for start in [0, rng.below(site_count - length)] {
          time = time_to_divide(direction, start, start + length)
          if time > limit {
            Console.print("{length} empty cells from {start}, along {direction}, took {time}")
            return 1
          }
        }
      }
    }
  }

  0
}

// The sites from `start` to `end` are too light to get cells.
fn time_to_divide(direction: Point, start: Int, end: Int) -> Duration {
  road = Boundary.rectangle(F64(site_count), 100.0)
  boundary = Boundary(road.corners.map(corner => corner.rotate(direction)))
  sites = List.filled_by(site_count, i => {
    position = Point { x: F64(i) + 0.5, y: 50.0 }.rotate(direction)
    Site { label: "", position, weight: if start <= i < end { -1e11 } else { 0.0 } }
  })

  before = Clock.monotonic()
  found = cells.divide(boundary, sites)
  if found.count(cell => cell.is_empty()) != end - start { panic("the wrong cells are empty") }
  Clock.monotonic() - before
}
