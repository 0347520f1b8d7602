// Fits more sites than the other tests can afford to, and checks what's cheap to check.

import random
import ../cells { Boundary, Point, Target }

const site_count = 20_000

fn main() -> u8 {
  var rng = random.new(1)
  boundary = Boundary.rectangle(1600.0, 900.0)
  targets = List.filled_by(site_count, i => {
    position = Point { x: 1600.0 * rng.float(), y: 900.0 * rng.float() }
    Target { label: "site {i}", position, share: 100.0.pow(rng.float()) }
  })

  :fitted(layout) = cells.fit(boundary, targets) else {
    Log.line("the fit missed its targets")
    return 1
  }

  area = layout.cells.sum(cell => cell.area())

  // Apart from those along the boundary, cells have six neighbors on average.
  neighbors = F64(layout.cells.sum(cell => cell.neighbors.size)) / F64(site_count)
  Console.print("{layout.steps} steps, an area of {area}, and {neighbors} neighbors for each cell")
  is_sound = area.is_near(boundary.area, 1e-6) and 5.9 < neighbors < 6.0
  if is_sound and layout.steps <= 20 { 0 } else { 1 }
}
