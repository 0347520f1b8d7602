// Prints an SVG treemap of a household's monthly budget. Each category gets its share of a disk,
// and its cell is then divided among its items.

import markup
import math { tau }
import ../cells { Boundary, Node, Point, Region }

const budget: List<Node> = [
  :group("Home", [
    :leaf("Rent", 1150.0),
    :leaf("Power", 140.0),
    :leaf("Repairs", 110.0),
    :leaf("Water", 55.0),
    :leaf("Internet", 60.0),
  ]),
  :group("Food", [
    :leaf("Groceries", 430.0),
    :leaf("Dining", 170.0),
    :leaf("Lunches", 95.0),
    :leaf("Coffee", 45.0),
  ]),
  :group("Travel", [:leaf("Car", 260.0), :leaf("Fuel", 120.0), :leaf("Trains", 85.0)]),
  :group("Savings", [:leaf("Pension", 380.0), :leaf("Rainy day", 190.0)]),
  :group("Fun", [
    :leaf("Trips", 210.0),
    :leaf("Sport", 75.0),
    :leaf("Music", 50.0),
    :leaf("Books", 40.0),
  ]),
]

// There's one for each category.
const hues = [205, 95, 35, 165, 340]

const radius = 340.0

data Missed {}

Missed is Shown {
  fn text(self) -> Text { "the cells couldn't be given their areas" }
}

fn on_circle(index: Int, count: Int) -> Point {
  angle = tau * F64(index) / F64(count)
  Point { x: angle.cos(), y: angle.sin() } * radius
}

fn points(cell: Region) -> Text {
  cell.corners.map(corner => "{corner.x.to_fixed(2)},{corner.y.to_fixed(2)}").join(" ")
}

fn draw_item(cell: Region, color: Str) -> Html {
  center = cell.center() else panic("every item has a share")
  size = (cell.area().sqrt() / 7.0).round()
  """
    <polygon points="{points(cell)}" fill="{color}" stroke="white" stroke-width="1.5"/>
    <text x="{center.x.round()}" y="{(center.y + size / 3.0).round()}" font-size="{size}">{cell.label}</text>

    """
}

fn treemap() -> Html {
  disk = Boundary(List.filled_by(120, i => on_circle(i, 120)))
  :fitted(layout) = cells.fit_tree(disk, budget) else fail Missed {}
  var shapes = List<Html>()
  for at, category in layout.regions.filter(region => region.depth == 0) {
    for i, item in category.children {
      shapes.push(draw_item(layout.regions[item], "hsl({hues[at]}, 60%, {66 + 4 * i}%)"))
    }

    shapes.push("""
      <polygon points="{points(category)}" fill="none" stroke="white" stroke-width="7"/>

      """)
  }

  """
    <svg xmlns="http://www.w3.org/2000/svg" viewBox="-350 -350 700 700" font-family="sans-serif" text-anchor="middle" stroke-linejoin="round">
    {shapes}</svg>
    """
}

fn main() { Console.print(treemap().text()) }
