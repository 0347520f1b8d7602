// Prints an SVG treemap of a household's monthly budget. Each category gets its share of a disk,
// and its cell is then divided among its items.

import markup
import math { tau }
import ../cells { Boundary, Cell, FitOptions, Point, Target }

data Category { name: Text, hue: Int, items: List<(Text, F64)> }

const budget: List<Category> = [
  Category {
    name: "Home",
    hue: 205,
    items: [
      ("Rent", 1150.0),
      ("Power", 140.0),
      ("Repairs", 110.0),
      ("Water", 55.0),
      ("Internet", 60.0),
    ],
  },
  Category {
    name: "Food",
    hue: 95,
    items: [("Groceries", 430.0), ("Dining", 170.0), ("Lunches", 95.0), ("Coffee", 45.0)],
  },
  Category { name: "Travel", hue: 35, items: [("Car", 260.0), ("Fuel", 120.0), ("Trains", 85.0)] },
  Category { name: "Savings", hue: 165, items: [("Pension", 380.0), ("Rainy day", 190.0)] },
  Category {
    name: "Fun",
    hue: 340,
    items: [("Trips", 210.0), ("Sport", 75.0), ("Music", 50.0), ("Books", 40.0)],
  },
]

const radius = 340.0

data Missed {}

Missed is Shown {
  fn text(self) -> Text { "the cells couldn't be given their areas" }
}

fn on_circle(index: Int, count: Int) -> Point {
  angle = tau * F64(index) / F64(count)
  Point { x: angle.cos(), y: angle.sin() } * radius
}

// The sites only have to start at different positions, since centering moves them into their cells.
fn split(boundary: Boundary, shares: [(Text, F64)]) -> List<Cell> {
  targets = List.filled_by(shares.size, i => {
    Target { label: shares[i].0, position: on_circle(i, shares.size), share: shares[i].1 }
  })

  :fitted(layout) = cells.fit(boundary, targets, FitOptions { centering_rounds: 40 })
    else fail Missed {}
  layout.cells
}

fn points(cell: Cell) -> Text {
  cell.corners.map(corner => "{corner.x.to_fixed(2)},{corner.y.to_fixed(2)}").join(" ")
}

fn draw_item(cell: Cell, color: Str) -> Html {
  center = cell.center() else panic("every item has a share")
  size = (cell.area().sqrt() / 7.0).round()
  """
    <polygon points="{points(cell)}" fill="{color}" stroke="white" stroke-width="1.5"/>
    <text x="{center.x.round()}" y="{(center.y + size / 3.0).round()}" font-size="{size}">{cell.site.label}</text>

    """
}

fn treemap() -> Html {
  disk = Boundary(List.filled_by(120, i => on_circle(i, 120)))
  totals = budget.map(category => (category.name, category.items.sum(item => item.1)))
  var shapes = List<Html>()
  for at, region in split(disk, totals) {
    category = budget[at]
    for i, cell in split(Boundary(region.corners), category.items) {
      shapes.push(draw_item(cell, "hsl({category.hue}, 60%, {66 + 4 * i}%)"))
    }

    shapes.push("""
      <polygon points="{points(region)}" fill="none" stroke="white" stroke-width="7"/>

      """)
  }

  """
    <svg xmlns="http://www.w3.org/2000/svg" viewBox="-350 -350 700 700" font-family="sans-serif" text-anchor="middle" stroke-linejoin="round">
    {shapes}</svg>
    """
}

fn main() { Console.print(treemap().text()) }
