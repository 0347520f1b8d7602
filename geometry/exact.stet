// Geometric tests whose answers rounding can't change. Each tries floats first, and falls back on
// big integers when the result is too close to zero to trust. Every input has to be finite.

import big { Integer }
import vectors { Vec2 }

pub type Point = Vec2<F64>

// A site without its label. Its power at a point is its squared distance minus its weight.
pub data Seed { position: Point, weight: F64 }

// This is more than all that a formula's products can lose to underflow.
const underflow = 1e-300

// Returns 1 if the path from a through b to c turns counterclockwise, -1 if it turns clockwise, and
// 0 if the points are on one line.
pub fn turn(a: Point, b: Point, c: Point) -> Int {
  left = (a.x - c.x) * (b.y - c.y)
  right = (a.y - c.y) * (b.x - c.x)
  error = 1e-15 * (left.abs() + right.abs()) + underflow
  if left - right > error { return 1 }
  if right - left > error { return -1 }
  slow_turn(a, b, c)
}

fn slow_turn(a: Point, b: Point, c: Point) -> Int {
  n = whole_numbers([a.x, a.y, b.x, b.y, c.x, c.y])
  cross(n[0].sub(n[4]), n[1].sub(n[5]), n[2].sub(n[4]), n[3].sub(n[5])).sign()
}

fn cross(ax: Integer, ay: Integer, bx: Integer, by: Integer) -> Integer {
  ax.mul(by).sub(ay.mul(bx))
}

// Multiplies all of the numbers by one power of two, which is large enough to make them whole.
fn whole_numbers(numbers: [F64]) -> List<Integer> {
  var lowest = 0
  for number in numbers { lowest = min(lowest, number.frexp().1) }

  numbers.map(number => {
    (fraction, exponent) = number.frexp()
    digits = fraction.ldexp(53).to_int() else panic("an exact test needs finite numbers")
    Integer.from_int(digits).shl(exponent - lowest)
  })
}
