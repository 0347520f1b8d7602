// Geometric tests whose answers rounding can't change. Each tries floats first, and falls back on
// big integers when the result is too close to zero to trust. Every input has to be finite.

import big { Integer }
import vectors { Vec2 }

pub type Point = Vec2<F64>

// A site without its label. Its power at a point is its squared distance minus its weight.
pub data Seed { position: Point, weight: F64 }

// This is more than all that a formula's products can lose to underflow.
const underflow = 1e-300

// Returns 1 if the path from a through b to c turns counterclockwise, -1 if it turns clockwise, and
// 0 if the points are on one line.
pub fn turn(a: Point, b: Point, c: Point) -> Int {
  left = (a.x - c.x) * (b.y - c.y)
  right = (a.y - c.y) * (b.x - c.x)
  error = 1e-15 * (left.abs() + right.abs()) + underflow
  if left - right > error { return 1 }
  if right - left > error { return -1 }
  slow_turn(a, b, c)
}

fn slow_turn(a: Point, b: Point, c: Point) -> Int {
  n = whole_numbers([a.x, a.y, b.x, b.y, c.x, c.y])
  cross(n[0].sub(n[4]), n[1].sub(n[5]), n[2].sub(n[4]), n[3].sub(n[5])).sign()
}

// Whether the seed has less power than a, b and c do at the point where their three powers are
// equal. They have to be in counterclockwise order.
pub fn beats(seed: Seed, a: Seed, b: Seed, c: Seed) -> Bool {
  trio = [a, b, c]
  var sum = 0.0, magnitude = 0.0, lifts = 1.0
  for k in 0..3 {
    distance = (trio[k].position - seed.position).length_squared()
    advantage = trio[k].weight - seed.weight
    u = trio[(k + 1) % 3].position - seed.position
    v = trio[(k + 2) % 3].position - seed.position
    sum += (distance - advantage) * u.cross(v)
    magnitude += (distance + advantage.abs()) * ((u.x * v.y).abs() + (u.y * v.x).abs())
    lifts += distance + advantage.abs()
  }

  if sum.abs() > 4e-15 * magnitude + underflow * lifts { return sum > 0.0 }
  slow_beats(seed, trio)
}

fn slow_beats(seed: Seed, trio: [Seed; 3]) -> Bool {
  // Multiplying a weight by this 1 scales it twice, as a squared distance is.
  var numbers: List<F64> = [1.0]
  for each in [seed, trio[0], trio[1], trio[2]] {
    numbers.extend([each.position.x, each.position.y, each.weight])
  }

  n = whole_numbers(numbers)
  x = List.filled_by(3, k => n[4 + 3 * k].sub(n[1]))
  y = List.filled_by(3, k => n[5 + 3 * k].sub(n[2]))
  var sum = Integer.from_int(0)
  for k in 0..3 {
    (u, v) = ((k + 1) % 3, (k + 2) % 3)
    advantage = n[6 + 3 * k].sub(n[3]).mul(n[0])
    lift = x[k].mul(x[k]).add(y[k].mul(y[k])).sub(advantage)
    sum = sum.add(lift.mul(cross(x[u], y[u], x[v], y[v])))
  }

  sum.sign() > 0
}

fn cross(ax: Integer, ay: Integer, bx: Integer, by: Integer) -> Integer {
  ax.mul(by).sub(ay.mul(bx))
}

// Multiplies all of the numbers by one power of two, which is large enough to make them whole.
fn whole_numbers(numbers: [F64]) -> List<Integer> {
  claim result.size == numbers.size

  var lowest = 0
  for number in numbers { lowest = min(lowest, number.frexp().1) }

  numbers.map(number => {
    (fraction, exponent) = number.frexp()
    digits = fraction.ldexp(53).to_int() else panic("an exact test needs finite numbers")
    Integer.from_int(digits).shl(exponent - lowest)
  })
}
