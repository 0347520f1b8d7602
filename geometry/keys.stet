// Keys for looking up a position in a Map or a Set. The two kinds only differ about 0 and -0.

import ./exact { Point }

// Equal positions have equal keys, though 0 and -0 have different bits.
pub fn by_value(position: Point) -> (u64, u64) {
  (
    if position.x == 0.0 { 0 } else { position.x.bits() },
    if position.y == 0.0 { 0 } else { position.y.bits() },
  )
}

// This tells -0 from 0. Centering has no need to, but `by_value` would change some of its answers,
// so that's an open question in NOTES.md.
pub fn by_bits(position: Point) -> (u64, u64) { (position.x.bits(), position.y.bits()) }
