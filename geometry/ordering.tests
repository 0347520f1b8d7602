import vectors { vec2 }

test "the curve passes every point of a grid in steps of one" {
  points = List.filled_by(64, i => vec2(F64(i % 8), F64(i / 8)))
  order = along_curve(points)
  expect order.sorted() == indexes(64)
  for at in 1..64 {
    expect (points[order[at]] - points[order[at - 1]]).length() == 1.0
  }
}

test "the rounds have each index once" (count: u8) {
  expect coarse_to_fine(count).sorted() == indexes(count)
}
