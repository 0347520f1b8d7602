test "a tree stays within its tolerance, even if every level uses all that it's allowed" {
  tolerance: Tolerance = each(1e-6, 0.01, 0.9)
  levels = each(1, 2, 1000)
  sign = each(1.0, -1.0)
  var ratio = 1.0
  for below in reverse 0..levels {
    allowed = tolerance_for_group(tolerance, (ratio - 1.0).abs(), below)
    ratio *= 1.0 + sign * allowed

    // No level is left with much less than an even part.
    expect allowed > tolerance / F64(4 * levels)
  }

  expect (ratio - 1.0).abs() < tolerance
}
