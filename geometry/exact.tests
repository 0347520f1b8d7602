import vectors { vec2 }

test "a turn is told from a straight line by the last bit, at any scale" {
  scale = 1.0.ldexp(each(-1000, -530, 0, 530, 1000))
  b = vec2(12.0, 12.0) * scale
  c = vec2(24.0, 24.0) * scale
  for across in 0..8 {
    for up in 0..8 {
      a = vec2(0.5 + F64(across).ldexp(-53), 0.5 + F64(up).ldexp(-53)) * scale
      expect turn(a, b, c) == (up - across).sign()
    }
  }
}

test "a turn agrees with integer arithmetic" (n: [i8; 6]) {
  expected = (Int(n[2]) - n[0]) * (Int(n[5]) - n[1]) - (Int(n[3]) - n[1]) * (Int(n[4]) - n[0])
  a = vec2(F64(n[0]), F64(n[1]))
  b = vec2(F64(n[2]), F64(n[3]))
  c = vec2(F64(n[4]), F64(n[5]))
  expect turn(a, b, c) == expected.sign() and slow_turn(a, b, c) == expected.sign()
}

test "a seed beats a tie by the smallest weight, at any scale" {
  scale = 1.0.ldexp(each(-500, -260, 0, 260, 500))
  weight = each(-5e-324, 0.0, 5e-324)

  // The powers of all four are 25 at (0, 0), before they're scaled.
  a = Seed { position: vec2(6.0, 0.0) * scale, weight: 11.0 * scale * scale }
  b = Seed { position: vec2(-3.0, 4.0) * scale, weight: 0.0 }
  c = Seed { position: vec2(0.0, -2.0) * scale, weight: -21.0 * scale * scale }
  expect beats(Seed { position: vec2(4.0, 3.0) * scale, weight }, a, b, c) == (weight > 0.0)
}

test "floats and big integers agree on who beats whom" (n: [(i8, i8, i8); 4]) {
  seeds = n.map(((x, y, w)) => Seed { position: vec2(F64(x), F64(y)) * 0.1, weight: F64(w) * 0.1 })
  expect beats(seeds[0], seeds[1], seeds[2], seeds[3])
    == slow_beats(seeds[0], [seeds[1], seeds[2], seeds[3]])
}
