import vectors { vec2 }

test "a turn is told from a straight line by the last bit, at any scale" {
  scale = 1.0.ldexp(each(-1000, -530, 0, 530, 1000))
  b = vec2(12.0, 12.0) * scale
  c = vec2(24.0, 24.0) * scale
  for across in 0..8 {
    for up in 0..8 {
      a = vec2(0.5 + F64(across).ldexp(-53), 0.5 + F64(up).ldexp(-53)) * scale
      expect turn(a, b, c) == (up - across).sign()
    }
  }
}

test "a turn agrees with integer arithmetic" (n: [i8; 6]) {
  expected = (Int(n[2]) - n[0]) * (Int(n[5]) - n[1]) - (Int(n[3]) - n[1]) * (Int(n[4]) - n[0])
  a = vec2(F64(n[0]), F64(n[1]))
  b = vec2(F64(n[2]), F64(n[3]))
  c = vec2(F64(n[4]), F64(n[5]))
  expect turn(a, b, c) == expected.sign() and slow_turn(a, b, c) == expected.sign()
}
