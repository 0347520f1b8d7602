test "levels fall along a chain by the flow over each conductance" {
  links = [Link { a: 0, b: 1, conductance: 2.0 }, Link { a: 2, b: 1, conductance: 0.5 }]
  levels = solve(links, [1.0, 0.0, -1.0], [1e-12; 3], each(0..3))
  expect (levels[0] - levels[1]).is_near(0.5, 1e-12) and (levels[1] - levels[2]).is_near(2.0, 1e-12)
}

test "nothing to move gives flat levels" {
  expect solve([], [0.0], [0.0], 0) == [0.0]
  expect solve([Link { a: 0, b: 1, conductance: 1.0 }], [0.0, 0.0], [0.0, 0.0], 0) == [0.0, 0.0]
}

test "a grid whose conductances differ a millionfold is solved" (seed: u32) {
  var rng = random.new(seed), links = List<Link>()
  side = 2 + rng.below(25)
  count = side * side
  for a in 0..count {
    if a % side > 0 {
      links.push(Link { a, b: a - 1, conductance: 1e6.pow(rng.float()) })
    }

    if a >= side {
      links.push(Link { a, b: a - side, conductance: 1e6.pow(rng.float()) })
    }
  }

  hidden = List.filled_by(count, _ => rng.float())
  ground = rng.below(count)
  levels = solve(links, outflows_at(links, hidden), List.filled(count, 1e-7), ground)
  expect levels[ground] == 0.0
  for i in 0..count {
    expect (levels[i] - levels[0]).is_near(hidden[i] - hidden[0], 1e-5)
  }
}
