import vectors { vec2 }

test "weights are tuned finely, however large a part they have in common" {
  boundary = Boundary.rectangle(4.0, 4.0)
  weight = each(0.0, 1e15, -1e30)
  positions = [vec2(1.0, 1.0), vec2(3.0, 1.5), vec2(2.0, 3.0)]
  var trial = Trial(boundary, positions[..].map(position => Seed { position, weight }))
  goal = Goal { boundary, targets: [0.2, 0.3, 0.5], tolerance: 1e-9 }
  _ = tune(edit trial, goal, 20)
  expect trial.meets(goal)
}
