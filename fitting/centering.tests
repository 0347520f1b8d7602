import vectors { vec2 }
import ../boundary { Boundary }

// The middle site's cell is a quarter as wide as the resolution.
test "a round doesn't center a site whose cell is too thin to keep" {
  boundary = Boundary.rectangle(4.0, 4.0)
  positions = [vec2(2.0 - 1e-14, 0.5), vec2(2.0, 0.5), vec2(2.0 + 1e-14, 0.5), vec2(2.0, 3.5)]
  var trial = Trial(boundary, positions[..].map(position => Seed { position, weight: 0.0 }))
  expect not trial.diagram.polygons[1].is_empty()

  _ = round(edit trial, Goal { boundary, targets: [0.25, 0.25, 0.25, 0.25], tolerance: 1e-6 }, 0)
  for i, seed in trial.seeds { expect (seed.position == positions[i]) == (i == 1) }
}
