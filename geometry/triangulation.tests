test "no seed beats a triangle, and the triangles fit together" (picks: List<(u8, u8, u8)>) {
  seeds = picks.map(((x, y, weight)) => Seed {
    position: vec2(F64(x % 6), F64(y % 6)),
    weight: F64(weight % 5),
  })

  mesh = Triangulation(seeds, [vec2(0.0, 0.0), vec2(5.0, 5.0)])
  for at, triangle in mesh.triangles {
    if not triangle.is_live { continue }
    corners = triangle.corners.map(i => mesh.seeds[i].position)
    expect turn(corners[0], corners[1], corners[2]) == 1
    for seed in 0..seeds.size { expect not mesh.is_beaten(at, seed) }
    for outside in triangle.across {
      other = mesh.triangles[outside else continue]
      expect other.is_live and other.across.has(at)
    }
  }
}
