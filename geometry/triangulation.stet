// Finds the few rivals that shape each seed's cell, from the regular (weighted Delaunay)
// triangulation of the seeds. It's built by Bowyer and Watson's method, with exact tests, so ties
// can't leave it inconsistent.

import vectors { vec2 }
import ./exact { Point, Seed, beats, turn }
import ./ordering
import ./polygons

// The corners run counterclockwise. Side k goes from corner k to the next one, and `across` has the
// triangle on its other side.
type Triangle { corners: [Size; 3], across: [Size?; 3], is_live: Bool = true }

// A side of the hole that a new seed makes.
type Side { from: Size, to: Size, outside: Size? }

pub type Triangulation {
  // The caller's seeds, and then three that surround them and win nothing in the region.
  pub readonly seeds: List<Seed>,
  triangles: List<Triangle>,
  vacant: List<Size> = [],
  // A triangle at the last seed that was tried. The walk to the next one starts there.
  latest: Size = 0,
  // The rest is scratch space for `insert`.
  rim: List<Side> = [],
  triangle_from: List<Size>,
}
  // Every index is that of a seed or a triangle.
  claim every triangle in @triangles { triangle.is_within(@seeds.size, @triangles.size) }
  claim every side in @rim { side.is_within(@seeds.size, @triangles.size) }
  claim @latest < @triangles.size and every at in @vacant { at < @triangles.size }
  claim @triangle_from.size == @seeds.size and every at in @triangle_from { at < @triangles.size }

spec fn Triangle.is_within(self, seeds: Int, triangles: Int) -> Bool {
  every k in 0..3 {
    @corners[k] < seeds and if @across[k] is some(other) { other < triangles }
  }
}

spec fn Side.is_within(self, seeds: Int, triangles: Int) -> Bool {
  @from < seeds and @to < seeds and if @outside is some(other) { other < triangles }
}

// It's fastest if the seeds are in `along_curve` order. Only one at each position is kept.
pub fn Triangulation.new(seeds: [Seed], region: [Point]) -> Triangulation {
  require not region.is_empty()
  claim result.seeds.size == seeds.size + 3

  count = seeds.size
  var mesh = Triangulation {
    seeds: seeds + surrounding(seeds, region),
    triangles: [Triangle { corners: [count, count + 1, count + 2], across: [none; 3] }],
    triangle_from: List<Size>.filled(count + 3, 0),
  }

  for i in ordering.coarse_to_fine(count) { mesh.insert(i) }
  mesh
}

// Returns, for each seed, those whose cells border its own in the whole plane. A seed that has none
// wins nothing.
pub fn Triangulation.rivals(self) -> List<List<Size>> {
  claim result.size == @seeds.size and every list in result {
    every rival in list { rival < @seeds.size }
  }

  var lists = List.filled(@seeds.size, List<Size>())
  for triangle in @triangles {
    if not triangle.is_live { continue }
    for k in 0..3 {
      lists[triangle.corners[k]].push(triangle.corners[(k + 1) % 3])
    }
  }

  lists
}

// These are no heavier than the heaviest seed, and are farther than it from all of the region.
fn surrounding(seeds: [Seed], region: [Point]) -> List<Seed> {
  require not region.is_empty()
  claim result.size == 3

  weight = seeds.map(seed => seed.weight).max() else 0.0
  (low, high) = polygons.bounds(seeds.map(seed => seed.position) + region)
  reach = 8.0 * (high - low).length()
  directions = [vec2(-1.0, -1.0), vec2(1.0, -1.0), vec2(0.0, 1.0)]
  directions.map(direction => Seed { position: low + direction * reach, weight })
}

fn Triangulation.insert(edit self, seed: Size) {
  require seed < @seeds.size

  // This moves on even if the seed wins nothing, or a run of those would each walk the whole way.
  @latest = @locate(@seeds[seed].position)
  if @is_beaten(@latest, seed) {
    @dig_hole(@latest, seed)
    @fill_hole(seed)
  }
}

// Walks to a triangle that holds the point. In a regular triangulation, the walk can't go in a
// circle.
fn Triangulation.locate(self, point: Point) -> Size {
  claim result < @triangles.size

  var at = @latest
  for _ in 0..@triangles.size {
    side = @side_facing(at, point) else return at
    at = @triangles[at].across[side] else panic("every seed is inside the surrounding three")
  }

  panic("the walk to a seed went in a circle")
}

fn Triangulation.side_facing(self, triangle: Size, point: Point) -> Int? {
  require triangle < @triangles.size

  corners = @triangles[triangle].corners
  for k in 0..3 {
    from = @seeds[corners[k]].position
    to = @seeds[corners[(k + 1) % 3]].position
    if turn(from, to, point) < 0 { return k }
  }

  none
}

fn Triangulation.is_beaten(self, triangle: Size, seed: Size) -> Bool {
  require triangle < @triangles.size and seed < @seeds.size

  corners = @triangles[triangle].corners
  beats(@seeds[seed], @seeds[corners[0]], @seeds[corners[1]], @seeds[corners[2]])
}

// Removes the triangles that the seed beats, and lists the sides of the hole in `rim`. Any seed
// that was wholly inside the hole has lost its cell.
fn Triangulation.dig_hole(edit self, start: Size, seed: Size) {
  require start < @triangles.size and seed < @seeds.size

  @rim.clear()
  var done = @vacant.size
  @remove(start)

  // No triangle is removed twice. The limit lets an importer's check see that the loop ends.
  limit = @vacant.size + @triangles.size
  while done < @vacant.size {
    invariant @live_count() + @vacant.size <= limit
    decreases limit - done

    if done >= limit { never }
    triangle = @triangles[@vacant[done]]
    done += 1
    for k in 0..3 {
      outside = triangle.across[k]
      if outside is some(other) and not @triangles[other].is_live { continue }
      if outside is some(other) and @is_beaten(other, seed) {
        @remove(other)
      } else {
        @rim.push(Side { from: triangle.corners[k], to: triangle.corners[(k + 1) % 3], outside })
      }
    }
  }
}

spec fn Triangulation.live_count(self) -> Int { @triangles.count(triangle => triangle.is_live) }

fn Triangulation.remove(edit self, triangle: Size) {
  require triangle < @triangles.size

  @triangles[triangle].is_live = false
  @vacant.push(triangle)
}

// Joins each side of the hole to the seed.
fn Triangulation.fill_hole(edit self, seed: Size) {
  require seed < @seeds.size

  for side in @rim {
    triangle = Triangle { corners: [side.from, side.to, seed], across: [side.outside, none, none] }
    @latest = @vacant.pop() else @triangles.size
    if @latest == @triangles.size {
      @triangles.push(triangle)
    } else {
      @triangles[@latest] = triangle
    }

    @triangle_from[side.from] = @latest
    if side.outside is some(other) {
      k = @triangles[other].corners.find(side.to) else panic("adjacent triangles share corners")
      @triangles[other].across[k] = @latest
    }
  }

  for side in @rim {
    (this, next) = (@triangle_from[side.from], @triangle_from[side.to])
    @triangles[this].across[1] = next
    @triangles[next].across[2] = this
  }
}
