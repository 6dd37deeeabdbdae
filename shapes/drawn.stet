// Random shapes, which a seed repeats. A solid is an outline, and then its holes.

import convex { Point }
import random
import /tests/audit { winding_of }
import /tests/model
import ./basic { polar, square }

// Grows a simple polygon of at most `size` corners, which may run either way round. On a small
// grid, many of them line up.
pub fn random_polygon(edit rng: random.Rng, size: Int, grid: Int) -> List<Point> {
  var points = List<Point>()
  while not model.is_simple(points) {
    points = List.filled_by(3, _ => random_point(edit rng, grid))
  }

  for _ in 0..size * 20 {
    if points.size >= size { break }
    at = rng.below(points.size + 1)
    points.insert(at, random_point(edit rng, grid))
    if not model.is_simple(points) { points.remove(at) }
  }

  points
}

// Grows an outline and this many holes, with at most `size` corners in all unless they start with
// more. Each ring may run either way round, and holes often end up in each other's bays.
pub fn random_solid(edit rng: random.Rng, holes: Int, size: Int, grid: Int) -> List<List<Point>> {
  var rings = List<List<Point>>()
  while rings.size <= holes {
    rings = [random_polygon(edit rng, 4, grid)]
    for _ in 0..100 {
      if rings.size > holes { break }
      middle = random_point(edit rng, grid)
      offsets = List.filled_by(3, _ => random_point(edit rng, max(3, grid / 3)))
      rings.push(offsets.map(offset => Point { x: middle.x + offset.x, y: middle.y + offset.y }))
      if not model.is_solid(rings) { rings.pop() }
    }
  }

  for _ in 0..size * 20 {
    if rings.sum(ring => ring.size) >= size { break }
    ring = rng.below(rings.size)
    at = rng.below(rings[ring].size + 1)
    rings[ring].insert(at, random_point(edit rng, grid))
    if not model.is_solid(rings) { rings[ring].remove(at) }
  }

  rings
}

// A dented bowl with a small hole, so most corners can see each other and the hole.
pub fn bowl_with_hole(edit rng: random.Rng, size: Int) -> List<List<Point>> {
  loop {
    bowl = dented_bowl(edit rng, size).map(p => Point { x: p.x * size, y: p.y })
    middle = Point { x: rng.below(size * size), y: rng.below(size * size) }
    hole = random_polygon(edit rng, 3 + rng.below(3), size)
      .map(offset => Point { x: middle.x + offset.x, y: middle.y + offset.y })
    if model.is_solid([bowl, hole]) { return [bowl, hole] }
  }
}

// A room with square pillars at some points of a grid, so nearly every corner lines up with others.
pub fn room_with_pillars(edit rng: random.Rng, pillars: Int) -> List<List<Point>> {
  var places = List.filled_by(16, i => Point { x: 2 * (i / 4) + 1, y: 2 * (i % 4) + 1 })
  rng.shuffle(edit places)
  [square] + places[..pillars].map(place => {
    var pillar = square.map(p => Point { x: place.x + p.x / 9, y: place.y + p.y / 9 })
    pillar.rotate_left(rng.below(4))
    if rng.below(2) == 0 { pillar.reversed() } else { pillar }
  })
}

// Simple polygons that get smaller, placed with no regard for each other.
pub fn scattered_rings(edit rng: random.Rng, count: Int) -> List<List<Point>> {
  List.filled_by(count, ring => {
    middle = random_point(edit rng, 12)
    random_polygon(edit rng, 3 + rng.below(4), max(3, 60 / 3.pow(ring)))
      .map(offset => Point { x: middle.x + offset.x, y: middle.y + offset.y })
  })
}

pub fn random_point(edit rng: random.Rng, grid: Int) -> Point {
  Point { x: rng.below(grid) - grid / 2, y: rng.below(grid) - grid / 2 }
}

// Enlarges a polygon, adds up to three straight corners to each side, and starts it anywhere.
pub fn with_straight_corners(edit rng: random.Rng, points: [Point]) -> List<Point> {
  var corners = List<Point>()
  for i, a in points {
    b = model.corner(points, i + 1)
    for step in 0..4 {
      if step > 0 and rng.below(2) == 0 { continue }
      corners.push(Point { x: a.x * 4 + (b.x - a.x) * step, y: a.y * 4 + (b.y - a.y) * step })
    }
  }

  tail = corners.split_off(rng.below(corners.size))
  tail + corners
}

// Traces a row of tile columns, with a corner at every tile. It starts anywhere, and may run either
// way round.
pub fn tile_outline(edit rng: random.Rng, columns: Int) -> List<Point> {
  var corners = List.filled_by(columns + 1, x => Point { x, y: 0 }), y = 0
  for x in reverse 0..=columns {
    height = if x == 0 { 1 } else if y > 0 and rng.below(2) == 0 { y } else { 1 + rng.below(4) }
    while y != height {
      y += (height - y).sign()
      corners.push(Point { x, y })
    }

    if x > 0 { corners.push(Point { x: x - 1, y }) }
  }

  corners.rotate_left(rng.below(corners.size))
  if rng.below(2) == 0 { corners.reversed() } else { corners }
}

// A bowl with shallow dents, in which most corners can see each other.
pub fn dented_bowl(edit rng: random.Rng, size: Int) -> List<Point> {
  List.filled_by(size, x => {
    is_pushed_in = 0 < x < size - 1 and rng.below(3) == 0
    Point { x, y: x * x + if is_pushed_in { rng.below(size - 2) } else { 0 } }
  })
}

// A bowl with up to three dents, which starts anywhere. Its pieces can have most of its corners.
pub fn chipped_bowl(edit rng: random.Rng, size: Int) -> List<Point> {
  var corners = List.filled_by(size, x => Point { x, y: x * x })
  for _ in 0..3 {
    x = 1 + rng.below(size - 2)
    corners[x].y = x * x + rng.below(size - 2)
  }

  tail = corners.split_off(rng.below(size))
  tail + corners
}

// A comb with teeth of random lengths, which point right. A vertical line through its middle
// crosses every side but one.
pub fn ragged_comb(edit rng: random.Rng, teeth: Int) -> List<Point> {
  List.filled_by(2 * teeth + 1, y => {
    is_end = y == 0 or y == 2 * teeth
    Point { x: if is_end { 0 } else { 1 + y % 2 * 6 + rng.below(5) }, y }
  })
}

// A cave with a rough floor and roof. If it's low, many corners line up.
pub fn cave(edit rng: random.Rng, size: Int, height: Int) -> List<Point> {
  floor = List.filled_by(size / 2, x => Point { x, y: -1 - rng.below(height) })
  roof = List.filled_by(size / 2, x => Point { x, y: rng.below(height) })
  floor + roof.reversed()
}

// A row of dented bowls under one lid, which makes for large pieces.
pub fn row_of_bowls(edit rng: random.Rng, bowls: Int, bowl_size: Int) -> List<Point> {
  var corners = List<Point>()
  for bowl in 0..bowls {
    for corner in dented_bowl(edit rng, bowl_size) {
      corners.push(Point { x: bowl * bowl_size + corner.x, y: corner.y - corner.x * bowl_size })
    }
  }

  corners + [Point { x: bowls * bowl_size, y: 1 }, Point { x: 0, y: 1 }]
}

// A winding polygon, made by reversing stretches of a random outline until no two sides cross. The
// grid is so fine that no corners line up.
pub fn untangled(edit rng: random.Rng, size: Int) -> List<Point> {
  var points = List.filled_by(size, _ => random_point(edit rng, 100_000_000)), is_tangled = true
  while is_tangled {
    is_tangled = false
    for i in 0..size {
      for j in i + 2..size {
        if (j + 1) % size == i or not model.sides_meet(points, i, j) { continue }
        points[i + 1..=j].reverse()
        is_tangled = true
      }
    }
  }

  points
}

// Draws a solid with one hole, a dozen dents or fewer, and about this many corners. Each ring is a
// few straight or rounded walls, whose ends are on a grid. If that's small, many of them line up.
pub fn walled(edit rng: random.Rng, size: Int, grid: Int) -> List<List<Point>> {
  loop {
    outline = star(edit rng, 3 + rng.below(14), grid, grid / (1 + rng.below(4)))
    hole = star(edit rng, 3 + rng.below(8), 1 + rng.below(grid / 2), 1).reversed()
    hole_size = rng.below(size * 3 / 4)
    rings = [with_walls(edit rng, outline, size - hole_size), with_walls(edit rng, hole, hole_size)]

    // Bowed walls can turn a thin hole inside out, and then its right turns aren't its dents.
    if winding(rings[0]) <= 0 or winding(rings[1]) >= 0 { continue }
    _ = convex.split_with_holes(rings[0], rings[1..], :quick) catch _ { continue }
    if rings.sum(ring => right_turns(ring)) <= 12 { return rings }
  }
}

// It goes counterclockwise round the origin, unless rounding to the grid spoils that.
fn star(edit rng: random.Rng, size: Int, outer: Int, inner: Int) -> List<Point> {
  List.filled_by(size, i => {
    radius = if rng.below(3) == 0 { inner + rng.below(outer - inner + 1) } else { outer }
    polar(F64(radius), (F64(i) + 0.8 * rng.float()) / F64(size))
  })
}

// Enlarges a ring, and spreads corners along its sides. Some sides bow out to the right, and since
// they follow a parabola exactly, that makes no new dent between their ends.
fn with_walls(edit rng: random.Rng, ring: [Point], size: Int) -> List<Point> {
  scale = 4096
  weights = ring.map(_ => (1 + rng.below(4)).pow(3))
  var corners = List<Point>()
  for i, from in ring {
    to = ring[(i + 1) % ring.size]
    (dx, dy) = (to.x - from.x, to.y - from.y)
    bow = rng.below(2) * rng.below(16)
    steps = max(1, size * weights[i] / weights.sum())
    for step in 0..steps {
      part = step * scale / steps
      (along, out) = (16 * scale * part, bow * part * (scale - part))
      corners.push(Point {
        x: 16 * scale * scale * from.x + along * dx + out * dy,
        y: 16 * scale * scale * from.y + along * dy - out * dx,
      })
    }
  }

  corners
}

// These corners are too far apart for the model's arithmetic.
fn winding(ring: [Point]) -> Int { winding_of(ring, List.filled_by(ring.size, i => i)) }

// These are a ring's dents, if the solid is on its left.
fn right_turns(ring: [Point]) -> Int {
  List.filled_by(ring.size, i => i).count(i => {
    winding_of(ring, [i, (i + 1) % ring.size, (i + 2) % ring.size]) < 0
  })
}

// The same solid after a quarter turn, with each ring started anywhere and run either way round.
pub fn turned(edit rng: random.Rng, rings: [List<Point>]) -> List<List<Point>> {
  rings.map(ring => {
    var corners = ring.map(p => Point { x: -p.y, y: p.x })
    corners.rotate_left(rng.below(corners.size))
    if rng.below(2) == 0 { corners.reversed() } else { corners }
  })
}
