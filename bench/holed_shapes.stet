// Solids of any size, which are hard in different ways. Each is an outline, and then its holes.

import convex { Point }
import math { tau }
import random
import ./large_shapes { tiled_square }

// A square of side `3 * rows`, with rows and columns of unit squares cut from it.
pub fn pillars(rows: Int) -> List<List<Point>> {
  holes = List.filled_by(rows * rows, i => box(3 * (i / rows) + 1, 3 * (i % rows) + 1, 1, 1))
  [box(0, 0, 3 * rows, 3 * rows)] + holes
}

// A vertical line crosses every slot, and each is met below all those before it.
pub fn grille(slots: Int) -> List<List<Point>> {
  holes = List.filled_by(slots, i => box(i + 1, 2 * (slots - i), slots, 1))
  [box(0, 0, 2 * slots + 1, 2 * slots + 2)] + holes
}

fn box(x: Int, y: Int, width: Int, height: Int) -> List<Point> {
  [(0, 0), (width, 0), (width, height), (0, height)].map(((dx, dy)) => Point {
    x: x + dx,
    y: y + dy,
  })
}

// A square frame of 960 corners, with one at every unit.
pub fn tiled_frame() -> List<List<Point>> { [tiled_square(0, 160), tiled_square(40, 80)] }

// An L-shaped room and a square pillar at (x, y), with a corner at every unit. That's 900 in all.
pub fn tiled_room(x: Int, y: Int) -> List<List<Point>> {
  walls = [(0, 0), (200, 0), (200, 125), (125, 125), (125, 200), (0, 200)]
  [tiled(walls.map(wall => Point { x: wall.0, y: wall.1 })), tiled(box(x, y, 25, 25))]
}

// The ring's sides have to be level or upright.
fn tiled(ring: [Point]) -> List<Point> {
  var corners = List<Point>()
  for i, from in ring {
    to = ring[(i + 1) % ring.size]
    (dx, dy) = (to.x - from.x, to.y - from.y)
    for step in 0..dx.abs() + dy.abs() {
      corners.push(Point { x: from.x + step * dx.sign(), y: from.y + step * dy.sign() })
    }
  }

  corners
}

// A round outline of 1,200 corners, with a square hole for an axle.
pub fn wheel() -> List<List<Point>> {
  rim = List.filled_by(1200, i => polar(0.0, 1e6, F64(i) / 1200.0))
  [rim, box(-100_000, -100_000, 200_000, 200_000)]
}

// A round outline, and a round hole with a tenth of its radius and a quarter of the corners.
pub fn washer(size: Int) -> List<List<Point>> {
  [(size - size / 4, 1e9), (size / 4, 1e8)].map(((count, radius)) => {
    List.filled_by(count, i => polar(0.0, radius, F64(i) / F64(count)))
  })
}

// Draws a solid with one hole, a dozen dents or fewer, and about this many corners. Each ring is a
// few straight or rounded walls, whose ends are on a grid. If that's small, many of them line up.
pub fn walled(edit rng: random.Rng, size: Int, grid: Int) -> List<List<Point>> {
  loop {
    outline = star(edit rng, 3 + rng.below(14), grid, grid / (1 + rng.below(4)))
    hole = star(edit rng, 3 + rng.below(8), 1 + rng.below(grid / 2), 1).reversed()
    hole_size = rng.below(size * 3 / 4)
    rings = [with_walls(edit rng, outline, size - hole_size), with_walls(edit rng, hole, hole_size)]

    // Bowed walls can turn a thin hole inside out, and then its right turns aren't its dents.
    if doubled_area(rings[0]) <= 0 or doubled_area(rings[1]) >= 0 { continue }
    _ = convex.split_with_holes(rings[0], rings[1..], :quick) catch _ { continue }
    if rings.sum(ring => right_turns(ring)) <= 12 { return rings }
  }
}

// It goes counterclockwise round the origin, unless rounding to the grid spoils that.
fn star(edit rng: random.Rng, size: Int, outer: Int, inner: Int) -> List<Point> {
  List.filled_by(size, i => {
    radius = if rng.below(3) == 0 { inner + rng.below(outer - inner + 1) } else { outer }
    polar(0.0, F64(radius), (F64(i) + 0.8 * rng.float()) / F64(size))
  })
}

// Enlarges a ring, and spreads corners along its sides. Some sides bow out to the right, and since
// they follow a parabola exactly, that makes no new dent between their ends.
fn with_walls(edit rng: random.Rng, ring: [Point], size: Int) -> List<Point> {
  scale = 4096
  weights = ring.map(_ => (1 + rng.below(4)).pow(3))
  var corners = List<Point>()
  for i, from in ring {
    to = ring[(i + 1) % ring.size]
    (dx, dy) = (to.x - from.x, to.y - from.y)
    bow = rng.below(2) * rng.below(16)
    steps = max(1, size * weights[i] / weights.sum())
    for step in 0..steps {
      part = step * scale / steps
      (along, out) = (16 * scale * part, bow * part * (scale - part))
      corners.push(Point {
        x: 16 * scale * scale * from.x + along * dx + out * dy,
        y: 16 * scale * scale * from.y + along * dy - out * dx,
      })
    }
  }

  corners
}

fn doubled_area(ring: [Point]) -> i128 {
  var area: i128 = 0
  for i, a in ring {
    b = ring[(i + 1) % ring.size]
    area += i128(a.x) * b.y - i128(a.y) * b.x
  }

  area
}

// These are a ring's dents, if the solid is on its left.
fn right_turns(ring: [Point]) -> Int {
  List.filled_by(ring.size, i => i).count(i => {
    (a, b, c) = (ring[i], ring[(i + 1) % ring.size], ring[(i + 2) % ring.size])
    i128(b.x - a.x) * (c.y - a.y) < i128(b.y - a.y) * (c.x - a.x)
  })
}

// The same solid after a quarter turn, with each ring started anywhere and run either way round.
pub fn turned(edit rng: random.Rng, rings: [List<Point>]) -> List<List<Point>> {
  rings.map(ring => {
    var corners = ring.map(p => Point { x: -p.y, y: p.x })
    corners.rotate_left(rng.below(corners.size))
    if rng.below(2) == 0 { corners.reversed() } else { corners }
  })
}

pub type HoleShape = round | crescent

// A disc with shallow dents, and up to 8 small holes in a row from its right. Nearly all the
// corners see each other, and nearly all can anchor the first hole, which is the thorough mode's
// worst case.
pub fn sprite(corners: Int, holes: Int, hole_corners: Int, shape: HoleShape) -> List<List<Point>> {
  var rng = random.new(1)
  size = corners - holes * hole_corners
  dent = 1e9 * (1.0 - (tau / F64(size)).cos())
  outline =
    List.filled_by(size, i => polar(0.0, 1e9 - 1.5 * dent * rng.float(), F64(i) / F64(size)))
  [outline] + List.filled_by(holes, hole => small_hole(7e8 - 2e8 * F64(hole), hole_corners, shape))
}

// A crescent has a bay whose corners all see each other, and opens to the left.
fn small_hole(x: F64, size: Int, shape: HoleShape) -> List<Point> {
  match shape {
    :round => List.filled_by(size, i => polar(x, 1e7, F64(i) / F64(size)))
    :crescent => List.filled_by(size - 2, i => polar(x, 1e7, 0.5 * F64(i) / F64(size - 3) - 0.25))
      + [polar(x, 4e7, 0.17), polar(x, 4e7, -0.17)]
  }
}

fn polar(middle: F64, radius: F64, turns: F64) -> Point {
  x = (middle + radius * (turns * tau).cos()).round().to_int() else panic("a radius fits in an Int")
  y = (radius * (turns * tau).sin()).round().to_int() else panic("a radius fits in an Int")
  Point { x, y }
}
