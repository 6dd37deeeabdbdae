// Solids of any size, which are hard in different ways. Each is an outline, and then its holes.

import convex { Point }
import math { tau }
import random
import ./basic { box, polar, tiled }

// A square of side `3 * rows`, with rows and columns of unit squares cut from it.
pub fn pillars(rows: Int) -> List<List<Point>> {
  holes = List.filled_by(rows * rows, i => box(3 * (i / rows) + 1, 3 * (i % rows) + 1, 1, 1))
  [box(0, 0, 3 * rows, 3 * rows)] + holes
}

// A vertical line crosses every slot, and each is met below all those before it.
pub fn grille(slots: Int) -> List<List<Point>> {
  holes = List.filled_by(slots, i => box(i + 1, 2 * (slots - i), slots, 1))
  [box(0, 0, 2 * slots + 1, 2 * slots + 2)] + holes
}

// A square frame of 960 corners, with one at every unit.
pub fn tiled_frame() -> List<List<Point>> {
  [tiled(box(0, 0, 160, 160)), tiled(box(40, 40, 80, 80))]
}

// An L-shaped room and a square pillar at (x, y), with a corner at every unit. That's 900 in all.
pub fn tiled_room(x: Int, y: Int) -> List<List<Point>> {
  walls = basic.outline([(0, 0), (200, 0), (200, 125), (125, 125), (125, 200), (0, 200)])
  [tiled(walls), tiled(box(x, y, 25, 25))]
}

// A round outline of 1,200 corners, with a square hole for an axle.
pub fn wheel() -> List<List<Point>> {
  rim = List.filled_by(1200, i => polar(1e6, F64(i) / 1200.0))
  [rim, box(-100_000, -100_000, 200_000, 200_000)]
}

// A round outline, and a round hole with a tenth of its radius and a quarter of the corners.
pub fn washer(size: Int) -> List<List<Point>> {
  [(size - size / 4, 1e9), (size / 4, 1e8)].map(((count, radius)) => {
    List.filled_by(count, i => polar(radius, F64(i) / F64(count)))
  })
}

pub type HoleShape = round | crescent

// A disc with shallow dents, and up to 8 small holes in a row from its right. Nearly all the
// corners see each other, and nearly all can anchor the first hole, which is the thorough mode's
// worst case.
pub fn sprite(corners: Int, holes: Int, hole_corners: Int, shape: HoleShape) -> List<List<Point>> {
  var rng = random.new(1)
  size = corners - holes * hole_corners
  dent = 1e9 * (1.0 - (tau / F64(size)).cos())
  outline = List.filled_by(size, i => polar(1e9 - 1.5 * dent * rng.float(), F64(i) / F64(size)))
  [outline] + List.filled_by(holes, hole => small_hole(7e8 - 2e8 * F64(hole), hole_corners, shape))
}

// A crescent has a bay whose corners all see each other, and opens to the left.
fn small_hole(x: F64, size: Int, shape: HoleShape) -> List<Point> {
  match shape {
    :round => List.filled_by(size, i => polar(1e7, F64(i) / F64(size), x))
    :crescent => List.filled_by(size - 2, i => polar(1e7, 0.5 * F64(i) / F64(size - 3) - 0.25, x))
      + [polar(4e7, 0.17, x), polar(4e7, -0.17, x)]
  }
}
