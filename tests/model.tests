// Slow, plain geometry to judge the package by. It shares none of the package's code, and is only
// for small coordinates.

import /src/geometry { Point }

pub fn cross(a: Point, b: Point, c: Point) -> Int {
  (b.x - a.x) * (c.y - a.y) - (b.y - a.y) * (c.x - a.x)
}

// The segment includes its ends.
pub fn is_on_segment(p: Point, a: Point, b: Point) -> Bool {
  cross(a, b, p) == 0 and (a.x - p.x) * (b.x - p.x) + (a.y - p.y) * (b.y - p.y) <= 0
}

pub fn segments_meet(a: Point, b: Point, c: Point, d: Point) -> Bool {
  if is_on_segment(a, c, d) or is_on_segment(b, c, d) { return true }
  if is_on_segment(c, a, b) or is_on_segment(d, a, b) { return true }
  cross(a, b, c).sign() * cross(a, b, d).sign() < 0
    and cross(c, d, a).sign() * cross(c, d, b).sign() < 0
}

// Indexes wrap around.
pub fn corner(points: [Point], index: Int) -> Point { points[index % points.size] }

pub fn sides_meet(points: [Point], i: Int, j: Int) -> Bool {
  segments_meet(points[i], corner(points, i + 1), points[j], corner(points, j + 1))
}

// No side doubles back along the one before it, and no other two sides meet.
pub fn is_simple(points: [Point]) -> Bool {
  if points.size < 3 { return false }
  for i, a in points {
    b = corner(points, i + 1)
    c = corner(points, i + 2)
    if is_on_segment(c, a, b) or is_on_segment(a, b, c) { return false }
    for j in i + 2..points.size {
      if (j + 1) % points.size != i and sides_meet(points, i, j) { return false }
    }
  }

  true
}
