// Exact tests on points. "Left", "above" and "counterclockwise" all take y to point up.

pub data Point { x: Int, y: Int }

// Points are ordered by x, and then by y.
pub Point is Ordered

// 1 is a left turn, -1 is a right turn, and 0 is straight on or straight back.
pub type Turn = Int where -1 <= it <= 1

// Twice the signed area of a triangle, which is positive if it runs counterclockwise.
pub spec fn triangle_area(a: Point, b: Point, c: Point) -> Int {
  opaque
  (b.x - a.x) * (c.y - a.y) - (b.y - a.y) * (c.x - a.x)
}

// Says which way the path from a through b to c turns.
pub fn turn(a: Point, b: Point, c: Point) -> Turn {
  claim (result > 0) == (triangle_area(a, b, c) > 0)
  claim (result < 0) == (triangle_area(a, b, c) < 0)

  // The usual product of differences can overflow an i128. The area is also the sum of three cross
  // products, each of which fits. If two of them overflow together, they outweigh the third.
  first = cross(a, b)
  both = first.checked_add(cross(b, c)) else return if first > 0 { 1 } else { -1 }
  direct = cross(a, c)
  if both > direct { 1 } else if both < direct { -1 } else { 0 }
}

pub fn cross(a: Point, b: Point) -> i128 { i128(a.x) * b.y - i128(a.y) * b.x }

// Whether the segments ab and cd pass through each other. To touch or overlap isn't to cross.
pub fn segments_cross(a: Point, b: Point, c: Point, d: Point) -> Bool {
  claim result == (separates(a, b, c, d) and separates(c, d, a, b))

  turn(a, b, c) * turn(a, b, d) < 0 and turn(c, d, a) * turn(c, d, b) < 0
}

// The line through a and b has c on one side and d on the other.
pub spec fn separates(a: Point, b: Point, c: Point, d: Point) -> Bool {
  triangle_area(a, b, c) < 0 < triangle_area(a, b, d)
    or triangle_area(a, b, d) < 0 < triangle_area(a, b, c)
}

pub fn is_between(a: Point, point: Point, b: Point) -> Bool {
  claim result == lies_between(a, point, b)

  (a < point < b or b < point < a) and turn(a, point, b) == 0
}

// The point is on the segment ab, and isn't one of its ends.
pub spec fn lies_between(a: Point, point: Point, b: Point) -> Bool {
  triangle_area(a, point, b) == 0
    and (min(a.x, b.x) < point.x < max(a.x, b.x) or min(a.y, b.y) < point.y < max(a.y, b.y))
}

pub spec fn are_distinct(points: [Point]) -> Bool {
  every j in 0..points.size {
    every i in 0..j { points[i] != points[j] }
  }
}
