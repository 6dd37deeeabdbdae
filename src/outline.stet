// What the claims mean by "convex". Nothing here runs.

part proofs/convexity

import ./area { ring_area }
import ./geometry { Point, are_distinct, lies_between, triangle_area }

// A polygon's corners, and the way round that they run.
pub spec data Outline { points: List<Point>, is_counterclockwise: Bool }

// A spec needs a value for every input. `rises` rules out the indexes that get the origin.
pub spec fn Outline.at(self, corner: Int) -> Point {
  if 0 <= corner < @points.size { @points[corner] } else { Point { x: 0, y: 0 } }
}

// Is positive if the path through three corners turns the way that the polygon runs, and negative
// if it has a dent at b.
pub spec fn Outline.bend(self, a: Int, b: Int, c: Int) -> Int {
  opaque
  leftward = triangle_area(@at(a), @at(b), @at(c))
  if @is_counterclockwise { leftward } else { -leftward }
}

// Any three of the ring's corners turn the polygon's way or are in line. So it has no dent, and
// goes round only once. They aren't all in line, so it isn't flat.
spec fn Outline.has_convex_shape(self, ring: [Int]) -> Bool {
  ring.size >= 3
    and @never_turns_back(ring)
    and any i in 1..ring.size - 1 { @bend(ring[0], ring[i], ring[ring.size - 1]) > 0 }
}

// A convex piece of a polygon without holes, which lists its corners in rising order.
pub spec fn Outline.is_convex(self, ring: [Int]) -> Bool {
  opaque

  claim if result { ring.size >= 3 and rises(ring, @points.size) }

  rises(ring, @points.size) and @has_convex_shape(ring)
}

// A convex piece beside a hole, whose corners can be in any order of their indexes. It has no
// corner twice.
pub spec fn Outline.is_convex_in_any_order(self, ring: [Int]) -> Bool {
  opaque

  claim if result {
    ring.size >= 3 and every corner in ring { 0 <= corner < @points.size }
  }

  (every corner in ring { 0 <= corner < @points.size })
    and @has_no_repeat(ring)
    and @has_convex_shape(ring)
}

pub spec fn Outline.never_turns_back(self, path: [Int]) -> Bool {
  every k in 0..path.size {
    every j in 0..k {
      every i in 0..j { @bend(path[i], path[j], path[k]) >= 0 }
    }
  }
}

// No two of the path's corners are in the same place.
pub spec fn Outline.has_no_repeat(self, path: [Int]) -> Bool {
  opaque

  claim if are_distinct(@points) and rises(path, @points.size) { result }

  every j in 0..path.size {
    every i in 0..j { @at(path[i]) != @at(path[j]) }
  }
}

// The path lists corners of a polygon of this size, in rising order and so with none twice.
pub spec fn rises(path: [Int], size: Int) -> Bool {
  (every i in 0..path.size { 0 <= path[i] < size }) and every j in 0..path.size {
    every i in 0..j { path[i] < path[j] }
  }
}
