// Corners that are named by their indexes, and the way round that pieces of them have to run. Two
// corners may be in the same place.

import ./geometry { Point, Turn }
import ./outline { Outline }

pub type Polygon { pub readonly points: [Point], pub readonly is_counterclockwise: Bool }
  claim @points.size >= 3

pub spec fn Polygon.outline(self) -> Outline {
  Outline { points: @points, is_counterclockwise: @is_counterclockwise }
}

// The ring is convex, and within the limit.
pub spec fn Polygon.is_piece(self, ring: [Int], limit: Int) -> Bool {
  @outline().is_convex(ring) and ring.size <= limit
}

pub spec fn Polygon.is_one_piece(self, limit: Int) -> Bool {
  @is_piece(range_list(0, @points.size), limit)
}

pub fn Polygon.new(points: [Point], is_counterclockwise: Bool) -> Polygon {
  proved require points.size >= 3

  Polygon { points, is_counterclockwise }
}

// Is positive if the path through three corners turns the way that the polygon runs, and negative
// if it has a dent at b.
pub fn Polygon.turn(self, a: Int, b: Int, c: Int) -> Turn {
  proved require @has_corners(a, b, c)
  claim (result > 0) == (@outline().bend(a, b, c) > 0)
  claim (result < 0) == (@outline().bend(a, b, c) < 0)

  leftward = geometry.turn(@points[a], @points[b], @points[c])
  if @is_counterclockwise { leftward } else { -leftward }
}

pub fn Polygon.is_dent(self, a: Int, b: Int, c: Int) -> Bool {
  proved require @has_corners(a, b, c)

  @turn(a, b, c) < 0
}

pub spec fn Polygon.has_all(self, corners: [Int]) -> Bool {
  every corner in corners { 0 <= corner < @points.size }
}

pub spec fn Polygon.has_corners(self, a: Int, b: Int, c: Int) -> Bool {
  0 <= a < @points.size and 0 <= b < @points.size and 0 <= c < @points.size
}
