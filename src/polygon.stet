// An outline that's known to be a simple polygon. Its corners are named by their indexes.

import ./geometry { Point, Turn, are_distinct }
import ./outline { Outline }
import ./sweep { NotSimple, Stop }

pub type Polygon {
  pub readonly points: [Point],
  pub readonly stops: List<Stop>,
  pub readonly is_counterclockwise: Bool,
}
  claim @points.size >= 3 and are_distinct(@points)
  claim every stop in @stops { stop.is_within(@points.size) }

pub spec fn Polygon.outline(self) -> Outline {
  Outline { points: @points, is_counterclockwise: @is_counterclockwise }
}

// The ring is convex, and within the limit.
pub spec fn Polygon.is_piece(self, ring: [Int], limit: Int) -> Bool {
  @outline().is_convex(ring) and ring.size <= limit
}

pub spec fn Polygon.is_one_piece(self, limit: Int) -> Bool {
  @is_piece(range_list(0, @points.size), limit)
}

pub fn Polygon.new(points: [Point]) -> Polygon fails NotSimple {
  claim if succeeds { result.points == points }
  claim if fails fault { sweep.has_fault(points, fault) }

  stops = sweep.sweep(points)

  // The leftmost corner can't be a dent or straight, so it turns the way that the polygon runs.
  leftmost = stops[0].corner
  before = points[(leftmost - 1).floor_mod(points.size)]
  after = points[(leftmost + 1) % points.size]
  turn = geometry.turn(before, points[leftmost], after)
  Polygon { points, stops, is_counterclockwise: turn > 0 }
}

pub fn Polygon.previous(self, corner: Int) -> Int {
  require 0 <= corner < @points.size

  (corner - 1).floor_mod(@points.size)
}

pub fn Polygon.next(self, corner: Int) -> Int {
  require 0 <= corner < @points.size

  (corner + 1) % @points.size
}

// Is positive if the path through three corners turns the way that the polygon runs, and negative
// if it has a dent at b.
pub fn Polygon.turn(self, a: Int, b: Int, c: Int) -> Turn {
  proved require @has_corners(a, b, c)
  claim (result > 0) == (@outline().bend(a, b, c) > 0)
  claim (result < 0) == (@outline().bend(a, b, c) < 0)

  leftward = geometry.turn(@points[a], @points[b], @points[c])
  if @is_counterclockwise { leftward } else { -leftward }
}

pub fn Polygon.is_dent(self, a: Int, b: Int, c: Int) -> Bool {
  proved require @has_corners(a, b, c)

  @turn(a, b, c) < 0
}

pub spec fn Polygon.has_corners(self, a: Int, b: Int, c: Int) -> Bool {
  0 <= a < @points.size and 0 <= b < @points.size and 0 <= c < @points.size
}

pub fn Polygon.has_dent_at(self, corner: Int) -> Bool {
  require 0 <= corner < @points.size

  @is_dent(@previous(corner), corner, @next(corner))
}
