// An outline that's known to be a simple polygon. Its corners are named by their indexes.

import ./geometry { Point, Turn, are_distinct, bend, is_convex_ring }
import ./sweep { NotSimple, Stop }

pub type Polygon {
  pub readonly points: [Point],
  pub readonly stops: List<Stop>,
  pub readonly is_counterclockwise: Bool,
}
  claim @points.size >= 3 and are_distinct(@points)
  claim every stop in @stops { stop.is_within(@points.size) }
  // Some corner turns the way that the polygon is said to run.
  claim any corner in 0..@points.size { @bend(range_list(0, @points.size), corner) > 0 }

pub fn Polygon.new(points: [Point]) -> Polygon fails NotSimple {
  claim if succeeds { result.points == points }
  claim if fails fault { sweep.has_fault(points, fault) }

  stops = sweep.sweep(points)

  // The leftmost corner can't be a dent or straight, so it turns the way that the polygon runs.
  leftmost = stops[0].corner
  before = points[(leftmost - 1).floor_mod(points.size)]
  after = points[(leftmost + 1) % points.size]
  turn = geometry.turn(before, points[leftmost], after)
  if turn == 0 { panic("the sweep refuses sides that overlap") }

  prove bend(points, range_list(0, points.size), leftmost).sign() == turn
  Polygon { points, stops, is_counterclockwise: turn > 0 }
}

pub fn Polygon.previous(self, corner: Int) -> Int { (corner - 1).floor_mod(@points.size) }
pub fn Polygon.next(self, corner: Int) -> Int { (corner + 1) % @points.size }

// Is positive if the path through three corners turns the way that the polygon runs, and negative
// if it has a dent at b.
pub fn Polygon.turn(self, a: Int, b: Int, c: Int) -> Turn {
  leftward = geometry.turn(@points[a], @points[b], @points[c])
  if @is_counterclockwise { leftward } else { -leftward }
}

pub fn Polygon.is_dent(self, a: Int, b: Int, c: Int) -> Bool { @turn(a, b, c) < 0 }

pub fn Polygon.has_dent_at(self, corner: Int) -> Bool {
  require 0 <= corner < @points.size
  claim result == (@bend(range_list(0, @points.size), corner) < 0)

  @is_dent(@previous(corner), corner, @next(corner))
}

// How far a ring turns the way that the polygon runs, at its corner number i.
spec fn Polygon.bend(self, ring: [Int], i: Int) -> Int {
  if @is_counterclockwise { bend(@points, ring, i) } else { -bend(@points, ring, i) }
}

pub fn Polygon.is_convex(self) -> Bool {
  claim if is_convex_ring(@points, range_list(0, @points.size)) { result }

  every corner in 0..@points.size { not @has_dent_at(corner) }
}

// Whether a piece that was cut from this polygon has no dent, and isn't flat.
pub fn Polygon.is_convex_piece(self, piece: [Int]) -> Bool {
  claim if result { is_convex_ring(@points, piece) }

  var is_flat = true
  for i, corner in piece {
    invariant every j in 0..i { 0 <= piece[j] < @points.size and @bend(piece, j) >= 0 }
    invariant is_flat or any j in 0..i { @bend(piece, j) > 0 }

    turn = @turn(piece[(i - 1).floor_mod(piece.size)], corner, piece[(i + 1) % piece.size])
    if turn < 0 { return false }
    if turn > 0 { is_flat = false }
  }

  not is_flat
}
