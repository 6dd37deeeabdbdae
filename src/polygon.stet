// An outline that's known to be a simple polygon. Its corners are named by their indexes.

import ./geometry { Point, Turn }
import ./sweep { NotSimple, Stop }

pub type Polygon {
  pub readonly points: [Point],
  pub readonly stops: List<Stop>,
  pub readonly is_counterclockwise: Bool,
}

pub fn Polygon.new(points: [Point]) -> Polygon fails NotSimple {
  stops = sweep.sweep(points)

  // The leftmost corner can't be a dent or straight, so it turns the way that the polygon runs.
  leftmost = stops[0].corner
  before = points[(leftmost - 1).floor_mod(points.size)]
  after = points[(leftmost + 1) % points.size]
  Polygon { points, stops, is_counterclockwise: geometry.turn(before, points[leftmost], after) > 0 }
}

pub fn Polygon.previous(self, corner: Int) -> Int { (corner - 1).floor_mod(@points.size) }
pub fn Polygon.next(self, corner: Int) -> Int { (corner + 1) % @points.size }

// Is positive if the path through three corners turns the way that the polygon runs, and negative
// if it has a dent at b.
pub fn Polygon.turn(self, a: Int, b: Int, c: Int) -> Turn {
  leftward = geometry.turn(@points[a], @points[b], @points[c])
  if @is_counterclockwise { leftward } else { -leftward }
}

pub fn Polygon.is_dent(self, a: Int, b: Int, c: Int) -> Bool { @turn(a, b, c) < 0 }

pub fn Polygon.has_dent_at(self, corner: Int) -> Bool {
  @is_dent(@previous(corner), corner, @next(corner))
}

pub fn Polygon.is_convex(self) -> Bool {
  every corner in 0..@points.size { not @has_dent_at(corner) }
}

// Whether a piece that was cut from this polygon has no dent, and isn't flat.
pub fn Polygon.is_convex_piece(self, piece: [Int]) -> Bool {
  var is_flat = true
  for i, corner in piece {
    turn = @turn(piece[(i - 1).floor_mod(piece.size)], corner, piece[(i + 1) % piece.size])
    if turn < 0 { return false }
    if turn > 0 { is_flat = false }
  }

  not is_flat
}
