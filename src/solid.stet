// An outline that's known to be a simple polygon.

import ./geometry { Point, are_distinct }
import ./polygon { Polygon }
import ./rings { Rings }
import ./sweep { NotSimple, Stop }

pub type Solid { pub readonly polygon: Polygon, pub readonly stops: List<Stop> }
  claim are_distinct(@polygon.points)
  claim every stop in @stops { stop.is_within(@polygon.points.size) }

pub fn Solid.new(points: [Point]) -> Solid fails NotSimple {
  claim if succeeds { result.polygon.points == points }
  claim if fails fault { sweep.has_fault(points, [points.size], fault) }

  stops = sweep.sweep(points, Rings([points.size]))

  // The leftmost corner can't be a dent or straight, so it turns the way that the polygon runs.
  leftmost = stops[0].corner
  before = points[(leftmost - 1).floor_mod(points.size)]
  after = points[(leftmost + 1) % points.size]
  turn = geometry.turn(before, points[leftmost], after)
  Solid { polygon: Polygon(points, is_counterclockwise: turn > 0), stops }
}

pub fn Solid.previous(self, corner: Int) -> Int {
  require 0 <= corner < @polygon.points.size

  (corner - 1).floor_mod(@polygon.points.size)
}

pub fn Solid.next(self, corner: Int) -> Int {
  require 0 <= corner < @polygon.points.size

  (corner + 1) % @polygon.points.size
}

pub fn Solid.has_dent_at(self, corner: Int) -> Bool {
  require 0 <= corner < @polygon.points.size

  @polygon.is_dent(@previous(corner), corner, @next(corner))
}
