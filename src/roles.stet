// Says which cuts the thorough mode needn't try. There are only any if no piece could break the
// limit, since otherwise the limit may need any cut.

import ./geometry { Point }
import ./polygon { Polygon }
import ./solid { Solid }

// What part a corner can play in a cut.
pub type Role =
  | hub      // A cut may join it to any other corner.
  | landing  // A cut may only join it to a hub.
  | unused   // No cut has to end there.

// What the search works on: a polygon whose corners each have a role.
pub type MarkedPolygon {
  pub readonly points: List<Point>,
  pub readonly roles: List<Role>,
  pub readonly is_counterclockwise: Bool,
}
  claim @roles.size == @points.size >= 3

pub fn MarkedPolygon.polygon(self) -> Polygon { Polygon(@points, @is_counterclockwise) }

// Returns the polygon that visits these corners in turn, and may visit one more than once.
pub fn MarkedPolygon.along(self, corners: [Int]) -> MarkedPolygon {
  proved require corners.size >= 3 and every corner in corners { 0 <= corner < @points.size }
  claim result.points.size == corners.size and result.is_counterclockwise == @is_counterclockwise
  claim every i, corner in corners { result.points[i] == @points[corner] }

  MarkedPolygon {
    points: corners.map(corner => @points[corner]),
    roles: corners.map(corner => @roles[corner]),
    is_counterclockwise: @is_counterclockwise,
  }
}

pub fn MarkedPolygon.truncate(edit self, size: Int) {
  proved require 3 <= size <= @points.size
  claim @points == (old @points)[..size] and @is_counterclockwise == old @is_counterclockwise

  @points.truncate(size)
  @roles.truncate(size)
}

// A cut with no dent at either end could be removed, so no best split has one.
pub fn of(solid: Solid, limit: Int) -> MarkedPolygon {
  claim identical(result.polygon(), solid.polygon)

  size = solid.polygon.points.size
  roles = List.filled_by(size, corner => {
    if limit < size or solid.has_dent_at(corner) { Role.hub } else { Role.landing }
  })

  MarkedPolygon {
    points: solid.polygon.points,
    roles,
    is_counterclockwise: solid.polygon.is_counterclockwise,
  }
}

// Leaves just the landings that some best split makes do with. That split needn't keep any given
// cut, so this is for choosing a tie, and not for the search that keeps one.
//
// Take any best split, and carry on one side of each dent as a ray. Of the angles at the dent, only
// the one that holds the ray can pass 180°. Swing each cut that bounds it toward the ray, a corner
// of that piece at a time, until it ends at a dent or at the piece's side that the ray meets.
// - If that's a side of the solid, the cut lands at one of its ends, and can stay there.
// - If it's a cut, it has a dent at one end, so the angle has at most one cut that lands elsewhere.
//
// Now slide the cuts at each other landing on along their ring, together. Nothing can stop them but
// a line along a dent's side, or through two dents.
pub fn with_few_landings(solid: Solid, limit: Int) -> MarkedPolygon {
  claim identical(result.polygon(), solid.polygon)

  size = solid.polygon.points.size
  var marked = of(solid, limit)
  hubs = List.filled_by(size, corner => corner).filter(corner => marked.roles[corner] == :hub)

  // So many lines would take long to follow, and would leave few corners unused.
  if hubs.size > size.isqrt() { return marked }

  var stops = Set<Int>()
  for i, dent in hubs {
    for other in hubs[..i] { stops.extend(sides_at_line(solid, other, dent)) }
    for neighbor in [solid.rings.previous(dent), solid.rings.next(dent)] {
      for side in sides_at_line(solid, neighbor, dent) {
        stops.extend([side, solid.rings.next(side)])
      }
    }
  }

  for corner in 0..size {
    if marked.roles[corner] != :hub and not stops.has(corner) { marked.roles[corner] = :unused }
  }

  marked
}

// Returns the sides that cross, reach or leave the line through two corners. Each is named by the
// corner that it starts at.
fn sides_at_line(solid: Solid, a: Int, b: Int) -> List<Int> {
  proved require solid.polygon.has_all([a, b])
  claim solid.polygon.has_all(result)

  turns = List.filled_by(solid.polygon.points.size, corner => solid.polygon.turn(a, b, corner))
  List
    .filled_by(turns.size, side => side)
    .filter(side => turns[side] != turns[solid.rings.next(side)])
}
