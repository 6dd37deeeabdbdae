// Cuts a polygon into triangles, in one pass over its sweep.
//
// Take a side, and the corners that look straight up or down at it through the polygon's inside.
// Joined from left to right, they make the skyline of a "monotone mountain" that stands on the
// side. The mountains of all the sides tile the polygon, and any peak of one can be cut off.

import ./geometry
import ./polygon { Polygon }

// Corners in order of their indexes, which is the way that the polygon runs.
pub data Triangle { low: Int, middle: Int, high: Int } where 0 <= low < middle < high

// Every corner is used, even a straight one, and no triangle is flat.
pub fn triangulate(polygon: Polygon) -> List<Triangle> {
  spec size = polygon.points.size

  claim every triangle in result { triangle.high < size }

  var skylines = List.filled(polygon.points.size, List<Int>()), triangles = List<Triangle>()
  for stop in polygon.stops {
    invariant are_within(size, skylines, triangles)

    floor = if stop.below is some(side) and is_floor(polygon, side) { stop.below } else { none }
    ceiling = if stop.above is some(side) and not is_floor(polygon, side) {
      stop.above
    } else {
      none
    }

    for faced in [floor, ceiling, some(polygon.previous(stop.corner)), some(stop.corner)] {
      side = faced else continue
      extend_skyline(polygon, side, stop.corner, edit skylines[side], edit triangles)
    }
  }

  triangles
}

spec fn are_within(size: Int, skylines: [List<Int>], triangles: [Triangle]) -> Bool {
  skylines.size == size
    and (every triangle in triangles { triangle.high < size })
    and every skyline in skylines {
      every corner in skyline { 0 <= corner < size }
    }
}

// Whether the polygon's inside is above this side.
fn is_floor(polygon: Polygon, side: Int) -> Bool {
  require 0 <= side < polygon.points.size

  (polygon.points[side] < polygon.points[polygon.next(side)]) == polygon.is_counterclockwise
}

// Adds a corner to the right end of a side's skyline, and cuts off each peak that this makes.
fn extend_skyline(
  polygon: Polygon,
  side: Int,
  corner: Int,
  edit skyline: List<Int>,
  edit triangles: List<Triangle>,
) {
  spec size = polygon.points.size

  require 0 <= side < polygon.points.size and 0 <= corner < polygon.points.size
  proved require every other in skyline { 0 <= other < size }
  proved require every triangle in triangles { triangle.high < size }
  claim every other in skyline { 0 <= other < size }
  claim every triangle in triangles { triangle.high < size }

  points = polygon.points
  peak_turn = if is_floor(polygon, side) { -1 } else { 1 }
  while skyline is [.., before, peak] {
    if geometry.turn(points[before], points[peak], points[corner]) != peak_turn { break }

    var corners = [before, peak, corner]
    corners.sort()
    triangles.push(Triangle { low: corners[0], middle: corners[1], high: corners[2] })
    skyline.pop()
  }

  skyline.push(corner)
}
