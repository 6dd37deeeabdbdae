// Cuts a solid into triangles, in one pass over its sweep.
//
// Take a side, and the corners that look straight up or down at it through the solid.
// Joined from left to right, they make the skyline of a "monotone mountain" that stands on the
// side. The mountains of all the sides tile the solid, and any peak of one can be cut off.

import ./geometry
import ./solid { Solid }

// Corners in order of their indexes, which is the way that the outline runs if there are no holes.
pub data Triangle { low: Int, middle: Int, high: Int } where 0 <= low < middle < high

// Every corner is used, even a straight one, and no triangle is flat.
pub fn triangulate(solid: Solid) -> List<Triangle> {
  claim every triangle in result { triangle.high < solid.polygon.points.size }

  size = solid.polygon.points.size
  var skylines = List.filled(size, List<Int>()), triangles = List<Triangle>()
  for stop in solid.stops {
    invariant are_within(size, skylines, triangles)

    floor = if stop.below is some(side) and solid.is_floor(side) { stop.below } else { none }
    ceiling = if stop.above is some(side) and not solid.is_floor(side) { stop.above } else { none }

    for faced in [floor, ceiling, some(solid.rings.previous(stop.corner)), some(stop.corner)] {
      side = faced else continue
      extend_skyline(solid, side, stop.corner, edit skylines[side], edit triangles)
    }
  }

  triangles
}

spec fn are_within(size: Int, skylines: [List<Int>], triangles: [Triangle]) -> Bool {
  skylines.size == size
    and (every triangle in triangles { triangle.high < size })
    and every skyline in skylines {
      every corner in skyline { 0 <= corner < size }
    }
}

// Adds a corner to the right end of a side's skyline, and cuts off each peak that this makes.
fn extend_skyline(
  solid: Solid,
  side: Int,
  corner: Int,
  edit skyline: List<Int>,
  edit triangles: List<Triangle>,
) {
  spec size = solid.polygon.points.size

  require 0 <= side < solid.polygon.points.size and 0 <= corner < solid.polygon.points.size
  proved require every other in skyline { 0 <= other < size }
  proved require every triangle in triangles { triangle.high < size }
  claim every other in skyline { 0 <= other < size }
  claim every triangle in triangles { triangle.high < size }

  points = solid.polygon.points
  peak_turn = if solid.is_floor(side) { -1 } else { 1 }
  while skyline is [.., before, peak] {
    if geometry.turn(points[before], points[peak], points[corner]) != peak_turn { break }

    // Corners that make a turn are all different.
    prove before != peak and peak != corner and corner != before

    var corners = [before, peak, corner]
    corners.sort()
    triangles.push(Triangle { low: corners[0], middle: corners[1], high: corners[2] })
    skyline.pop()
  }

  skyline.push(corner)
}
