// The shoelace formula, in which the claims about area are written. All areas here are doubled, so
// that they're whole numbers, and are negative for an outline that runs clockwise.

import ./geometry { Point, cross }

// Whether the ring of the corners in start..end has a positive area.
pub fn is_counterclockwise(points: [Point], start: Int, end: Int) -> Bool {
  require 0 <= start < end <= points.size
  claim result == (ring_area(points, range_list(start, end)) > 0)

  // The area can overflow an i128, so this counts the times that the total wraps, up or down.
  var total: i128 = 0, wraps = 0
  for corner in start..end {
    invariant start - corner <= wraps <= corner - start
    invariant wraps * (1 << 128) + total
      == if corner < end {
        swept(points, range_list(start, corner + 1))
      } else {
        ring_area(points, range_list(start, end))
      }

    term = cross(points[corner], points[if corner + 1 == end { start } else { corner + 1 }])
    if total.checked_add(term) is none {
      wraps += if term > 0 { 1 } else { -1 }
    }

    total = total +% term
  }

  wraps > 0 or (wraps == 0 and total > 0)
}

// The area inside a ring of corners, given by their indexes.
pub spec fn ring_area(points: [Point], ring: [Int]) -> Int {
  if ring.is_empty() {
    0
  } else {
    swept(points, ring) + wedge(points, ring[ring.size - 1], ring[0])
  }
}

// The size of the first ring's area, less those of the others. The rings have these sizes, and
// their corners follow each other in the list.
pub spec fn solid_area(points: [Point], sizes: [Int]) -> Int {
  if sizes.is_empty() { return 0 }
  earlier = sizes[..sizes.size - 1]
  last = ring_area(points, range_list(earlier.sum(), sizes.sum())).abs()
  if earlier.is_empty() { last } else { solid_area(points, earlier) - last }
}

// The area that a line from the origin sweeps out as it follows a path.
pub spec fn swept(points: [Point], path: [Int]) -> Int {
  if path.size < 2 { return 0 }
  swept(points, path[..path.size - 1]) + wedge(points, path[path.size - 2], path[path.size - 1])
}

pub spec fn wedge(points: [Point], from: Int, to: Int) -> Int {
  x_times_y(points, from, to) - x_times_y(points, to, from)
}

spec fn x_times_y(points: [Point], i: Int, j: Int) -> Int {
  opaque
  if 0 <= i < points.size and 0 <= j < points.size { points[i].x * points[j].y } else { 0 }
}
