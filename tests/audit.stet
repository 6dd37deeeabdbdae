// Judges an answer in linear time, so that the largest polygons can be checked in full. It shares
// none of the package's code, and is for coordinates of up to 2^60.

import /src/geometry { Point }
import /src/partition { Partition }

pub type Flaw =
  | corners_out_of_order
  | over_the_limit
  | not_convex
  | side_used_twice
  | outer_side_missing
  | cut_misses_its_pieces
  | inner_side_without_cut
  | wrong_count_of_cuts
  | needless_cut

// The piece that has a side, and the corners on either hand of that side.
type Owner { piece: Int, before: Int, after: Int }

// Convex pieces cover a solid once if they all run its outline's way, and their sides cancel in
// pairs to leave just the outline's, and the holes' in the other direction.
pub fn find_flaw(
  corners: [Point],
  limit: Int,
  answer: Partition,
  holes: [List<Point>] = [],
) -> Flaw? {
  points = corners + holes.flatten()
  winding = winding_of(points, List.filled_by(corners.size, i => i))
  var owners = Map<(Int, Int), Owner>()
  for piece, ring in answer.pieces {
    if any i in 1..ring.size {
      ring[if holes.is_empty() { i - 1 } else { 0 }] >= ring[i]
    } {
      return :corners_out_of_order
    }

    if ring.size > limit { return :over_the_limit }
    if winding_of(points, ring) != winding { return :not_convex }

    for i, before in ring {
      from = ring[(i + 1) % ring.size]
      to = ring[(i + 2) % ring.size]
      after = ring[(i + 3) % ring.size]
      if winding_of(points, [before, from, to]) == -winding { return :not_convex }
      if owners.has((from, to)) { return :side_used_twice }
      owners[(from, to)] = Owner { piece, before, after }
    }
  }

  var start = 0
  for size in [corners.size] + holes.map(hole => hole.size) {
    var ring = List.filled_by(size, i => start + i)
    if start > 0 and winding_of(points, ring) == winding { ring.reverse() }
    for i, from in ring {
      if owners.swap_remove((from, ring[(i + 1) % size])) is none { return :outer_side_missing }
    }

    start += size
  }

  for cut in answer.cuts {
    inner = owners.swap_remove((cut.to, cut.from)) else return :cut_misses_its_pieces
    outer = owners.swap_remove((cut.from, cut.to)) else return :cut_misses_its_pieces
    if cut.from > cut.to or cut.pieces != (inner.piece, outer.piece) {
      return :cut_misses_its_pieces
    }

    if answer.pieces[inner.piece].size + answer.pieces[outer.piece].size - 2 <= limit
        and winding_of(points, [outer.before, cut.from, inner.after]) != -winding
        and winding_of(points, [inner.before, cut.to, outer.after]) != -winding {
      return :needless_cut
    }
  }

  if not owners.is_empty() { return :inner_side_without_cut }
  if answer.cuts.size != answer.pieces.size + holes.size - 1 { return :wrong_count_of_cuts }
  none
}

// The sign of a ring's area.
pub fn winding_of(points: [Point], ring: [Int]) -> Int {
  var area: i128 = 0
  for i in 2..ring.size {
    (a, b, c) = (points[ring[0]], points[ring[i - 1]], points[ring[i]])
    area += i128(b.x - a.x) * (c.y - a.y) - i128(b.y - a.y) * (c.x - a.x)
  }

  if area > 0 { 1 } else if area < 0 { -1 } else { 0 }
}
