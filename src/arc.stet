// Grows a convex piece a corner at a time, in constant time for each.

import ./geometry { is_between }
import ./outline { Outline }
import ./polygon { Polygon }

// A path that a side back to its start would close into a convex piece, unless it's still flat. Its
// owner knows where it starts and ends.
pub data Arc { after_start: Int, before_end: Int, is_flat: Bool, corners: ProofOnly<List<Int>> }

pub spec fn Arc.runs(self, shape: Outline, start: Int, end: Int) -> Bool {
  last = @corners.size - 1
  (if @is_flat { shape.is_straight(@corners) } else { shape.is_convex(@corners) })
    and (@is_flat or shape.has_no_repeat(@corners))
    and (@corners[0], @corners[1]) == (start, @after_start)
    and (@corners[last - 1], @corners[last]) == (@before_end, end)
}

pub fn Arc.of_one_side(start: Int, end: Int) -> Arc {
  Arc { after_start: end, before_end: start, is_flat: true, corners: proof_only([start, end]) }
}

// Returns the arc with one more corner, if that's still an arc.
pub fn Arc.grown(self, polygon: Polygon, start: Int, end: Int, corner: Int) -> Arc? {
  spec shape = polygon.outline()

  proved require @runs(shape, start, end) and end < corner < polygon.points.size
  claim if result is some(arc) {
    arc.corners == @corners + [corner] and arc.runs(shape, start, corner)
  }

  points = polygon.points
  turn = polygon.turn(start, end, corner)
  fits = match turn {
    // In line with both ends, a flat arc has to go straight on, and any other has to head home.
    0 if @is_flat => is_between(points[start], points[end], points[corner])
    0 => is_between(points[end], points[corner], points[start])
    1 => not polygon.is_dent(@before_end, end, corner)
      and not polygon.is_dent(corner, start, @after_start)
    else => false
  }

  if not fits { return none }
  proof {
    if turn == 0 and @is_flat { outline.stays_on_the_line(shape, @corners, corner) }
    if turn == 0 and not @is_flat { outline.heads_home(shape, @corners, corner) }
    if turn == 1 and @is_flat { outline.leaves_the_line(shape, @corners, corner) }
    if turn == 1 and not @is_flat {
      outline.faces_an_apex(shape, @corners, corner)
      outline.takes_a_corner(shape, @corners, corner, @corners.size - 1)
    }
  }

  Arc {
    after_start: @after_start,
    before_end: end,
    is_flat: @is_flat and turn == 0,
    corners: proof_only(@corners + [corner]),
  }
}

pub fn is_convex_piece(polygon: Polygon, piece: [Int]) -> Bool {
  claim if result {
    polygon.outline().is_convex(piece) and polygon.outline().has_no_repeat(piece)
  }

  if piece.size < 3 or not (0 <= piece[0] < piece[1] < polygon.points.size) { return false }
  var arc = Arc.of_one_side(piece[0], piece[1])
  for i in 2..piece.size {
    invariant arc.corners == piece[..i] and arc.runs(polygon.outline(), piece[0], piece[i - 1])

    if not (piece[i - 1] < piece[i] < polygon.points.size) { return false }
    arc = arc.grown(polygon, piece[0], piece[i - 1], piece[i]) else return false
  }

  not arc.is_flat
}
