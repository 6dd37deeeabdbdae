// The quick mode, after Hertel and Mehlhorn: cut the polygon into triangles, and then remove each
// cut that neither a dent nor the limit needs.

import ./plan { Base }
import ./polygon { Polygon }
import ./triangles { Triangle, triangulate }

// What decides whether a piece can grow across the side that joins its lowest and highest corners.
type OpenPiece { after_low: Int, before_high: Int, size: Int, corners: ProofOnly<List<Int>> }

// Pieces only grow, so a cut that has to stay when it's tried has to stay for good.
pub fn bases(polygon: Polygon, limit: Int) -> List<Base> {
  claim if polygon.is_one_piece(limit) { result.size == 1 }

  size = polygon.points.size
  if size <= limit and polygon.is_convex() {
    return [Base { low: 0, high: size - 1, piece: proof_only(range_list(0, size)) }]
  }

  // In this order, the pieces across a triangle's two shorter spans of indexes are already made,
  // and are at the top of the stack.
  triangles = triangulate(polygon).sorted_by(triangle => (triangle.high, -triangle.low))
  var kept = List<Base>(), stack = List<OpenPiece>()
  for triangle in triangles {
    Triangle { low, middle, high } = triangle
    var piece = OpenPiece {
      after_low: middle,
      before_high: middle,
      size: 3,
      corners: proof_only([low, middle, high]),
    }

    var after_middle = high

    if high > middle + 1 {
      other = stack.pop() else panic("a cut has a piece on each side")
      if piece.size + other.size - 2 <= limit
          and not polygon.is_dent(low, middle, other.after_low)
          and not polygon.is_dent(other.before_high, high, low) {
        after_middle = other.after_low
        piece.before_high = other.before_high
        piece.corners = proof_only([low] + other.corners)
        piece.size += other.size - 2
      } else {
        kept.push(Base { low: middle, high, piece: other.corners })
      }
    }

    if middle > low + 1 {
      other = stack.pop() else panic("a cut has a piece on each side")
      if piece.size + other.size - 2 <= limit
          and not polygon.is_dent(high, low, other.after_low)
          and not polygon.is_dent(other.before_high, middle, after_middle) {
        piece.after_low = other.after_low
        piece.corners =
          proof_only(other.corners + piece.corners.last_items(max(piece.corners.size - 2, 0)))
        piece.size += other.size - 2
      } else {
        kept.push(Base { low, high: middle, piece: other.corners })
      }
    }

    stack.push(piece)
  }

  kept.push(Base { low: 0, high: size - 1, piece: stack[0].corners })
  kept
}
