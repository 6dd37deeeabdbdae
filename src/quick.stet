// The quick mode, after Hertel and Mehlhorn: cut the polygon into triangles, and then remove each
// cut that neither a dent nor the limit needs.

import ./partition { Diagonal }
import ./polygon { Polygon }
import ./triangles { Triangle, triangulate }

// What decides whether a piece can grow across the side that joins its lowest and highest corners.
type OpenPiece { after_low: Int, before_high: Int, size: Int }

// Pieces only grow, so a cut that has to stay when it's tried has to stay for good.
pub fn diagonals(polygon: Polygon, limit: Int) -> List<Diagonal> {
  claim if polygon.is_one_piece(limit) { result.is_empty() }

  if polygon.points.size <= limit and polygon.is_convex() { return [] }

  // In this order, the pieces across a triangle's two shorter spans of indexes are already made,
  // and are at the top of the stack.
  triangles = triangulate(polygon).sorted_by(triangle => (triangle.high, -triangle.low))
  var kept = List<Diagonal>(), stack = List<OpenPiece>()
  for triangle in triangles {
    Triangle { low, middle, high } = triangle
    var piece = OpenPiece { after_low: middle, before_high: middle, size: 3 }, after_middle = high

    if high > middle + 1 {
      other = stack.pop() else panic("a cut has a piece on each side")
      if piece.size + other.size - 2 <= limit
          and not polygon.is_dent(low, middle, other.after_low)
          and not polygon.is_dent(other.before_high, high, low) {
        after_middle = other.after_low
        piece.before_high = other.before_high
        piece.size += other.size - 2
      } else {
        kept.push(Diagonal { low: middle, high })
      }
    }

    if middle > low + 1 {
      other = stack.pop() else panic("a cut has a piece on each side")
      if piece.size + other.size - 2 <= limit
          and not polygon.is_dent(high, low, other.after_low)
          and not polygon.is_dent(other.before_high, middle, after_middle) {
        piece.after_low = other.after_low
        piece.size += other.size - 2
      } else {
        kept.push(Diagonal { low, high: middle })
      }
    }

    stack.push(piece)
  }

  kept
}
