// Turns the pieces of a solid with holes into an answer. The steps that choose those pieces aren't
// proved to work, so this checks them, in linear time.

import ./arc
import ./outline
import ./partition { Cut, Partition, runs_along }
import ./polygon { Polygon }
import ./solid { Solid }

// What's checked of every answer.
pub spec fn tiles(solid: Solid, limit: Int, answer: Partition) -> Bool {
  (every piece in answer.pieces { fits(solid.polygon, limit, piece) })
    and (every cut in answer.cuts { cut.is_between(answer.pieces) })
    and answer.cuts.size == answer.pieces.size + solid.rings.sizes.size - 2
}

pub spec fn fits(polygon: Polygon, limit: Int, piece: [Int]) -> Bool {
  polygon.outline().is_convex_in_any_order(piece)
    and piece.size <= limit
    and every corner in piece { piece[0] <= corner }
}

// The pieces may start at any of their corners.
pub fn checked(solid: Solid, limit: Int, take pieces: List<List<Int>>) -> Partition {
  claim tiles(solid, limit, result)

  for edit piece in pieces {
    piece.rotate_left(piece.find_min_by(corner => corner) else bad_pieces())
    if piece.size > limit or not is_convex(solid.polygon, piece) { bad_pieces() }
  }

  cuts = cuts_between(solid, pieces)
  if cuts.size != pieces.size + solid.hole_count() - 1 { bad_pieces() }
  Partition { pieces, cuts }
}

pub fn bad_pieces() -> never { panic("the pieces don't tile the solid") }

fn is_convex(polygon: Polygon, piece: [Int]) -> Bool {
  claim if result { polygon.outline().is_convex_in_any_order(piece) }

  if piece.size < 3 or piece.any(corner => not (0 <= corner < polygon.points.size)) { return false }

  points = piece.map(corner => polygon.points[corner])
  alone = Polygon(points, polygon.is_counterclockwise)
  if not arc.is_convex_piece(alone, List.filled_by(piece.size, i => i)) { return false }
  proof outline.is_convex_in_place(alone.outline(), polygon.outline(), piece)
  true
}

// Pairs off the pieces' sides, which has to leave just the solid's own.
pub fn cuts_between(solid: Solid, pieces: [List<Int>]) -> List<Cut> {
  claim every cut in result { cut.is_between(pieces) }

  // The sides that some piece has yet to run along, each with any piece that's across it.
  var awaited = Map<(Int, Int), Int?>(), cuts = List<Cut>()
  for corner in 0..solid.polygon.points.size { awaited[(corner, solid.after(corner))] = none }

  for index, piece in pieces {
    invariant are_across(awaited, pieces) and every cut in cuts { cut.is_between(pieces) }

    for i, from in piece {
      invariant are_across(awaited, pieces) and every cut in cuts { cut.is_between(pieces) }

      to = piece[(i + 1) % piece.size]
      across = awaited.swap_remove((from, to)) else {
        if from == to or awaited.put((to, from), index) is not none { bad_pieces() }
        continue
      }

      other = across else continue
      cuts.push(
        if from < to {
          Cut { from, to, pieces: (other, index) }
        } else {
          Cut { from: to, to: from, pieces: (index, other) }
        }
      )
    }
  }

  if not awaited.is_empty() { bad_pieces() }
  cuts
}

spec fn are_across(awaited: Map<(Int, Int), Int?>, pieces: [List<Int>]) -> Bool {
  every side, across in awaited {
    if across is some(index) {
      side.0 != side.1 and runs_along(pieces, index, side.1, side.0)
    }
  }
}
