// Turns the pieces of a solid with holes into an answer. The steps that choose those pieces aren't
// proved to work, so this checks them, in linear time.

import ./arc
import ./area { ring_area, solid_area, swept, wedge }
import ./geometry { Point }
import ./outline
import ./partition { Cut, Partition, runs_along }
import ./polygon { Polygon }
import ./solid { Solid, goes_round_its_area }

// What's checked of every answer.
pub spec fn tiles(solid: Solid, limit: Int, answer: Partition) -> Bool {
  (every piece in answer.pieces { fits(solid.polygon, limit, piece) })
    and (every cut in answer.cuts { cut.is_between(answer.pieces) })
    and answer.cuts.size == answer.pieces.size + solid.rings.sizes.size - 2
    and add_up(solid, answer.pieces)
}

pub spec fn add_up(solid: Solid, pieces: [List<Int>]) -> Bool {
  whole = solid_area(solid.polygon.points, solid.rings.sizes)
  pieces.sum(piece => ring_area(solid.polygon.points, piece))
    == if solid.polygon.is_counterclockwise { whole } else { -whole }
}

pub spec fn fits(polygon: Polygon, limit: Int, piece: [Int]) -> Bool {
  polygon.outline().is_convex_in_any_order(piece)
    and polygon.outline().area_of(piece) > 0
    and piece.size <= limit
    and every corner in piece { piece[0] <= corner }
}

// The pieces may start at any of their corners.
pub fn checked(solid: Solid, limit: Int, take pieces: List<List<Int>>) -> Partition {
  claim tiles(solid, limit, result)

  for edit piece in pieces {
    piece.rotate_left(piece.find_min_by(corner => corner) else bad_pieces())
    if piece.size > limit or not is_convex(solid.polygon, piece) { bad_pieces() }
  }

  cuts = cuts_between(solid, pieces)
  if cuts.size != pieces.size + solid.hole_count() - 1 { bad_pieces() }
  Partition { pieces, cuts }
}

pub fn bad_pieces() -> never { panic("the pieces don't tile the solid") }

fn is_convex(polygon: Polygon, piece: [Int]) -> Bool {
  claim if result {
    polygon.outline().is_convex_in_any_order(piece) and polygon.outline().area_of(piece) > 0
  }

  if piece.size < 3 or piece.any(corner => not (0 <= corner < polygon.points.size)) { return false }

  points = piece.map(corner => polygon.points[corner])
  alone = Polygon(points, polygon.is_counterclockwise)
  if not arc.is_convex_piece(alone, List.filled_by(piece.size, i => i)) { return false }
  proof outline.is_convex_elsewhere(
    alone.outline(),
    range_list(0, piece.size),
    polygon.outline(),
    piece,
  )
  proof outline.has_area(polygon.outline(), piece)
  true
}

// Pairs off the pieces' sides, which has to leave just the solid's own.
pub fn cuts_between(solid: Solid, pieces: [List<Int>]) -> List<Cut> {
  spec points = solid.polygon.points
  spec whole = solid.swept_before(points.size)

  claim every cut in result { cut.is_between(pieces) }
  claim add_up(solid, pieces)

  // The sides that some piece has yet to run along, each with any piece that's across it.
  var awaited = Map<(Int, Int), Int?>(), cuts = List<Cut>()
  for corner in 0..solid.polygon.points.size {
    invariant every side, across in awaited { side.0 < corner and across is none }
    invariant area_within(points, awaited) == solid.swept_before(corner)

    awaited[(corner, solid.after(corner))] = none
  }

  for index, piece in pieces {
    spec covered = pieces[..index].sum(done => ring_area(points, done))

    invariant are_across(awaited, pieces) and every cut in cuts { cut.is_between(pieces) }
    invariant area_within(points, awaited) + covered == whole

    for i, from in piece {
      invariant are_across(awaited, pieces) and every cut in cuts { cut.is_between(pieces) }
      invariant area_within(points, awaited)
          + covered
          + (if i < piece.size { swept(points, piece[..i + 1]) } else { ring_area(points, piece) })
        == whole

      to = piece[(i + 1) % piece.size]
      across = awaited.swap_remove((from, to)) else {
        if from == to or awaited.put((to, from), index) is not none { bad_pieces() }
        continue
      }

      other = across else continue
      cuts.push(
        if from < to {
          Cut { from, to, pieces: (other, index) }
        } else {
          Cut { from: to, to: from, pieces: (index, other) }
        }
      )
    }
  }

  if not awaited.is_empty() { bad_pieces() }
  proof goes_round_its_area(solid, solid.rings.sizes.size - 1)
  cuts
}

spec fn are_across(awaited: Map<(Int, Int), Int?>, pieces: [List<Int>]) -> Bool {
  every side, across in awaited {
    if across is some(index) {
      side.0 != side.1 and runs_along(pieces, index, side.1, side.0)
    }
  }
}

// The awaited sides go round the part of the solid that's still to be covered.
spec fn area_within(points: [Point], awaited: Map<(Int, Int), Int?>) -> Int {
  awaited.keys().sum(side => wedge(points, side.0, side.1))
}
