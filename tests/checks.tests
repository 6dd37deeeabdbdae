// What the tests expect of an answer. A shape is given as rings: its outline, and then any holes.

import convex { CornerLimit, Cut, Mode, Partition, Point }
import ./audit
import ./model { sides_of }
import ./solid_model

pub const limits: List<CornerLimit?> = [none, 3, 4, 5, 6, 8]

// Returns an answer that has passed `expect_sound`.
pub fn sound_split(rings: [List<Point>], mode: Mode, limit: CornerLimit? = none) -> Partition {
  answer = convex.split_with_holes(rings[0], rings[1..], mode, limit)
  expect_sound(rings, limit, answer)
  answer
}

// Expects all that both modes promise, as the audit judges it and again by plain geometry.
pub fn expect_sound(rings: [List<Point>], limit: CornerLimit?, answer: Partition) {
  most: Int = limit else Int.max_value()
  holes = rings[1..]
  expect audit.find_flaw(rings[0], most, answer, holes) is none

  expect_tiling(rings, answer.pieces)
  expect answer.pieces.all(piece => piece.size <= most and piece.first() == piece.min())
  if holes.is_empty() { expect answer.pieces.all(piece => piece.is_sorted()) }

  points = rings.flatten()
  expect answer.cuts.size == answer.pieces.size + holes.size - 1
  expect Set.of(answer.cuts.map(cut => (cut.from, cut.to))).size == answer.cuts.size
  for cut in answer.cuts {
    expect cut.from < cut.to
    expect sides_of(answer.pieces[cut.pieces.0]).has((cut.to, cut.from))
    expect sides_of(answer.pieces[cut.pieces.1]).has((cut.from, cut.to))

    joined = joined_across(cut, answer.pieces).map(corner => points[corner])
    expect joined.size > most or not model.is_convex(joined, List.filled_by(joined.size, i => i))
  }
}

// The one piece that there would be without the cut.
fn joined_across(cut: Cut, pieces: [List<Int>]) -> List<Int> {
  [(cut.pieces.0, cut.from), (cut.pieces.1, cut.to)].flat_map(((index, end)) => {
    piece = pieces[index]
    at = piece.find(end) else panic("a cut's ends are corners of its pieces")
    piece[at + 1..] + piece[..at]
  })
}

expect joined_across(Cut { from: 1, to: 3, pieces: (0, 1) }, [[1, 2, 3], [0, 1, 3]]) == [2, 3, 0, 1]

// Expects convex pieces that cover the solid once. They do if they all run the same way, and their
// sides cancel in pairs to leave just the solid's.
pub fn expect_tiling(rings: [List<Point>], pieces: [List<Int>]) {
  points = rings.flatten()
  winding = model.area(rings[0]).sign()
  shapes = pieces.map(piece => piece.map(i => points[i]))
  for shape in shapes {
    expect model.area(shape).sign() == winding
    expect model.is_convex(shape, List.filled_by(shape.size, i => i))
  }

  expect shapes.sum(shape => model.area(shape).abs())
    == model.area(rings[0]).abs() - rings[1..].sum(hole => model.area(hole).abs())

  sides = pieces.flat_map(piece => sides_of(piece))
  edge = model.edge_of(rings)
  expect Set.of(sides).size == sides.size
  expect edge.all(side => sides.has(side))
  for (a, b) in sides {
    expect edge.has((a, b)) or (sides.has((b, a)) and model.is_cut(rings, a, b))
  }
}

// Expects what the thorough mode promises of a solid with holes, which has to be small enough for
// an exhaustive search.
pub fn expect_thorough_promise(
  rings: [List<Point>],
  limit: CornerLimit?,
  thoroughly: Partition,
  quickly: Partition,
) {
  most: Int = limit else Int.max_value()
  expect thoroughly.pieces.size <= quickly.pieces.size
  if rings.size == 2 {
    expect thoroughly.pieces.size == solid_model.Puzzle(rings, most).fewest_pieces()
  } else {
    expect solid_model.is_best_for_some_ties(rings, most, thoroughly)
  }
}
