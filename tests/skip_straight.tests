import convex {
  BadHole, CornerLimit, Cut, Mode, NotSimple, Partition, Point, split, split_with_holes,
}
import ./shapes { outline, square, window }

fn ends_of_cuts(answer: Partition) -> List<(Int, Int)> {
  answer.cuts.map(cut => (cut.from, cut.to)).sorted()
}

test "skipped corners don't count toward the limit" {
  box = outline([(0, 0), (1, 0), (2, 0), (2, 1), (2, 2), (1, 2), (0, 2), (0, 1)])
  expect split(box, each(Mode.all), max_corners: 4, skip_straight: true)
    == Partition { pieces: [[0, 2, 4, 6]], cuts: [] }
  expect split(box, :thorough, max_corners: 4).pieces.size == 3
}

test "the first corner can be skipped" {
  box = outline([(1, 0), (2, 0), (2, 2), (0, 2), (0, 0)])
  mode = each(Mode.all)
  expect split(box, mode, skip_straight: true) == Partition { pieces: [[1, 2, 3, 4]], cuts: [] }

  halves = split(box, mode, max_corners: 3, skip_straight: true)
  expect halves.pieces.map(piece => piece.size) == [3, 3]
  expect ends_of_cuts(halves) is [(1, 3) | (2, 4)]
}

test "a cut names its corners and pieces as it does without skipping" {
  ell = outline([(0, 0), (1, 0), (2, 0), (2, 1), (1, 1), (1, 2), (0, 2), (0, 1)])
  expect split(ell, :thorough, max_corners: 4, skip_straight: true) == Partition {
    pieces: [[0, 2, 3, 4], [0, 4, 5, 6]],
    cuts: [Cut { from: 0, to: 4, pieces: (0, 1) }],
  }
}

test "a kept corner that's straight within a piece is listed, and counts toward the limit" {
  tee = outline([(0, 0), (3, 0), (6, 0), (6, 2), (4, 2), (4, 4), (2, 4), (2, 2), (0, 2)])
  answer = split(tee, :thorough, max_corners: 6, skip_straight: true)
  expect answer.pieces.sorted() == [[0, 2, 3, 4, 7, 8], [4, 5, 6, 7]]
  expect ends_of_cuts(answer) == [(4, 7)]
  expect split(tee, :thorough, max_corners: 5, skip_straight: true).pieces.size == 3
}

test "a hole's straight corners are skipped too" {
  frame = outline([(0, 0), (4, 0), (9, 0), (9, 9), (0, 9)])
  hole = outline([(3, 3), (6, 3), (6, 5), (6, 6), (3, 6)])
  answer = split_with_holes(frame, [hole], :thorough, skip_straight: true)
  expect answer.pieces.sorted() == [[0, 2, 6, 5], [0, 5, 9, 4], [2, 3, 8, 6], [3, 4, 9, 8]]
  expect ends_of_cuts(answer) == [(0, 5), (2, 6), (3, 8), (4, 9)]

  triangles = split_with_holes(frame, [hole], each(Mode.all), max_corners: 3, skip_straight: true)
  expect triangles.pieces.size == 8 and triangles.cuts.size == 8
  expect triangles.pieces.all(piece => piece.size == 3 and not piece.has(1) and not piece.has(7))
}

test "a corner that turns at all is kept" {
  e = 1_000_000_000_000_000_000
  mode = each(Mode.all)
  straight = outline([(0, 0), (e, e), (2 * e, 2 * e), (0, 2 * e)])
  expect split(straight, mode, skip_straight: true).pieces == [[0, 2, 3]]
  bent = outline([(0, 0), (e, e - 1), (2 * e, 2 * e), (0, 2 * e)])
  expect split(bent, mode, skip_straight: true).pieces == [[0, 1, 2, 3]]
}

test "a refusal is in the caller's numbering, and may name a straight corner" {
  mode = each(Mode.all)
  flat = outline([(0, 0), (1, 1), (2, 2)])
  expect split(flat, mode, skip_straight: true) fails :corner_on_side(1, 2)
  bow_tie = outline([(0, 0), (1, 1), (4, 4), (4, 0), (3, 1), (0, 4)])
  expect split(bow_tie, mode, skip_straight: true) fails :crossing_sides(1, 4)

  wall = outline([(0, 0), (4, 0), (9, 0), (9, 9), (0, 9)])
  touching = outline([(4, 0), (6, 3), (3, 3)])
  expect split_with_holes(
    wall,
    [touching],
    mode,
    skip_straight: true,
  ) fails NotSimple.repeated_corner(1, 5)
  slit = outline([(1, 1), (2, 1), (3, 1)])
  expect split_with_holes(square, [slit], mode, skip_straight: true) fails NotSimple.corner_on_side(
    5,
    6,
  )
  expect split_with_holes(
    square,
    [window, []],
    mode,
    skip_straight: true,
  ) fails BadHole.too_few_corners(1)
}
