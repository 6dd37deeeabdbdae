import convex {
  BadHole, CornerLimit, Cut, Mode, NotSimple, Partition, Point, split, split_with_holes,
}
import random
import /shapes/basic { outline, square, window }
import /shapes/drawn { with_straight_corners }
import ./checks { expect_thorough_promise, limits, sound_split }
import ./model
import ./verdict { Verdict, verdict }

fn ends_of_cuts(answer: Partition) -> List<(Int, Int)> {
  answer.cuts.map(cut => (cut.from, cut.to)).sorted()
}

test "skipped corners don't count toward the limit" {
  box = outline([(0, 0), (1, 0), (2, 0), (2, 1), (2, 2), (1, 2), (0, 2), (0, 1)])
  expect split(box, each(Mode.all), max_corners: 4, skip_straight: true)
    == Partition { pieces: [[0, 2, 4, 6]], cuts: [] }
  expect split(box, :thorough, max_corners: 4).pieces.size == 3
}

test "the first corner can be skipped" {
  box = outline([(1, 0), (2, 0), (2, 2), (0, 2), (0, 0)])
  mode = each(Mode.all)
  expect split(box, mode, skip_straight: true) == Partition { pieces: [[1, 2, 3, 4]], cuts: [] }

  halves = split(box, mode, max_corners: 3, skip_straight: true)
  expect halves.pieces.map(piece => piece.size) == [3, 3]
  expect ends_of_cuts(halves) is [(1, 3) | (2, 4)]
}

test "a cut names its corners and pieces as it does without skipping" {
  ell = outline([(0, 0), (1, 0), (2, 0), (2, 1), (1, 1), (1, 2), (0, 2), (0, 1)])
  expect split(ell, :thorough, max_corners: 4, skip_straight: true) == Partition {
    pieces: [[0, 2, 3, 4], [0, 4, 5, 6]],
    cuts: [Cut { from: 0, to: 4, pieces: (0, 1) }],
  }
}

test "a kept corner that's straight within a piece is listed, and counts toward the limit" {
  tee = outline([(0, 0), (3, 0), (6, 0), (6, 2), (4, 2), (4, 4), (2, 4), (2, 2), (0, 2)])
  answer = split(tee, :thorough, max_corners: 6, skip_straight: true)
  expect answer.pieces.sorted() == [[0, 2, 3, 4, 7, 8], [4, 5, 6, 7]]
  expect ends_of_cuts(answer) == [(4, 7)]
  expect split(tee, :thorough, max_corners: 5, skip_straight: true).pieces.size == 3
}

test "a hole's straight corners are skipped too" {
  frame = outline([(0, 0), (4, 0), (9, 0), (9, 9), (0, 9)])
  hole = outline([(3, 3), (6, 3), (6, 5), (6, 6), (3, 6)])
  answer = split_with_holes(frame, [hole], :thorough, skip_straight: true)
  expect answer.pieces.sorted() == [[0, 2, 6, 5], [0, 5, 9, 4], [2, 3, 8, 6], [3, 4, 9, 8]]
  expect ends_of_cuts(answer) == [(0, 5), (2, 6), (3, 8), (4, 9)]

  triangles = split_with_holes(frame, [hole], each(Mode.all), max_corners: 3, skip_straight: true)
  expect triangles.pieces.size == 8 and triangles.cuts.size == 8
  expect triangles.pieces.all(piece => piece.size == 3 and not piece.has(1) and not piece.has(7))
}

test "skipping can give more pieces, since no cut may end at a skipped corner" {
  notched = outline([(0, 0), (2, 0), (4, 0), (4, 4), (2, 1), (0, 4)])
  answer = split(notched, :thorough)
  expect answer.pieces.sorted() == [[0, 1, 4, 5], [1, 2, 3, 4]]
  expect ends_of_cuts(answer) == [(1, 4)]
  expect split(notched, :thorough, skip_straight: true).pieces.sorted()
    == [[0, 2, 4], [0, 4, 5], [2, 3, 4]]
}

test "skipping can give more pieces round a hole" {
  room = outline([(0, 0), (12, 0), (12, 12), (6, 12), (0, 12)])
  holes = [outline([(4, 4), (8, 4), (6, 8)])]
  answer = split_with_holes(room, holes, :thorough)
  expect answer.pieces.sorted() == [[0, 1, 6, 5], [0, 5, 7, 3, 4], [1, 2, 3, 7, 6]]
  expect answer.cuts.size == 3

  skipping = split_with_holes(room, holes, :thorough, skip_straight: true)
  expect skipping.pieces.size == 4 and skipping.cuts.size == 4
}

test "skipping can give twice the pieces, with or without a limit" {
  room = outline([(0, 0), (6, 0), (12, 0), (12, 6), (12, 12), (6, 12), (0, 12), (0, 6)])
  holes = [outline([(6, 4), (8, 6), (6, 8), (4, 6)])]
  limit: CornerLimit? = each(none, some(12), some(5), some(4))
  expect split_with_holes(room, holes, :thorough, limit).pieces.size
    == if limit == 4 { 6 } else { 4 }
  expect split_with_holes(room, holes, :thorough, limit, skip_straight: true).pieces.size == 8
}

test "a corner that turns at all is kept" {
  e = 1_000_000_000_000_000_000
  mode = each(Mode.all)
  straight = outline([(0, 0), (e, e), (2 * e, 2 * e), (0, 2 * e)])
  expect split(straight, mode, skip_straight: true).pieces == [[0, 2, 3]]
  bent = outline([(0, 0), (e, e - 1), (2 * e, 2 * e), (0, 2 * e)])
  expect split(bent, mode, skip_straight: true).pieces == [[0, 1, 2, 3]]
}

test "a refusal is in the caller's numbering, and may name a straight corner" {
  mode = each(Mode.all)
  flat = outline([(0, 0), (1, 1), (2, 2)])
  expect split(flat, mode, skip_straight: true) fails :corner_on_side(1, 2)
  bow_tie = outline([(0, 0), (1, 1), (4, 4), (4, 0), (3, 1), (0, 4)])
  expect split(bow_tie, mode, skip_straight: true) fails :crossing_sides(1, 4)

  wall = outline([(0, 0), (4, 0), (9, 0), (9, 9), (0, 9)])
  touching = outline([(4, 0), (6, 3), (3, 3)])
  expect split_with_holes(
    wall,
    [touching],
    mode,
    skip_straight: true,
  ) fails NotSimple.repeated_corner(1, 5)
  slit = outline([(1, 1), (2, 1), (3, 1)])
  expect split_with_holes(square, [slit], mode, skip_straight: true) fails NotSimple.corner_on_side(
    5,
    6,
  )
  expect split_with_holes(
    square,
    [window, []],
    mode,
    skip_straight: true,
  ) fails BadHole.too_few_corners(1)
}

test "a polygon is split or refused alike by both calls" {
  mode = each(Mode.all)
  box = outline([(0, 0), (3, 0), (6, 0), (6, 3), (6, 6), (0, 6)])
  whole = Partition { pieces: [[0, 2, 4, 5]], cuts: [] }
  expect split(box, mode, max_corners: 4, skip_straight: true) == whole
  expect split_with_holes(box, [], mode, max_corners: 4, skip_straight: true) == whole

  pinched = outline([(0, 0), (3, 0), (6, 0), (6, 6), (3, 0), (0, 6)])
  expect split(pinched, mode, 4, skip_straight: true) fails :repeated_corner(1, 4)
  expect split_with_holes(pinched, [], mode, 4, true) fails NotSimple.repeated_corner(1, 4)
}

test "a frame with straight corners is split into four by both modes" {
  frame = outline([(0, 0), (6, 0), (12, 0), (12, 12), (0, 12)])
  hole = outline([(4, 4), (6, 4), (8, 4), (8, 8), (4, 8)])
  answer = split_with_holes(frame, [hole], each(Mode.all), max_corners: 4, skip_straight: true)
  expect answer.pieces.sorted() == [[0, 2, 7, 5], [0, 5, 9, 4], [2, 3, 8, 7], [3, 4, 9, 8]]
  expect answer.cuts.size == 4
}

test "a hole with a straight corner is refused if it's outside the outline" {
  room = outline([(0, 0), (3, 0), (6, 0), (6, 6), (0, 6)])
  holes = [outline([(8, 1), (9, 1), (10, 1), (9, 3)])]
  mode = each(Mode.all)
  expect split_with_holes(room, holes, mode, 4, true) fails BadHole.not_inside_outline(0)
}

// Drops the straight corners by hand. Returns the rings that are left, and their corners' indexes.
fn dropped(rings: [List<Point>]) -> (List<List<Point>>, List<Int>) {
  var plain = List<List<Point>>(), indexes = List<Int>(), start = 0
  for ring in rings {
    turns = List.filled_by(ring.size, i => i).filter(i => not model.goes_straight_on(ring, i))
    plain.push(turns.map(i => ring[i]))
    indexes.extend(turns.map(i => start + i))
    start += ring.size
  }

  (plain, indexes)
}

// Expects just the split of the dropped rings, and all that both modes promise of it. Returns it as
// those rings number it.
fn split_as_if_dropped(rings: [List<Point>], mode: Mode, limit: CornerLimit?) -> Partition {
  answer = split_with_holes(rings[0], rings[1..], mode, limit, skip_straight: true)
  points = rings.flatten()
  expect answer.pieces.sum(piece => model.area(piece.map(i => points[i])).abs())
    == model.area(rings[0]).abs() - rings[1..].sum(hole => model.area(hole).abs())

  (plain, indexes) = dropped(rings)
  by_hand = Partition {
    pieces: answer.pieces.map(piece => piece.map(corner => position_in(indexes, corner))),
    cuts: answer.cuts.map(cut => {
      Cut { ..cut, from: position_in(indexes, cut.from), to: position_in(indexes, cut.to) }
    }),
  }

  expect by_hand == sound_split(plain, mode, limit)
  by_hand
}

fn position_in(kept: [Int], corner: Int) -> Int {
  kept.find(corner) else panic("the answer names a skipped corner")
}

fn expect_rules(corners: [Point]) {
  plain = dropped([corners]).0[0]
  for limit in limits {
    fewest = split_as_if_dropped([corners], :thorough, limit).pieces.size
    expect fewest <= split_as_if_dropped([corners], :quick, limit).pieces.size
    expect fewest == model.fewest_pieces_by_table(plain, limit)
  }
}

test "the rules hold for every polygon on a 3 by 3 grid, wherever it starts" {
  set_time_limit(120s)
  for corners in basic.all_polygons(3, 3) {
    for first in 0..corners.size { expect_rules(corners[first..] + corners[..first]) }
  }
}

test "the rules hold for tile maps, and for random polygons with straight corners" {
  var rng = random.new(21)
  for _ in 0..100 {
    expect_rules(drawn.tile_outline(edit rng, 1 + rng.below(12)))
    plain = drawn.random_polygon(edit rng, 3 + rng.below(12), 7)
    expect_rules(with_straight_corners(edit rng, plain))
  }
}

fn solid_with_straight_corners(edit rng: random.Rng) -> List<List<Point>> {
  holes = 1 + rng.below(3)
  plain = if rng.below(2) == 0 {
    drawn.room_with_pillars(edit rng, min(holes, 2))
  } else {
    drawn.random_solid(edit rng, holes, 12, 9)
  }

  plain.map(ring => with_straight_corners(edit rng, ring))
}

test "with holes, the thorough mode keeps its promise among the kept corners" {
  set_time_limit(120s)
  limit = each(limits)
  var rng = random.new(22)
  for _ in 0..40 {
    rings = solid_with_straight_corners(edit rng)
    thoroughly = split_as_if_dropped(rings, :thorough, limit)
    quickly = split_as_if_dropped(rings, :quick, limit)
    expect_thorough_promise(dropped(rings).0, limit, thoroughly, quickly)
  }
}

test "skipping changes no verdict on any outline of up to 6 corners on a 3 by 3 grid" {
  set_time_limit(120s)
  for points in basic.all_outlines(each(0..=6)) {
    expect verdict([points], skip_straight: true) == verdict([points], skip_straight: false)
  }
}

test "skipping changes no verdict on a solid, once a corner or a whole ring has moved" {
  var rng = random.new(23), verdicts = List<Verdict>()
  for _ in 0..100 {
    rings = solid_with_straight_corners(edit rng)
    for ring, corners in rings {
      for corner in 0..corners.size {
        step = drawn.random_point(edit rng, 25)
        var nudged = copy rings, shifted = copy rings
        shifted[ring] = corners.map(p => Point { x: p.x + step.x, y: p.y + step.y })
        nudged[ring][corner] = shifted[ring][corner]
        for moved in [nudged, shifted] {
          verdicts.push(verdict(moved, skip_straight: true))
          expect verdicts.last() == verdict(moved, skip_straight: false)
        }
      }
    }
  }

  expect verdicts.has(:accepted)
  expect verdicts.any(seen => seen is :not_simple(:repeated_corner(_, _)))
  expect verdicts.any(seen => seen is :not_simple(:corner_on_side(_, _)))
  expect verdicts.any(seen => seen is :not_simple(:crossing_sides(_, _)))
  expect verdicts.any(seen => seen is :bad_hole(:not_inside_outline(_)))
}

test "skipping doesn't change which hole is said to be inside another" {
  var rng = random.new(24)
  for _ in 0..100 {
    yard = square.map(p => Point { x: 10 * p.x - 45, y: 10 * p.y - 45 })
    rings = [with_straight_corners(edit rng, yard)] + solid_with_straight_corners(edit rng)
    expect verdict(rings, skip_straight: true) is :bad_hole(:inside_another(_, 0))
    expect verdict(rings, skip_straight: true) == verdict(rings, skip_straight: false)
  }
}

test "stretching a shape across all of Int's range doesn't change what's skipped" (
  seed: u32,
  mode: Mode,
) {
  var rng = random.new(seed)
  rings = solid_with_straight_corners(edit rng)
  scale = Int.max_value() / (rings.flatten().map(p => max(p.x.abs(), p.y.abs())).max() else 1)
  stretched = rings.map(ring => ring.map(p => Point { x: p.x * scale, y: p.y * scale }))
  expect split_with_holes(stretched[0], stretched[1..], mode, skip_straight: true)
    == split_with_holes(rings[0], rings[1..], mode, skip_straight: true)
}

test "any input gets the same verdict, without a panic" (
  corners: List<Point>,
  holes: List<List<Point>>,
) {
  rings: List<List<Point>> = each([corners], [corners] + holes)
  expect verdict(rings, skip_straight: true) == verdict(rings, skip_straight: false)
}
