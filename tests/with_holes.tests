import convex { BadHole, CornerLimit, Mode, NotSimple, Partition, Point, split, split_with_holes }
import random
import /shapes/basic { outline, square, window }
import /shapes/drawn
import ./checks { expect_thorough_promise, limits, sound_split }
import ./model
import ./solid_model

fn counts(answer: Partition) -> (Int, Int) { (answer.pieces.size, answer.cuts.size) }

test "a window frame is cut at its four corners" {
  answer = sound_split([square, window], :thorough)
  expect answer.pieces.sorted() == [[0, 1, 5, 4], [0, 4, 7, 3], [1, 2, 6, 5], [2, 3, 7, 6]]

  cuts = answer.cuts.sorted_by(cut => cut.from)
  expect cuts.map(cut => (cut.from, cut.to)) == [(0, 4), (1, 5), (2, 6), (3, 7)]
  expect answer.pieces[cuts[0].pieces.0] == [0, 1, 5, 4]
  expect answer.pieces[cuts[0].pieces.1] == [0, 4, 7, 3]
  expect counts(sound_split([square, window], each(Mode.all), limit: 3)) == (8, 8)
}

test "pieces run the way that the outline does, whichever way the hole runs" {
  rings: List<List<Point>> = each([square, window.reversed()], [square.reversed(), window])
  expect sound_split(rings, :thorough).pieces.sorted()
    == [[0, 1, 6, 7], [0, 7, 4, 3], [1, 2, 5, 6], [2, 3, 4, 5]]
}

test "the thorough mode finds the best way round one hole" {
  corners = outline([(0, 7), (5, 1), (7, 2), (12, 0), (11, 12), (4, 12), (3, 5)])
  hole = outline([(9, 5), (10, 9), (7, 5)])
  expect counts(sound_split([corners, hole], :thorough)) == (4, 4)
  expect counts(sound_split([corners, hole], :thorough, limit: 4)) == (5, 5)
}

test "a room with a pillar needs one more piece under a limit of 4" {
  room = outline([(0, 0), (8, 0), (8, 5), (5, 5), (5, 8), (0, 8)])
  pillar = outline([(2, 2), (3, 2), (3, 3), (2, 3)])
  expect counts(sound_split([room, pillar], :thorough)) == (4, 4)
  expect counts(sound_split([room, pillar], :thorough, limit: 4)) == (5, 5)
}

test "with two holes, no limit may give more pieces than a limit, but the ties' promise holds" {
  rings: List<List<Point>> = [
    outline([(3, 0), (12, 3), (8, 12), (0, 10)]),
    outline([(8, 9), (9, 4), (10, 7)]),
    outline([(6, 3), (7, 2), (3, 2)]),
  ]

  expect solid_model.Puzzle(rings, Int.max_value()).fewest_pieces() == 9
  expect sound_split(rings, :thorough, limit: 4).pieces.size == 9

  answer = sound_split(rings, :thorough)
  expect answer.pieces.size is 9 | 10
  expect solid_model.is_best_for_some_ties(rings, Int.max_value(), answer)
}

test "a wall with two windows is split" {
  wall = outline([(0, 0), (15, 0), (15, 9), (0, 9)])
  rings = [wall, window, outline([(9, 3), (12, 3), (12, 6), (9, 6)])]
  expect counts(sound_split(rings, each(Mode.all), limit: 3)) == (14, 15)

  answer = sound_split(rings, :thorough)
  expect 5 <= answer.pieces.size <= min(7, sound_split(rings, :quick).pieces.size)
  expect answer.cuts.size == answer.pieces.size + 1

  points = rings.flatten()
  expect answer.pieces.sum(piece => model.area(piece.map(i => points[i]))) == 2 * 117
}

const yard = outline([(0, 0), (12, 0), (12, 12), (0, 12)])

test "a hole may lie in another's bay" {
  rings = [
    yard,
    outline([(2, 2), (10, 2), (4, 6), (10, 10), (2, 10)]),
    outline([(7, 6), (9, 5), (9, 7)]),
  ]

  mode = each(Mode.all)
  _ = sound_split(rings, mode)
  expect counts(sound_split(rings, mode, limit: 3)) == (14, 15)
}

test "the largest square is split round the smallest hole" {
  (low, high) = (Int.min_value(), Int.max_value())
  corners = outline([(low, low), (high, low), (high, high), (low, high)])
  holes = [outline([(-1, -1), (0, -1), (0, 0), (-1, 0)])]
  expect split_with_holes(corners, holes, :thorough).pieces.sorted()
    == [[0, 1, 5, 4], [0, 4, 7, 3], [1, 2, 6, 5], [2, 3, 7, 6]]
  expect counts(split_with_holes(corners, holes, each(Mode.all), max_corners: 3)) == (8, 8)
}

test "a hole may not repeat its first corner at its end" {
  holes = [outline([(4, 4), (8, 4), (6, 8), (4, 4)])]
  (mode, skip_straight) = (each(Mode.all), each(false, true))
  expect split_with_holes(yard, holes, mode, none, skip_straight) fails NotSimple.repeated_corner(
    4,
    7,
  )
}

test "a hole may not touch or cross the outline or another hole" {
  mode = each(Mode.all)
  expect split_with_holes(
    square,
    [outline([(0, 4), (3, 3), (3, 6)])],
    mode,
  ) fails NotSimple.corner_on_side(4, 3)
  expect split_with_holes(
    square,
    [window, outline([(6, 6), (8, 7), (7, 8)])],
    mode,
  ) fails NotSimple.repeated_corner(6, 8)
  expect split_with_holes(
    square,
    [outline([(3, 3), (3, 6), (-1, 4)])],
    mode,
  ) fails NotSimple.crossing_sides(3, 5 | 6)
}

test "a hole is refused if it's too small, outside the outline or inside another" {
  mode = each(Mode.all)
  expect split_with_holes(
    square,
    [window, outline([(1, 1), (2, 1)])],
    mode,
  ) fails BadHole.too_few_corners(1)
  expect split_with_holes(square, [[]], mode) fails BadHole.too_few_corners(0)
  expect split_with_holes([], [window], mode) fails NotSimple.too_few_corners
  expect split_with_holes(
    square,
    [outline([(10, 1), (12, 1), (11, 3)])],
    mode,
  ) fails BadHole.not_inside_outline(0)
  expect split_with_holes(window, [square], mode) fails BadHole.not_inside_outline(0)
  expect split_with_holes(
    square,
    [outline([(4, 4), (5, 4), (4, 5)]), window],
    mode,
  ) fails BadHole.inside_another(0, 1)
}

test "an empty list of holes changes nothing" {
  dart = outline([(0, 0), (2, 1), (4, 0), (2, 4)])
  answer = split_with_holes(dart, [], :thorough, max_corners: 8)
  expect answer == split(dart, :thorough, max_corners: 8)
  expect answer.pieces == [[1, 2, 3], [0, 1, 3]]
  expect answer.cuts.map(cut => (cut.from, cut.to)) == [(1, 3)]
}

type Kind = straight_cornered | bowl | pillars

fn small_solid(edit rng: random.Rng, kind: Kind) -> List<List<Point>> {
  match kind {
    :bowl => drawn.bowl_with_hole(edit rng, 6 + rng.below(4))
    :pillars => drawn.room_with_pillars(edit rng, 1 + rng.below(2))
    :straight_cornered => loop {
      plain = drawn.random_solid(edit rng, 1 + rng.below(2), 7, 6)
      rings = plain.map(ring => drawn.with_straight_corners(edit rng, ring))
      if rings.sum(ring => ring.size) <= 16 { return rings }
    }
  }
}

test "the thorough mode keeps its promise where corners line up or all see each other" {
  set_time_limit(120s)
  kind = each(Kind.all)
  limit = each(limits)
  var rng = random.new(18)
  for _ in 0..30 {
    rings = small_solid(edit rng, kind)
    thoroughly = sound_split(rings, :thorough, limit)
    expect_thorough_promise(rings, limit, thoroughly, sound_split(rings, :quick, limit))
  }
}

test "both modes are sound among many holes" {
  set_time_limit(120s)
  limit = each(limits)
  var rng = random.new(19)
  for _ in 0..40 {
    room = drawn.room_with_pillars(edit rng, 3 + rng.below(14))
    for rings in [room, drawn.random_solid(edit rng, 3 + rng.below(4), 50, 20)] {
      expect sound_split(rings, :thorough, limit).pieces.size
        <= sound_split(rings, :quick, limit).pieces.size
    }
  }
}

// These are too large for the model. But each turn gives the search another tip and other anchors.
test "with one hole, turning a solid doesn't change the fewest pieces" {
  set_time_limit(120s)
  limit = each(limits)
  var rng = random.new(20)
  for _ in 0..15 {
    bowl = drawn.bowl_with_hole(edit rng, 20 + rng.below(20))
    for rings in [bowl, drawn.random_solid(edit rng, 1, 40, 16)] {
      fewest = sound_split(rings, :thorough, limit).pieces.size
      var turned = copy rings
      for _ in 0..3 {
        turned = turned.map(ring => ring.reversed().map(p => Point { x: -p.y, y: p.x }))
        expect sound_split(turned, :thorough, limit).pieces.size == fewest
      }
    }
  }
}

test "stretching a solid across all of Int's range doesn't change its pieces" (
  seed: u32,
  mode: Mode,
) {
  var rng = random.new(seed)
  rings = drawn.random_solid(edit rng, 1 + rng.below(3), 20, 9)
  scale = Int.max_value() / 4
  stretched = rings.map(ring => ring.map(p => Point { x: p.x * scale, y: p.y * scale }))
  expect split_with_holes(stretched[0], stretched[1..], mode) == sound_split(rings, mode)
}

test "any input with holes is split or refused, without a panic" (
  corners: List<Point>,
  holes: List<List<Point>>,
  mode: Mode,
  limit: CornerLimit?,
) {
  (low, high) = (Int.min_value(), Int.max_value())
  ring = each(corners, outline([(low, low), (high, low), (high, high), (low, high)]))
  answer = split_with_holes(ring, holes, mode, limit) catch _ { return }
  expect answer.pieces.sum(piece => piece.size - 2)
    == ring.size - 2 + holes.sum(hole => hole.size + 2)
}
