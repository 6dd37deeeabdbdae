import random
import /shapes/basic { outline }
import /shapes/drawn { random_solid, turned, walled }
import /tests/checks { expect_sound, expect_thorough_promise, limits }
import ./geometry { Point }

test "the quick mode tiles random solids, and leaves no needless cut" {
  grid = each(8, 14, 1000)
  var rng = random.new(15)
  for _ in 0..200 {
    rings = random_solid(edit rng, 1 + rng.below(4), 10 + rng.below(30), grid)
    points = rings.flatten()
    solid = Solid.with_holes(points, rings.map(ring => ring.size))
    for limit in limits {
      expect_sound(rings, limit, split_quickly(solid, limit else Int.max_value()))
    }
  }
}

test "no split that keeps some ties of the thorough mode's has fewer pieces" {
  set_time_limit(120s)
  grid = each(8, 14, 1000)
  holes = each(2, 3)
  var rng = random.new(16)
  for _ in 0..20 {
    rings = random_solid(edit rng, holes, 11 + rng.below(5), grid)
    points = rings.flatten()
    solid = Solid.with_holes(points, rings.map(ring => ring.size))
    for limit in limits {
      most: Int = limit else Int.max_value()
      answer = split_thoroughly(solid, most)
      expect_sound(rings, limit, answer)
      expect_thorough_promise(rings, limit, answer, split_quickly(solid, most))
    }
  }
}

test "with one hole, the thorough mode gives the fewest pieces" {
  set_time_limit(120s)
  grid = each(5, 7, 10, 1000)
  var rng = random.new(17)
  for _ in 0..50 {
    rings = random_solid(edit rng, 1, 7 + rng.below(9), grid)
    points = rings.flatten()
    solid = Solid.with_holes(points, rings.map(ring => ring.size))
    for limit in limits {
      most: Int = limit else Int.max_value()
      answer = split_thoroughly(solid, most)
      expect_sound(rings, limit, answer)
      expect_thorough_promise(rings, limit, answer, split_quickly(solid, most))

      // A split often has no need of the search, so this tries it on every solid.
      expect searched_pieces(rings, most) == answer.pieces.size
      expect thorough.fewest_conceivable_cuts(solid, most) <= answer.pieces.size
    }
  }
}

// No piece has all of a solid's corners. So a limit of one fewer rules out no split, but it does
// make the search try every cut.
test "the cuts that aren't tried with no limit never give fewer pieces" {
  set_time_limit(120s)
  grid = each(4, 8, 1000)
  var rng = random.new(22)
  for _ in 0..40 {
    var rings = walled(edit rng, 30 + rng.below(60), grid)
    size = rings.sum(ring => ring.size)
    fewest = searched_pieces(rings, size - 1)
    for _ in 0..4 {
      rings = turned(edit rng, rings)
      expect searched_pieces(rings, size) == fewest
    }
  }
}

test "a best split may need both ends of a side that a dent points at" {
  room = [
    (8961, 4437),
    (6062, 7952),
    (3380, 9411),
    (1903, 9817),
    (6371, 7515),
    (-7714, 6362),
    (-6653, -7465),
  ]
  expect_fewest_however_turned(6, room, [(2228, 4084), (2551, 1684), (443, 2912)])
}

test "a best split may need a landing that only a line through two dents finds" {
  room = [
    (-3270, 9450),
    (-3060, -3743),
    (-8888, 4582),
    (-6548, -7557),
    (-5000, -8660),
    (-4154, -9096),
    (6548, -7557),
    (-2089, -4158),
    (9819, -1892),
    (2357, 9718),
    (1377, 5297),
    (1423, 9898),
  ]
  expect_fewest_however_turned(7, room, [(-29, -620), (5385, 4171), (1664, 4333)])
}

// A huddle of straight corners by the first one makes the dents few by comparison.
fn expect_fewest_however_turned(fewest: Int, room: [(Int, Int)], hole: [(Int, Int)]) {
  var rings = [room, hole].map(ring => ring.map(((x, y)) => Point { x: 9999 * x, y: 9999 * y }))
  (first, dx, dy) = (rings[0][0], room[1].0 - room[0].0, room[1].1 - room[0].1)
  for step in 1..50 {
    rings[0].insert(step, Point { x: first.x + step * dx, y: first.y + step * dy })
  }

  expect searched_pieces(rings, rings.sum(ring => ring.size) - 1) == fewest
  var rng = random.new(23)
  for _ in 0..32 {
    rings = turned(edit rng, rings)
    expect searched_pieces(rings, Int.max_value()) == fewest
  }
}

fn searched_pieces(rings: [List<Point>], limit: Int) -> Int {
  points = rings.flatten()
  solid = Solid.with_holes(points, rings.map(ring => ring.size))
  split_round_one_hole(solid, limit, solid.tips()[0].corner).pieces.size
}

test "the thorough mode searches again when a better split has other ties" {
  points = outline([(3, 6), (8, 8), (6, 1), (2, 2)])
    + outline([(3, 4), (4, 5), (3, 3)])
    + outline([(5, 5), (7, 7), (6, 7)])
  solid = Solid.with_holes(points, [4, 3, 3])
  expect split_keeping(solid, 10, ties.among(solid, split_quickly(solid, 10).cuts)).pieces.size == 7
  expect split_thoroughly(solid, 10).pieces.size == 6
}
