import random
import /shapes/basic { all_polygons, outline }
import /shapes/drawn { dented_bowl, random_polygon, with_straight_corners }
import /shapes/large
import ./tests/checks { expect_sound, limits }
import ./tests/model

const hexagon = outline([(1, 0), (3, 0), (4, 2), (3, 4), (1, 4), (0, 2)])

test "a dart is cut at its dent" {
  expect split(outline([(0, 0), (2, 1), (4, 0), (2, 4)]), each(Mode.all))
    == Partition { pieces: [[1, 2, 3], [0, 1, 3]], cuts: [Cut { from: 1, to: 3, pieces: (0, 1) }] }
}

test "the thorough mode finds the one cut that mends both dents of a bow tie" {
  bow_tie = outline([(0, 0), (4, 1), (9, 0), (9, 4), (5, 3), (0, 4)])
  expect split(bow_tie, :thorough).cuts == [Cut { from: 1, to: 4, pieces: (0, 1) }]
  on_its_side = bow_tie.map(corner => Point { x: corner.y, y: corner.x })
  expect split(on_its_side, :thorough).pieces == [[1, 2, 3, 4], [0, 1, 4, 5]]
}

test "a convex polygon within the limit comes back whole" {
  corners = each(hexagon, hexagon.reversed())
  limit: CornerLimit? = each(none, some(6), some(Int.max_value()))
  expect split(corners, each(Mode.all), limit)
    == Partition { pieces: [[0, 1, 2, 3, 4, 5]], cuts: [] }
}

test "a convex polygon over the limit is cut" {
  expect split(hexagon, each(Mode.all), max_corners: 5).pieces.size == 2
}

test "a straight corner isn't a dent, but counts toward the limit" {
  box = outline([(0, 0), (1, 0), (2, 0), (2, 2), (0, 2)])
  mode = each(Mode.all)
  expect split(box, mode).pieces == [[0, 1, 2, 3, 4]]
  expect split(box, mode, max_corners: 4).pieces.size == 2
}

test "a five-pointed star is refused, though it turns the same way at every corner" {
  star = outline([(0, 10), (-6, -8), (10, 3), (-10, 3), (6, -8)])
  expect split(star, each(Mode.all)) fails :crossing_sides(_, _)
}

expect CornerLimit.of(2) is none

// The exhaustive search is too slow for large polygons, and for ones with large pieces.
fn expect_rules(corners: [Point], limit: CornerLimit?, is_exhaustive: Bool = true) {
  quickly = split(corners, :quick, limit)
  thoroughly = split(corners, :thorough, limit)
  expect_sound([corners], limit, quickly)
  expect_sound([corners], limit, thoroughly)
  expect thoroughly.pieces.size <= quickly.pieces.size
  expect thoroughly.pieces.size == model.fewest_pieces_by_table(corners, limit)
  if is_exhaustive {
    expect thoroughly.pieces.size == model.fewest_pieces(corners, limit else Int.max_value())
  }
}

test "the rules hold for every polygon on a 3 by 3 grid" {
  for corners in all_polygons(3, 3) {
    for limit in limits { expect_rules(corners, limit) }
  }
}

test "the rules hold for random polygons" {
  grid = each(4, 5, 7, 1000)
  var rng = random.new(3)
  for _ in 0..200 {
    corners = random_polygon(edit rng, 4 + rng.below(16), grid)
    for limit in limits { expect_rules(corners, limit) }
  }
}

test "the rules hold for polygons with many straight corners" {
  var rng = random.new(4)
  for _ in 0..300 {
    plain = random_polygon(edit rng, 3 + rng.below(4), 4)
    corners = with_straight_corners(edit rng, plain)
    for limit in limits { expect_rules(corners, limit) }
  }
}

test "the rules hold for polygons that are nearly convex" {
  var rng = random.new(5)
  for _ in 0..200 {
    corners = dented_bowl(edit rng, 6 + rng.below(10))
    for limit in limits { expect_rules(corners, limit) }
  }
}

test "the rules hold under every limit, up to the polygon's own size" {
  set_time_limit(120s)
  var rng = random.new(each(0..20))
  corners = drawn.chipped_bowl(edit rng, 20 + rng.below(10))
  for limit in 3..=corners.size { expect_rules(corners, limit, is_exhaustive: false) }
}

// Here the search has to tell apart unfinished pieces that both have plenty of room left. Only one
// random bowl in thousands needs that.
test "the thorough mode finds the fewest pieces when a roomy limit only just allows them" {
  var bowl = List.filled_by(26, x => Point { x, y: x * x })
  bowl[1].y += 5
  bowl[21].y += 9
  expect split(bowl[20..] + bowl[..20], :thorough, max_corners: 11).pieces.size == 3
}

// The search has 31 equally good ways to start the spike's piece, and only one can be finished.
test "the thorough mode finds the one corner that lets every piece have four" {
  corners = large.bowl_with_spike(30, aimed_from: 2 * each(0..=30))
  answer = split(corners, :thorough, max_corners: 4)
  expect_sound([corners], 4, answer)
  expect answer.pieces.all(piece => piece.size == 4)
}

type LargeShape = low_cave | high_cave | bowls | winding | straight_cornered

test "the rules hold for polygons of some 300 corners" {
  set_time_limit(120s)
  var rng = random.new(10)
  corners = match each(LargeShape.all) {
    :low_cave => drawn.cave(edit rng, 300, 2)
    :high_cave => drawn.cave(edit rng, 300, 30)
    :bowls => drawn.row_of_bowls(edit rng, 12, 25)
    :winding => drawn.untangled(edit rng, 300)
    :straight_cornered => {
      plain = drawn.untangled(edit rng, 120)
      with_straight_corners(edit rng, plain)
    }
  }

  for limit in limits { expect_rules(corners, limit, is_exhaustive: false) }
}

test "stretching a polygon across all of Int's range doesn't change its pieces" (
  seed: u32,
  mode: Mode,
) {
  var rng = random.new(seed)
  corners = random_polygon(edit rng, 14, 7)
  scale = Int.max_value() / 3
  stretched = corners.map(corner => Point { x: corner.x * scale, y: corner.y * scale })
  expect split(stretched, mode) == split(corners, mode)
}

test "any input is split or refused, without a panic" (
  corners: List<Point>,
  mode: Mode,
  limit: CornerLimit?,
) {
  answer = split(corners, mode, limit) catch _ { return }
  expect answer.pieces.sum(piece => piece.size - 2) == corners.size - 2
}
