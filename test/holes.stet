// Splits solids that are too large for the other tests, and checks every piece and cut.

import convex { BadHole, CornerLimit, Mode, Partition, Point }
import /bench/holed_shapes { grille, pillars, sprite }
import /tests/audit

fn audited_split(rings: [List<Point>], mode: Mode, limit: CornerLimit?) -> Partition {
  (corners, holes) = (rings[0], rings[1..])
  answer = convex.split_with_holes(corners, holes, mode, limit)
  Console.print("{holes.size} holes, {mode.name}: {answer.pieces.size} pieces")
  flaw = audit.find_flaw(corners, limit else Int.max_value(), answer, holes) else return answer
  panic(flaw.name)
}

fn expect_refusal(expected: BadHole, rings: [List<Point>]) {
  _ = convex.split_with_holes(rings[0], rings[1..], :quick) catch BadHole(reason) {
    if reason != expected { panic("the hole doesn't have that fault") }
    return
  }

  panic("a misplaced hole was accepted")
}

fn main() {
  level = pillars(300)
  answer = audited_split(level, :quick, limit: 3)
  if (answer.pieces.size, answer.cuts.size) != (540_002, 630_001) { panic("the counts are wrong") }

  points = level.flatten()
  doubled_area = answer.pieces.sum(piece => {
    (a, b, c) = (points[piece[0]], points[piece[1]], points[piece[2]])
    (b.x - a.x) * (c.y - a.y) - (b.y - a.y) * (c.x - a.x)
  })

  if doubled_area != 2 * 720_000 { panic("the area is wrong") }

  // The quick answer can't be beaten here, so there's no search.
  _ = audited_split(level, :thorough, limit: 3)
  _ = audited_split(level, :quick, limit: 8)
  _ = audited_split(grille(90_000), :quick, limit: none)

  // One more hole is put in the last pillar, and then beyond the wall.
  wide = level.map(ring => ring.map(p => Point { x: 4 * p.x, y: 4 * p.y }))
  speck = [(1, 1), (2, 1), (1, 2)].map(((x, y)) => Point { x: 4 * 898 + x, y: 4 * 898 + y })
  expect_refusal(:inside_another(90_000, 89_999), wide + [speck])
  expect_refusal(:not_inside_outline(90_000), wide + [speck.map(p => Point { ..p, y: p.y + 8 })])

  // With one hole, any split makes 150 triangles' worth, and a piece of 8 corners holds 6 of them.
  for rings in [sprite(150, 1, 5, :round), sprite(150, 1, 75, :crescent)] {
    if audited_split(rings, :thorough, limit: 8).pieces.size != 25 { panic("expected 25 pieces") }
  }

  five = sprite(150, 5, 5, :round)
  if audited_split(five, :thorough, 8).pieces.size >= audited_split(five, :quick, 8).pieces.size {
    panic("the search found nothing better than the quick answer")
  }
}
