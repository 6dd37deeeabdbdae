// Splits solids that are too large for the other tests, and checks every piece and cut.

import convex { Point }
import /shapes/holed { grille, pillars, sprite }
import /tests/verdict { verdict }
import ./checks { audited_split, expect_pieces, expect_refusal }

fn main() {
  level = pillars(300)
  answer = audited_split("pillars", level, :quick, limit: 3)
  expect_pieces(540_002, answer)
  if answer.cuts.size != 630_001 { panic("the count of cuts is wrong") }

  points = level.flatten()
  doubled_area = answer.pieces.sum(piece => {
    (a, b, c) = (points[piece[0]], points[piece[1]], points[piece[2]])
    (b.x - a.x) * (c.y - a.y) - (b.y - a.y) * (c.x - a.x)
  })

  if doubled_area != 2 * 720_000 { panic("the area is wrong") }

  // The quick answer can't be beaten here, so there's no search.
  _ = audited_split("pillars", level, :thorough, limit: 3)
  _ = audited_split("pillars", level, :quick, limit: 8)
  _ = audited_split("a grille", grille(90_000), :quick)

  // One more hole is put in the last pillar, and then beyond the wall.
  wide = level.map(ring => ring.map(p => Point { x: 4 * p.x, y: 4 * p.y }))
  speck = [(1, 1), (2, 1), (1, 2)].map(((x, y)) => Point { x: 4 * 898 + x, y: 4 * 898 + y })
  beyond = speck.map(p => Point { ..p, y: p.y + 8 })
  expect_refusal(:bad_hole(:inside_another(90_000, 89_999)), verdict(wide + [speck]))
  expect_refusal(:bad_hole(:not_inside_outline(90_000)), verdict(wide + [beyond]))

  // With one hole, any split makes 150 triangles' worth, and a piece of 8 corners holds 6 of them.
  for rings in [sprite(150, 1, 5, :round), sprite(150, 1, 75, :crescent)] {
    expect_pieces(25, audited_split("a sprite", rings, :thorough, limit: 8))
  }

  five = sprite(150, 5, 5, :round)
  thoroughly = audited_split("a sprite with five holes", five, :thorough, limit: 8)
  quickly = audited_split("a sprite with five holes", five, :quick, limit: 8)
  if thoroughly.pieces.size >= quickly.pieces.size {
    panic("the search found nothing better than the quick answer")
  }
}
