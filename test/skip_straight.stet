// Skips the straight corners of shapes that are too large for the other tests.

import convex { Mode, Partition, Point }
import /shapes/basic { box, tiled }
import /shapes/large { Shape }
import /tests/verdict { verdict }
import ./checks { expect_refusal }

fn main() {
  room = tiled(box(0, 0, 250_000, 250_000))
  pillar = tiled(box(50_000, 50_000, 150_000, 150_000))
  for mode in Mode.all {
    whole = convex.split(room, mode, max_corners: 8, skip_straight: true)
    if whole != (Partition { pieces: [[0, 250_000, 500_000, 750_000]], cuts: [] }) {
      panic("the square didn't come back whole")
    }
  }

  frame = convex.split_with_holes(room, [pillar], :thorough, max_corners: 8, skip_straight: true)
  if frame.cuts.map(cut => (cut.from, cut.to)).sorted()
      != [(0, 1_000_000), (250_000, 1_150_000), (500_000, 1_300_000), (750_000, 1_450_000)] {
    panic("the frame wasn't cut at its four corners")
  }

  // A comb of odd size has no straight corner, until one is put in the middle of each side.
  comb = Shape.comb.corners(500_001)
  halved = List.filled_by(2 * comb.size, i => {
    (a, b) = (comb[i / 2], comb[(i + 1) / 2 % comb.size])
    Point { x: a.x + b.x, y: a.y + b.y }
  })

  if convex.split(halved, :quick, max_corners: 8, skip_straight: true).pieces
      != convex.split(comb, :quick, max_corners: 8).pieces.map(piece => piece.map(i => 2 * i)) {
    panic("the comb wasn't split as it is without its straight corners")
  }

  // The pillar's first corner is moved onto a straight corner of the room.
  touching = [room[50_000]] + pillar[1..]
  expect_refusal(
    :not_simple(:repeated_corner(50_000, 1_000_000)),
    verdict([room, touching], :thorough, skip_straight: true),
  )
}
