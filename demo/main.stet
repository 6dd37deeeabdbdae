// Splits a ship's outline into shapes for a collision engine that takes up to 8 corners in each.

import convex { Mode, Point }

const ship = [
  Point { x: 0, y: 9 },
  Point { x: -1, y: 7 },
  Point { x: -2, y: 2 },
  Point { x: -7, y: -1 },
  Point { x: -6, y: -3 },
  Point { x: -2, y: -2 },
  Point { x: -3, y: -6 },
  Point { x: 3, y: -6 },
  Point { x: 2, y: -2 },
  Point { x: 6, y: -3 },
  Point { x: 7, y: -1 },
  Point { x: 2, y: 2 },
  Point { x: 1, y: 7 },
]

fn main() {
  for mode in Mode.all {
    partition = convex.split(ship, mode, max_corners: 8)
    Console.print("{mode.name}: {partition.pieces.size} pieces")
    for index, piece in partition.pieces { Console.print("  piece {index} has corners {piece}") }
    for cut in partition.cuts {
      Console.print("  cut {cut.from}-{cut.to} joins pieces {cut.pieces.0} and {cut.pieces.1}")
    }
  }
}
