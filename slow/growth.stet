// Checks that the time of the quick mode, and of skipping straight corners, grows about as fast as
// the polygon. It needs 3 GB of memory, and has to be optimized:
// `stet build slow/growth.stet -o tmp/growth && tmp/growth`.

import convex { Point }
import /shapes/basic { box, tiled }
import /shapes/holed { grille, pillars }
import /shapes/large { Shape }

fn ms_per_million(shape: Shape, millions: Int) -> Int {
  corners = shape.corners(millions * 1_000_000)
  started = Clock.monotonic()
  _ = convex.split(corners, :quick)
  (Clock.monotonic() - started).ms() / millions
}

fn ms_per_million_with_holes(rings: [List<Point>]) -> Int {
  started = Clock.monotonic()
  _ = convex.split_with_holes(rings[0], rings[1..], :quick)
  (Clock.monotonic() - started).ms() * 1_000_000 / rings.sum(ring => ring.size)
}

fn micros_per_million_skipped(millions: Int) -> Int {
  side = millions * 250_000
  corners = tiled(box(0, 0, side, side))
  started = Clock.monotonic()
  _ = convex.split(corners, :thorough, max_corners: 8, skip_straight: true)
  (Clock.monotonic() - started).micros() / millions
}

fn main() -> u8 {
  var keeps_up = true
  for shape in Shape.all {
    small = ms_per_million(shape, 1)
    large = ms_per_million(shape, 16)
    Console.print("{shape.name}: a million corners take {small} ms alone, and {large} ms among 16")

    // Work that grew with the square would take 16 times as long. Cache misses cost up to twice.
    if large > 4 * small { keeps_up = false }
  }

  for (name, few, many) in [
    ("pillars", pillars(250), pillars(1000)),
    ("grille", grille(62_500), grille(1_000_000)),
  ] {
    small = ms_per_million_with_holes(few)
    large = ms_per_million_with_holes(many)
    Console.print(
      "{name}: a million corners take {small} ms, and {large} ms with 16 times the holes"
    )
    if large > 4 * small { keeps_up = false }
  }

  (alone, among) = (micros_per_million_skipped(1), micros_per_million_skipped(64))
  Console.print("skipping: a million corners take {alone} us alone, and {among} us among 64")
  if among > 4 * alone { keeps_up = false }

  if keeps_up { 0 } else { 1 }
}
