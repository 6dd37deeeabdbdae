// Checks that the quick mode's time grows about as fast as the polygon. It needs 3 GB of memory,
// and has to be optimized: `stet build slow/growth.stet -o tmp/growth && tmp/growth`.

import convex
import /bench/large_shapes { Shape }

fn ms_per_million(shape: Shape, millions: Int) -> Int {
  corners = shape.corners(millions * 1_000_000)
  started = Clock.monotonic()
  _ = convex.split(corners, :quick)
  (Clock.monotonic() - started).ms() / millions
}

fn main() -> u8 {
  var keeps_up = true
  for shape in Shape.all {
    small = ms_per_million(shape, 1)
    large = ms_per_million(shape, 16)
    Console.print("{shape.name}: a million corners take {small} ms alone, and {large} ms among 16")

    // Work that grew with the square would take 16 times as long. Cache misses cost up to twice.
    if large > 4 * small { keeps_up = false }
  }

  if keeps_up { 0 } else { 1 }
}
