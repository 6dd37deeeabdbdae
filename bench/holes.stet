// Times splits of solids with holes, for the table in README.md.

import convex { CornerLimit, Mode, Point }
import ./holed_shapes { HoleShape, grille, pillars, sprite }

fn time(name: Str, rings: [List<Point>], mode: Mode, limit: CornerLimit?) {
  started = Clock.monotonic()
  answer = convex.split_with_holes(rings[0], rings[1..], mode, limit)
  ms = (Clock.monotonic() - started).ms()
  size = rings.sum(ring => ring.size)
  job = "{name}, {size} corners, {rings.size - 1} holes, {mode.name}, limit {limit else size}"
  Console.print("{job}: {answer.pieces.size} pieces in {ms} ms")
}

fn main() {
  limits: List<CornerLimit?> = [3, 4, 8, none]
  for limit in limits {
    for rows in [300, 1000] {
      time("pillars", pillars(rows), :quick, limit)
      time("grille", grille(rows * rows), :quick, limit)
    }

    for shape in HoleShape.all {
      for (holes, size) in [(1, 5), (1, 25), (1, 50), (1, 75), (1, 125), (5, 5), (5, 20)] {
        time(
          "sprite with {shape.name} holes of {size}",
          sprite(150, holes, size, shape),
          :thorough,
          limit,
        )
      }
    }
  }
}
