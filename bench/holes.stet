// Times splits of solids with holes, for the table in README.md.

import convex { CornerLimit, Mode, Point }
import random
import /shapes/drawn { walled }
import /shapes/holed { HoleShape, grille, pillars, sprite, tiled_frame, tiled_room, washer, wheel }

fn time(name: Str, rings: [List<Point>], mode: Mode, limit: CornerLimit?) {
  started = Clock.monotonic()
  answer = convex.split_with_holes(rings[0], rings[1..], mode, limit)
  ms = (Clock.monotonic() - started).ms()
  size = rings.sum(ring => ring.size)
  job = "{name}, {size} corners, {rings.size - 1} holes, {mode.name}, limit {limit else size}"
  Console.print("{job}: {answer.pieces.size} pieces in {ms} ms")
}

fn time_few_dents() {
  time("tiled frame", tiled_frame(), :thorough, none)
  time("tiled room", tiled_room(150, 25), :thorough, none)
  time("wheel", wheel(), :thorough, none)

  var rng = random.new(1)
  for _ in 0..100 {
    time("drawn solid", walled(edit rng, 1000, grid: 1000), :thorough, none)
  }
}

fn main() {
  time_few_dents()

  slanted = pillars(10).map(ring => ring.map(p => Point { x: p.x + p.y, y: p.y }))
  time("pillars", pillars(10), :thorough, none)
  time("slanted pillars", slanted, :thorough, none)

  limits: List<CornerLimit?> = [3, 4, 8, none]
  for limit in limits {
    for rows in [300, 1000] {
      time("pillars", pillars(rows), :quick, limit)
      time("grille", grille(rows * rows), :quick, limit)
    }

    time("washer", washer(150), :thorough, limit)
    for shape in HoleShape.all {
      for (holes, size) in [(1, 5), (1, 25), (1, 50), (1, 75), (1, 125), (5, 5), (5, 20)] {
        time(
          "sprite with {shape.name} holes of {size}",
          sprite(150, holes, size, shape),
          :thorough,
          limit,
        )
      }
    }
  }
}
