# convex

A Stet package that splits a simple polygon into convex pieces along its diagonals, as collision engines need. Corners can be any Ints, and the arithmetic is exact.

Add it to your project with `stet add PATH_TO_THIS_FOLDER geometry/convex`, and then:

```stet
import geometry/convex { Point }

fn main() {
  dart = [(0, 0), (2, 1), (4, 0), (2, 4)].map(((x, y)) => Point { x, y })
  partition = convex.split(dart, :thorough, max_corners: 8)

  Console.print("{partition.pieces}")  // [[1, 2, 3], [0, 1, 3]]
  for cut in partition.cuts {
    Console.print("{cut.from}-{cut.to} joins {cut.pieces}")  // 1-3 joins (0, 1)
  }
}
```

demo/main.stet compares the two modes on a larger shape.

## `split(corners, mode, max_corners)`
- **`corners`** may run either way round. Don't repeat the first at the end.
- **`:quick`** cuts the polygon into triangles, and then removes cuts until each one that's left is needed by a dent or by the limit. **`:thorough`** finds the fewest pieces that diagonals can give. Neither tries to avoid thin pieces.
- **`max_corners`** is optional, and at least 3. For a number from outside, `CornerLimit.of(n) else fail …` checks that. A straight corner (180°) isn't a dent, but it stays in its piece and counts toward the limit.
- **`pieces`** are lists of indexes into `corners`. Each is in rising order, so it runs the same way round as the polygon.
- **`cuts`** each name the corners at their ends, and the two pieces that they join.

It fails with a `NotSimple` if the outline isn't a simple polygon: `:too_few_corners`, `:repeated_corner(a, b)`, `:corner_on_side(corner, side)` or `:crossing_sides(a, b)`. Side i runs from corner i to the next.

## Speed
No polygon is refused for its size, so use the quick mode for large ones. These times are for the slowest shape in bench/, on one core. The thorough mode is slowest on a nearly convex polygon under a tight limit.

| Mode | Limit | Corners | Time |
|-|-|-:|-:|
| quick | 8 | 1,000,000 | 1.3 s |
| thorough | none | 100 | 2 ms |
| thorough | none | 1,000 | 5 s |
| thorough | 8 | 100 | 25 ms |
| thorough | 8 | 400 | 5 s |
| thorough | 4 | 400 | 22 s |
| thorough | 8 | 1,000 | over 3 minutes |

## What's proved
For every call that returns an answer:
- The pieces' signed areas add up to exactly the polygon's.
- A convex polygon within the limit comes back whole, with no cuts.
- The thorough mode returns no more pieces than the quick one.

The test of which way three points turn is also proved to give the exact answer, for any coordinates.

## What's checked on every call
No piece has a dent, is flat, runs the other way round or has more corners than the limit. If one did, the call would panic.

## What's only tested
- Every simple polygon gets an answer, and any other outline is refused for a fault that it has.
- The pieces cover the polygon without overlapping, and list their corners in rising order. Each cut is a diagonal, and a side of the two pieces that it names.
- The thorough mode's count is the fewest possible, and neither mode leaves a cut that could be removed.

The tests compare the package with plain geometry and an exhaustive search (tests/model.tests), on every polygon on a 3 by 3 grid and on random ones, many with corners that line up. test/large.stet splits polygons of a million corners.
