# convex

Collision engines usually accept only convex shapes, which are shapes without dents. This Stet package splits a simple polygon, which may have holes, into convex pieces by cutting from corner to corner. The corners can be any Ints, and the arithmetic is exact.

## Splitting a shape
Add the package to your project with `stet add PATH_TO_THIS_FOLDER geometry/convex`. **The first add on a machine takes two or three minutes** on four cores, and prints little while Stet checks the package's proofs.

This program then splits a dart, a window frame and an L that was traced from tiles:

```stet
import geometry/convex { Point }

fn ring(pairs: [(Int, Int)]) -> List<Point> { pairs.map(((x, y)) => Point { x, y }) }

fn main() {
  dart = ring([(0, 0), (2, 1), (4, 0), (2, 4)])
  halves = convex.split(dart, :thorough, max_corners: 8)
  Console.print("{halves.pieces}")
  for cut in halves.cuts { Console.print("{cut.from}-{cut.to} joins {cut.pieces}") }

  frame = ring([(0, 0), (9, 0), (9, 9), (0, 9)])
  window = ring([(3, 3), (6, 3), (6, 6), (3, 6)])
  Console.print("{convex.split_with_holes(frame, [window], :thorough).pieces}")

  ell = ring([(0, 0), (1, 0), (2, 0), (2, 1), (1, 1), (1, 2), (0, 2), (0, 1)])
  Console.print("{convex.split(ell, :thorough, max_corners: 4, skip_straight: true).pieces}")
}
```

It prints:

```text
[[1, 2, 3], [0, 1, 3]]
1-3 joins (0, 1)
[[0, 4, 7, 3], [2, 3, 7, 6], [0, 1, 5, 4], [1, 2, 6, 5]]
[[0, 2, 3, 4], [0, 4, 5, 6]]
```

**The shape** is made of *rings*, which are the outline and any holes. A ring may run either way round, and doesn't repeat its first corner at the end. Holes have to be strictly inside the outline and apart from each other, so an island in a hole needs a call of its own. Corners are numbered as one list, with the outline's first and then each hole's.

**The mode** is `:quick` or `:thorough`. The quick mode cuts the shape into triangles, and then removes each cut that neither a dent nor the limit needs. The thorough mode finds the fewest pieces that cuts can give, unless there are [several holes](#several-holes). Neither tries to avoid thin pieces.

**The limit,** `max_corners`, is optional, and has to be at least 3. To check a number from outside, write `CornerLimit.of(n) else fail …`.

**The answer** has pieces and cuts. A piece lists the numbers of its corners. It starts at its lowest and runs the way that the outline does, so without holes it's in rising order. A cut names its two corners, the lower first, and the two pieces that it joins. The first of those runs along it from the higher corner to the lower.

**A shape that isn't valid is refused.** The call fails with one of these reasons, in which holes are numbered from 0, and side i runs from corner i to the next corner of its ring.
- A `NotSimple` is `:too_few_corners` in the outline, `:repeated_corner(a, b)`, `:corner_on_side(corner, side)` or `:crossing_sides(a, b)`.
- A `BadHole` is `:too_few_corners(hole)`, `:not_inside_outline(hole)` or `:inside_another(inner, outer)`.

### Skipping straight corners
A corner where a ring goes exactly straight on isn't a dent, but it stays in its piece and counts toward the limit. With `skip_straight: true`, the shape is split as if those corners had been left out. The *kept* corners keep your numbering. A kept corner still counts where a cut makes it straight within a piece. Refusals don't change, so one may name a straight corner.

**Skipping can give more pieces,** since no cut may end at a skipped corner. The thorough mode then gives the fewest that cuts between the kept corners can. These counts are for that mode, with no limit:

| Outline | Hole | Pieces | With skipping |
|-|-|-:|-:|
| (0,0) (2,0) (4,0) (4,4) (2,1) (0,4) | none | 2 | 3 |
| (0,0) (12,0) (12,12) (6,12) (0,12) | (4,4) (8,4) (6,8) | 3 | 4 |
| (0,0) (6,0) (12,0) (12,6) (12,12) (6,12) (0,12) (0,6) | (6,4) (8,6) (6,8) (4,6) | 4 | 8 |

### Several holes
**With several holes, the thorough mode may not give the fewest pieces, and with many it can give about twice as many.** It promises less there. Some of its cuts, one for each hole, *tie* every hole to the outline, directly or through other holes, and no split that keeps those cuts has fewer pieces.
- **Turning, renumbering or slanting a shape can change the count.** A square room of side 30 with 100 unit pillars, one at each (3i+1, 3j+1), gives 103 pieces with no limit. With each (x,y) moved to (x+y,y) it gives 215, though the same 103 still fit.
- **A looser limit can raise the count,** even with two holes. The outline (3,0) (12,3) (8,12) (0,10) with the holes (8,9) (9,4) (10,7) and (6,3) (7,2) (3,2) gives 9 pieces under a limit of 4, but 10 with none.

## Sizes and speed
No shape is refused for its size, so use the quick mode for large ones. Without holes, the thorough mode suits a few hundred corners. It's slowest on a nearly convex shape under a tight limit.

**With one hole, keep the thorough mode to about 150 kept corners,** unless there are a dozen dents or fewer and no limit. Then a thousand corners take a few seconds at most. A *dent* is a corner where the shape's inside angle is over 180°, so a square hole has four. A limit that's at least the number of kept corners counts as none.

These times are for the slowest shapes that were tried, on one core. Skipping takes about 10 ms for a million corners, and after that only the kept ones count, unless the shape is refused.

| Mode | Limit | Corners in all | Holes | Time |
|-|-|-:|-|-:|
| quick | 8 | 1,000,000 | 0 | 1.3 s |
| quick | 8 | 4,000,004 | 1,000,000 | 10 s |
| thorough | none | 1,000 | 0 | 0.8 s |
| thorough | 8 | 400 | 0 | 5 s |
| thorough | 8 | 1,000 | 0 | over 3 minutes |
| thorough | none | about 1,000 | 1, with a dozen dents or fewer | 1.4 s |
| thorough | 8 | 150 | 1 | 1.3 s |
| thorough | 4 | 400 | 1 | over 9 minutes |
| thorough | 8 | 400 | 5 | 8 s |

## What's proved
The claims are in convex.stet and src/laws.stet. They hold in both modes, for any coordinates and any limit.

These are proved of every answer. With holes, the first three hold because [the answer is checked](#whats-checked-on-every-call).
- Each piece is convex, isn't flat and is within the limit. It starts at its lowest corner, and goes round once, the way that the outline does.
- Each piece has a positive area, and their areas add up to exactly the outline's less the holes'.
- There is one cut fewer than there are pieces and holes together, and each is a side of the two pieces that it names.
- Without holes, no cut is listed twice.
- Without holes or skipping, every side of a piece is a cut or a side of the polygon, and a convex polygon within the limit comes back whole.
- The thorough mode gives no more pieces than the quick one.
- With skipping, no piece or cut names a skipped corner. If you leave the straight corners out by hand instead, and both calls give an answer, only the numbering differs.

These are proved of every call:
- A refusal for too few corners, a repeated corner, a corner on a side or crossing sides is true. So a simple polygon without holes is never refused.
- A shape never gets an answer if a ring has fewer than 3 corners. Without skipping, nor does one with two corners in the same place.
- A shape that's refused with skipping is refused without it, for the same reason.
- An empty list of holes gives the same answer or refusal as `split`.
- The call ends, no index is out of range and no arithmetic overflows. Unless memory runs out, it can only panic at the five checks below. Those are the panics that `stet add` warns of, and the loops that it warns of are proved to end.

## What's checked on every call
Some steps aren't proved to work. A call that needs one checks it, and would panic if it had gone wrong.
1. Without holes, the triangles that both modes start from have to fit together, and run the way that the outline does.
2. The thorough mode's search has to find some split.
3. With holes, the thorough mode has to find a tie for each one.
4. With holes, each piece has to be convex and within the limit, and the count of cuts has to be right. The pieces' sides also have to pair off, and leave just the rings' own.
5. With skipping, if the kept corners aren't a valid shape, the whole shape has to have a fault too.

## What's only tested
- **Those checks pass,** so every valid shape gets an answer.
- **Every other shape is refused,** for the same reason with or without skipping. A hole that's said to be outside the outline or inside another really is. Refusals are compared with a test of every two sides.
- **The pieces cover the shape exactly once, and no part of a hole.** Each cut stays inside the shape, is needed by a dent or the limit, and is listed once even with holes. Plain geometry judges every polygon on a 3 by 3 grid, and random shapes of up to about 300 corners or 16 holes. A faster audit judges shapes of a million corners or 90,000 holes.
- **The thorough mode gives the fewest pieces,** or with several holes, the fewest that keep its ties. It's compared with an exhaustive search on shapes of up to about 20 corners, and without holes, with a plainer dynamic program up to about 300. With no limit it leaves most cuts untried. src/roles.stet argues that this loses nothing, and tests compare it with a search of every cut.
- **The time keeps pace with the size.** The time of the quick mode, and of skipping, grows about as fast as the corners. With one hole, few dents and no limit, the thorough mode is allowed 10 s for a thousand corners, without optimizing.

## Finding your way around
| Place | What belongs there |
|-|-|
| convex.stet | It has the two calls and their claims. Each call has its own steps for skipping, which keeps the first add short. |
| src/ | It has the code and proofs behind them. A module's own tests are beside it, in a .tests file. |
| tests/ | It has the tests that cross modules, and the models and checks that all tests share. `stet test` runs these. |
| test/ | It has scripts, for shapes that are too large for a test. `stet test --scripts` runs these too. |
| slow/ | It has checks that can take minutes, such as one that runs the example above and one that times the first add. Each is run by hand, as its first comment says. |
| bench/ | It has programs that measure times, and check nothing. |
| shapes/ | It has the fixed and random shapes that those four folders share. |
| demo/ | It has a program that compares the two modes. |
