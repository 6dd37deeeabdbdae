# convex

A Stet package that splits a simple polygon, which may have holes, into convex pieces along its diagonals, as collision engines need. Corners can be any Ints, and the arithmetic is exact.

Add it to your project with `stet add PATH_TO_THIS_FOLDER geometry/convex`, and then:

```stet
import geometry/convex { Point }

fn main() {
  dart = [(0, 0), (2, 1), (4, 0), (2, 4)].map(((x, y)) => Point { x, y })
  partition = convex.split(dart, :thorough, max_corners: 8)

  Console.print("{partition.pieces}")  // [[1, 2, 3], [0, 1, 3]]
  for cut in partition.cuts {
    Console.print("{cut.from}-{cut.to} joins {cut.pieces}")  // 1-3 joins (0, 1)
  }
}
```

demo/main.stet compares the two modes on a larger shape.

## `split(corners, mode, max_corners, skip_straight)`
- **`corners`** may run either way round. Don't repeat the first at the end.
- **`:quick`** cuts the polygon into triangles, and then removes cuts until each one that's left is needed by a dent or by the limit. **`:thorough`** finds the fewest pieces that diagonals can give. Neither tries to avoid thin pieces.
- **`max_corners`** is optional, and at least 3. For a number from outside, `CornerLimit.of(n) else fail …` checks that. A straight corner (180°) isn't a dent, but it stays in its piece and counts toward the limit, unless you [skip it](#skipping-straight-corners).
- **`pieces`** are lists of indexes into `corners`. Each is in rising order, so it runs the same way round as the polygon.
- **`cuts`** each name the corners at their ends, and the two pieces that they join.

It fails with a `NotSimple` if the outline isn't a simple polygon: `:too_few_corners`, `:repeated_corner(a, b)`, `:corner_on_side(corner, side)` or `:crossing_sides(a, b)`. Side i runs from corner i to the next.

## `split_with_holes(corners, holes, mode, max_corners, skip_straight)`
```stet
frame = [(0, 0), (9, 0), (9, 9), (0, 9)].map(((x, y)) => Point { x, y })
window = [(3, 3), (6, 3), (6, 6), (3, 6)].map(((x, y)) => Point { x, y })
partition = convex.split_with_holes(frame, [window], :thorough, max_corners: 8)

Console.print("{partition.pieces}")  // [[0, 4, 7, 3], [2, 3, 7, 6], [0, 1, 5, 4], [1, 2, 6, 5]]
```

The pieces cover the *solid*, which is the polygon less its holes. With an empty list of holes, this gives just what `split` does.
- **`holes`** are simple polygons, strictly inside the outline and apart from each other. Each ring (the outline or a hole) may run either way round. An island in a hole needs a call of its own.
- **Corners are numbered as one list:** the outline's, and then each hole's, in the order given. Side i runs from corner i to the next corner of its own ring.
- **`pieces`** each start at their lowest index, and run the way that the outline does.
- **`cuts`** have their lower corner first. Their first piece is the one that runs along them from the higher corner to the lower. There is one cut fewer than there are pieces and holes together.
- **`:thorough`** never gives more pieces than `:quick`. With one hole, it gives the fewest that cuts can. **With several, it may not give the fewest.** Some of its cuts, one for each hole, tie every hole to the outline, directly or through other holes, and no split that keeps those cuts has fewer pieces.

**With one hole, keep the thorough mode to about 150 kept corners,** unless there are a dozen dents or fewer and no limit. Then a thousand corners take a few seconds at most. Otherwise, 400 can take many minutes under a tight limit. [Speed](#speed) has measured times.
- A *dent* is a corner where the solid's angle is over 180°, so a square hole has four.
- A limit that's at least the number of kept corners counts as none.
- Every corner is kept, unless you [skip the straight ones](#skipping-straight-corners).

**With many holes, the thorough mode can give about twice the fewest pieces.**
- **Turning or renumbering a shape can change the count,** and so can slanting it. A square room of side 30 with 100 unit pillars, one at each (3i+1, 3j+1), gives 103 pieces with no limit. With each (x,y) moved to (x+y,y) it gives 215, though the same 103 still fit.
- **A looser limit can raise the count,** even with two holes. The outline (3,0) (12,3) (8,12) (0,10) with the holes (8,9) (9,4) (10,7) and (6,3) (7,2) (3,2) gives 9 pieces under a limit of 4, but 10 with none.

It fails with a `NotSimple` if the outline has too few corners, or if a ring touches or crosses itself or another. It can also fail with a `BadHole`: `:too_few_corners(hole)`, `:not_inside_outline(hole)` or `:inside_another(inner, outer)`. Holes are numbered from 0.

## Skipping straight corners
An outline that's traced from a tile map has a corner at every tile, and those use up the limit. Both calls take `skip_straight: true`, in either mode and under any limit. It's off by default.

```stet
tiles = [(0, 0), (1, 0), (2, 0), (2, 1), (1, 1), (1, 2), (0, 2), (0, 1)]
ell = tiles.map(((x, y)) => Point { x, y })
partition = convex.split(ell, :thorough, max_corners: 4, skip_straight: true)

Console.print("{partition.pieces}")  // [[0, 2, 3, 4], [0, 4, 5, 6]], without corners 1 and 7
```

- **A corner is skipped** if its own ring goes exactly straight on there. One that turns at all is kept.
- **The shape is split as if those had been left out.** No piece lists one, no cut ends at one, and none counts toward the limit. The thorough mode's promises about the fewest are then about cuts between the kept corners.
- **Pieces and cuts keep your numbering,** and are given in the same way as without the option.
- **A kept corner can be straight within a piece,** where a cut carries on in line with a side. That piece lists it, and it counts toward the limit.
- **Refusals don't change,** so one may name a straight corner.
- **Skipping takes time in proportion to the corners,** about 10 ms for a million. After that, only the kept corners count toward the times below. A refusal takes about as long as it does without the option.

## Speed
No polygon is refused for its size, so use the quick mode for large ones. These times are for the slowest shape in bench/, on one core. The thorough mode is slowest on a nearly convex polygon under a tight limit.

| Mode | Limit | Corners | Time |
|-|-|-:|-:|
| quick | 8 | 1,000,000 | 1.3 s |
| thorough | none | 100 | 1 ms |
| thorough | none | 1,000 | 0.8 s |
| thorough | 8 | 100 | 25 ms |
| thorough | 8 | 400 | 5 s |
| thorough | 4 | 400 | 22 s |
| thorough | 8 | 1,000 | over 3 minutes |

With holes, these are the slowest times seen for the shapes in bench/holes.stet, and for its sprite and washer at a larger size or with the sprite's holes huddled by one wall. One hole takes longer than five, since the thorough mode then looks for the best way to tie it.

| Mode | Limit | Corners in all | Holes | Time |
|-|-|-:|-:|-:|
| quick | 3 | 360,004 | 90,000 | 0.7 s |
| quick | 8 | 4,000,004 | 1,000,000 | 10 s |
| thorough | none | 150 | 1 | 0.1 s |
| thorough | 8 | 150 | 1 | 1.3 s |
| thorough | 8 | 150 | 5 | 0.1 s |
| thorough | 4 | 150 | 1 | 6 s |
| thorough | 8 | 400 | 1 | 2 minutes |
| thorough | 4 | 400 | 1 | over 9 minutes |
| thorough | 8 | 400 | 5 | 8 s |

With one hole, a dozen dents or fewer and no limit, the thorough mode is much faster, however the shape is turned or numbered.

| Shape | Corners in all | Time |
|-|-:|-:|
| A tiled window frame | 960 | 0.08 s |
| A tiled room with a pillar | 900 | 0.09 s |
| A wheel with a square axle hole | 1,204 | 0.16 s |
| The slowest of 100 random shapes in bench/holes.stet | about 1,000 | 0.6 s |
| The slowest seen, a round room with spikes and a scalloped hole | about 1,000 | 1.4 s |

## What's proved
These are the claims on `split` in convex.stet. They hold in both modes, for any coordinates and any limit. This section and the next two are about calls without `skip_straight`. Holes and skipping have their own sections, at the end.

Of every answer:
- Each piece lists corners of the polygon in rising order, and has no more than the limit.
- Each piece is convex and isn't flat. Any three of its corners turn the way that the polygon runs, or are in line, so it can't have a dent, run backward or go round twice.
- Each piece has a positive area, and their areas add up to exactly the polygon's.
- There is one cut fewer than there are pieces. Each is a side of the two pieces that it names, and none is listed twice. Every side of a piece is a cut or a side of the polygon.
- A convex polygon within the limit comes back whole, with no cuts.
- The thorough mode returns no more pieces than the quick one.

Of every call:
- An outline is only refused for a fault that it has, so a simple polygon is never refused.
- An outline with fewer than 3 corners, or with two in the same place, never gets an answer.
- The call ends, no index is out of range and no arithmetic overflows. Unless memory runs out, it can only panic at the two checks below.

`stet add` warns of four panics, and of loops that may not end. Those loops are proved to end. The panics are the two checks below, one for holes and one for skipping.

## What's checked on every call
Two steps aren't proved to work. A call that needs one checks it, and would panic if it had gone wrong.
- The triangles that both modes start from fit together, and run the way that the polygon does.
- The thorough mode's search finds some split.

## What's only tested
- Those two checks pass, so every simple polygon gets an answer.
- Every outline that crosses itself, or has a corner on another side, is refused.
- The pieces don't overlap, and each cut stays inside the polygon. For a simple polygon that follows from what's proved, but the prover hasn't checked that step.
- The thorough mode's count is the fewest possible, and neither mode leaves a cut that could be removed.
- The quick mode's time grows about as fast as the polygon. slow/growth.stet checks that up to 16 million corners. It takes minutes, so it's run by hand.

| What | Compared with | On |
|-|-|-|
| Pieces and cuts | Plain geometry (tests/model.tests) | Every polygon on a 3 by 3 grid, and random ones of up to about 300 corners, many with corners that line up |
| Pieces and cuts | A check in linear time (tests/audit.stet) | The same, and six shapes of up to a million corners |
| The fewest pieces | An exhaustive search | The grid, and random polygons of up to about 20 corners |
| The fewest pieces | A plainer dynamic program | The same, and five polygons of about 300 corners, each under five limits and none |
| The fewest pieces | A plainer dynamic program | Nearly convex polygons of 20 to 29 corners, under every limit |
| The fewest pieces | A count worked out by hand | A nearly convex polygon of 200 corners, a peanut of 1,002, and spiked bowls of 64 where the search has to keep 31 choices open |
| Refusals | A test of every two sides | Every outline of up to 6 corners on the grid, random ones of up to 25, and combs of 401 that fill several blocks of the sweep line |
| Refusals | A planted repeat, touch or crossing | A comb of a million corners |

## With holes: what's proved, checked and tested
**Proved,** by the claims on `split_with_holes`, in both modes and for any coordinates and limit, without `skip_straight`:
- An empty list of holes gives the same answer or refusal as `split`, so all the above holds of it.
- The thorough mode returns no more pieces than the quick one.
- A refusal for too few corners, a repeated corner, a corner on a side or crossing sides is true.
- A shape never gets an answer if a ring has fewer than 3 corners, or two corners are in the same place.
- The call ends, no index is out of range and no arithmetic overflows. Unless memory runs out, it can only panic at a check on its own work: the one below, or one that an earlier step found what it needed.

**Checked on every call.** The steps that choose the pieces aren't proved to work. So their answer is checked, and the call would panic if it were wrong. It's proved that in an answer that passes:
- Each piece is convex and isn't flat, runs the way that the outline does, starts at its lowest index and is within the limit.
- Each piece has a positive area, and their areas add up to exactly the outline's less the holes'.
- There is one cut fewer than there are pieces and holes together. Each is a side of the two pieces that it names, in the order given above.

The check also pairs off the pieces' sides, which has to leave just the rings' own. For a valid shape, it follows that the pieces cover the solid once and no part of a hole, and that each cut touches nothing else. The prover hasn't checked that step.

**Only tested:**
- Those checks pass, so every valid shape gets an answer.
- Every other shape is refused, and a hole that's said to be outside the outline or inside another really is.
- The pieces cover the solid exactly once. Each cut stays inside it, is listed once, and is needed by a dent or the limit.
- With one hole, the thorough mode gives the fewest pieces. With several, it picks cuts that tie the holes to the outline, and gives the fewest that keep those cuts. With no limit it leaves most cuts untried, and src/roles.stet argues that this loses nothing. The prover hasn't checked that argument.
- With one hole, a dozen dents or fewer and no limit, a thousand corners take a few seconds at most. test/few_dents.stet allows each call 10 s, without optimizing.
- The quick mode's time grows about as fast as the corners. slow/growth.stet checks that up to a million holes.

| What | Compared with | On |
|-|-|-|
| Pieces and cuts | Plain geometry, and the check in tests/audit.stet | Random solids with up to 16 holes, many with corners that line up |
| Pieces and cuts | tests/audit.stet alone | Two shapes with 90,000 holes, and sprites of 150 corners |
| The fewest pieces, and the fewest for some ties | An exhaustive search (tests/solid_model.tests) | Random solids of up to 16 corners, with up to 3 holes |
| The fewest pieces | The same solid, turned three ways | Random solids of about 40 corners, with one hole |
| The fewest pieces, with no limit | The same search, trying every cut | Random solids of up to 90 corners, with one hole and few dents, turned four ways |
| The fewest pieces, with no limit | The same solid, turned and renumbered | Six random solids of about 1,000 corners, with one hole and few dents |
| The fewest pieces | A count worked out by hand | Two sprites of 150 corners, and a frame, two rooms and a wheel of about 1,000, each with one hole |
| Refusals | A test of every two sides, and of which ring is inside which | Every two triangles on a 3 by 3 grid, and random rings |
| Refusals | A planted hole in a hole, and one outside | A level with 90,000 holes |

## With `skip_straight`: what's proved, checked and tested
**Proved,** in both modes, with or without holes, and for any coordinates and limit:
- No piece or cut names a skipped corner.
- Each piece has a positive area, and their areas add up to exactly the outline's less the holes', as you gave them.
- Each piece is convex and isn't flat, runs the way that the outline does, starts at its lowest index and is within the limit.
- There is one cut fewer than there are pieces and holes together, and each is a side of the two pieces that it names.
- Only straight corners are skipped. If you leave them out by hand instead, and both calls give an answer, you get the same pieces and cuts, apart from the numbering.
- The thorough mode returns no more pieces than the quick one.
- The option adds no refusal. A shape that's refused with it is also refused without it, for the same reason.
- A shape never gets an answer if a ring has fewer than 3 corners.
- The call ends, no index is out of range and no arithmetic overflows. Unless memory runs out, it can only panic at the checks above, or at the one below.

**Checked on every call.** The kept corners go through the same checks as any shape. So with holes, the rules above on pieces and cuts still rest on the check of the answer. What's proved is that skipping and renumbering don't spoil them. There is also one more check: if the kept corners aren't a valid shape, the whole shape must have a fault too, or the call would panic.

**Only tested:**
- That check passes, so every valid shape gets an answer.
- Every shape that's refused without the option is refused with it. That includes one with two corners in the same place, whose refusal is proved without the option.
- All that's only tested without the option, such as that pieces don't overlap, no cut is needless and the thorough mode gives the fewest.
- The time grows in proportion to the corners. slow/growth.stet checks that up to 64 million.

| What | Compared with | On |
|-|-|-|
| Pieces and cuts | The split with corners dropped by hand, plain geometry and tests/audit.stet | Every polygon on a 3 by 3 grid from each of its corners, tile maps, and random polygons and solids with straight corners |
| The fewest pieces | The plainer dynamic program, or with holes the exhaustive search | The same |
| Pieces and cuts | Answers worked out by hand | A square of a million corners, alone and with a hole of 600,000 |
| Refusals | The same call without the option | Every outline of up to 6 corners on the grid, and random solids with a corner or a ring moved |
