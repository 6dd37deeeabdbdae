# Reviews

## 2027-01-07, at 42b89a7: no bug found
I added the package to a separate program with `stet add`, and judged its answers with geometry and an exhaustive search of my own. The random shapes were also mirrored, sheared, reversed, started at other corners and stretched to the whole range of an Int. They ran in both modes, under several limits and none, with and without `skip_straight`.

- **The fewest pieces:** 30,000 shapes of up to 20 corners and 3 holes, many with corners that line up. With no hole or one, thorough always gave the fewest. With several, it always kept its promise about the cuts that tie the holes.
- **Larger shapes:** 10,000 tile maps, rings and random solids. Every piece and cut was right, and no cut was needless. With no hole or one, thorough's count was the same however the shape was turned, and never rose with the limit.
- **Refusals:** 300,000 shapes with a corner or a ring moved, repeated, added or dropped. Just the invalid ones were refused, each for a true reason, which was the same with skipping.
- **Size:** in quick mode, a tile map with 68,727 holes, and a ring, a frame and a strip of a million corners, each took under 1.5 s. In thorough mode, a frame of a million corners took 18 ms with skipping, and shapes of 150 corners with one hole or five took about 2 s at most.
- README.md's three examples give the answers that it shows.

### For the owner to decide
Neither is a bug, since README.md warns of both and the ticket for holes allows them. This is what they can cost.

1. **With several holes, thorough can be well above the fewest.** On small random shapes with 2 or 3 holes, it missed the fewest in 11% of calls, nearly always by one piece. Is that close enough?
   - The worst was the outline (12,0) (24,12) (12,12) (0,0) with the holes (5,2) (12,7) (10,7) (8,7) and (17,7) (13,5) (14,6) (15,7) (17,8), under no limit. Both modes give 11 pieces, where 8 is the fewest. With x and y swapped, both give 8.
   - A looser limit can give more pieces. The outline (3,0) (12,3) (8,12) (0,10) with the holes (8,9) (9,4) (10,7) and (6,3) (7,2) (3,2) gives 9 pieces under a limit of 4, but 10 with no limit.
2. **With one hole, thorough can take minutes at a few hundred corners,** a size that the comment on `Mode` says it suits. A round outline of 300 corners, with a round hole of 100 and a tenth of the radius, took 42 s under a limit of 8. Under a limit of 4 it took over 6 minutes, which is longer than any time that README.md gives for holes. Should callers be told to keep such shapes to about 150 corners?

## 2027-01-07, at 13b3095: no bug found
This review looked where the one above didn't. I used a separate caller, with geometry and a plain dynamic program of my own.

- **The fewest pieces, on larger shapes:** 63,000 shapes of up to 99 corners and 15 holes, under limits up to 25 and none, with and without `skip_straight`. Some had holes in the bay of another. Every piece and cut was right in both modes. With no hole or one, thorough gave the fewest, and with several, the fewest that keep its ties.
- **Other builds:** 4,500 calls gave identical answers from a plain, development, release, JavaScript and Wasm build. Two thirds were sheared into slivers with coordinates near Int's limits, and half of those had a corner moved. Limits went up to the largest Int. Every answer was right, and just the invalid shapes were refused.
- **Refusals among many holes:** 3,000 levels of 100 to 400 slots, most with one planted touch, crossing, repeat, hole in a hole or hole outside. Just those were refused, each for a true reason.
- **Quick mode's time:** nine shapes of a million corners, each also mirrored, took 2.5 s at most. They included a Hilbert curve, spokes, nested chevrons and 349,525 holes in a row.
- **Thorough mode's time:** 20 shapes of about 200 corners, under nine limits from 4 to 150 and none, took 8.4 s at most. No loose limit was unusually slow.

### For the owner to decide
These add to the two questions above. Neither is a bug, since README.md warns of both.

1. **With many holes, thorough can give twice the pieces that are needed,** and not just one more.
   - Take the outline (0,0) (30,0) (30,30) (0,30), with 100 square holes of side 1, whose lower left corners are (3i+1, 3j+1) for i and j from 0 to 9. With no limit, thorough gives 103 pieces. Slant the level by moving each (x,y) to (x+y,y), and it gives 215, though the same 103 pieces still fit. Quick gives 219. With 16 holes in a square of side 12, thorough goes from 19 to 35.
   - Under a limit of 8, the upright level gives 178 pieces, but 147 with x and y swapped, which is the same shape numbered differently. In each of these, thorough kept its promise about ties.
   - Irregular rooms lose less. I tried 1,000 random tile rooms with four or more holes, under a limit of 8 and with skipping. In 64%, a turned or mirrored copy gave fewer pieces. That saved 6% of the pieces in all, and at most 5 of 19.
   - Is that close enough for a level with pillars? If so, should README.md say how far off it can be?
2. **With one hole, thorough can take minutes even with no limit.** A square frame of side 160 with a centered window of side 80, and a corner at every unit (960 in all), took 125 s to give 4 pieces. Quick gave 4 in under a millisecond, and so did thorough with `skip_straight`. README.md's only time for 1,000 corners and no limit is 5 s, without holes. Should it give one with a hole?
