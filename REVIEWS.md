# Reviews

## 2027-01-07, at 42b89a7: no bug found
I added the package to a separate program with `stet add`, and judged its answers with geometry and an exhaustive search of my own. The random shapes were also mirrored, sheared, reversed, started at other corners and stretched to the whole range of an Int. They ran in both modes, under several limits and none, with and without `skip_straight`.

- **The fewest pieces:** 30,000 shapes of up to 20 corners and 3 holes, many with corners that line up. With no hole or one, thorough always gave the fewest. With several, it always kept its promise about the cuts that tie the holes.
- **Larger shapes:** 10,000 tile maps, rings and random solids. Every piece and cut was right, and no cut was needless. With no hole or one, thorough's count was the same however the shape was turned, and never rose with the limit.
- **Refusals:** 300,000 shapes with a corner or a ring moved, repeated, added or dropped. Just the invalid ones were refused, each for a true reason, which was the same with skipping.
- **Size:** in quick mode, a tile map with 68,727 holes, and a ring, a frame and a strip of a million corners, each took under 1.5 s. In thorough mode, a frame of a million corners took 18 ms with skipping, and shapes of 150 corners with one hole or five took about 2 s at most.
- README.md's three examples give the answers that it shows.

### For the owner to decide
Neither is a bug, since README.md warns of both and the ticket for holes allows them. This is what they can cost.

1. **With several holes, thorough can be well above the fewest.** On small random shapes with 2 or 3 holes, it missed the fewest in 11% of calls, nearly always by one piece. Is that close enough?
   - The worst was the outline (12,0) (24,12) (12,12) (0,0) with the holes (5,2) (12,7) (10,7) (8,7) and (17,7) (13,5) (14,6) (15,7) (17,8), under no limit. Both modes give 11 pieces, where 8 is the fewest. With x and y swapped, both give 8.
   - A looser limit can give more pieces. The outline (3,0) (12,3) (8,12) (0,10) with the holes (8,9) (9,4) (10,7) and (6,3) (7,2) (3,2) gives 9 pieces under a limit of 4, but 10 with no limit.
2. **With one hole, thorough can take minutes at a few hundred corners,** a size that the comment on `Mode` says it suits. A round outline of 300 corners, with a round hole of 100 and a tenth of the radius, took 42 s under a limit of 8. Under a limit of 4 it took over 6 minutes, which is longer than any time that README.md gives for holes. Should callers be told to keep such shapes to about 150 corners?
