# Notes

## Open questions about the spec
None.

## Rules that must always hold
The *solid* is my polygon less its holes, if it has any.

1. No piece has a dent, and none is flat. Each goes round once, the way that my outline does.
2. No piece has more corners than my limit.
3. The pieces cover the solid exactly once, and no part of any hole. Their areas add up to exactly the outline's less the holes'.
4. Each cut joins two corners through the solid, touches nothing else, and is a side of the two pieces that it names. The number of cuts is the number of pieces, plus the number of holes, less one.
5. A convex polygon within the limit comes back whole, unless it has a hole.
6. The thorough mode never gives more pieces than the quick mode. With no hole or one, it gives the fewest that cuts can. With several, some of its cuts, one for each hole, tie every hole to the outline, and no split that keeps those has fewer pieces.
7. Neither mode leaves a cut that neither a dent nor the limit needs, even one that reaches a hole.
8. Every valid shape is split, however large its coordinates, and any other is refused with a reason that's true. A shape is valid if its outline and holes are simple polygons, and each hole is strictly inside the outline and apart from every other.
9. An empty list of holes gives the same answer as none.
10. If I ask to skip straight corners, a corner is skipped just if its own ring goes exactly straight on there. No piece or cut names one, and the rest keep my numbering. The shape is split as if they had been left out, so in rules 2 and 4 to 7 a corner is one that's kept.
11. With one hole, a dozen dents or fewer, and no limit below the number of kept corners, the thorough mode splits about a thousand corners in a few seconds at most, however the shape is turned or numbered. No shape is refused for its size.

## Other rules
- If a shape has several faults, only one is reported.
- The same input always gives the same answer. Which of several equally good answers that is, and the order of its pieces and cuts, isn't promised.
- Skipping straight corners doesn't change which shapes are refused, or the reason, which may name a straight corner. A ring that doubles back or repeats a corner isn't going straight on, so it's still refused.
