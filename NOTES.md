# Notes

## Rules that must always hold
The *solid* is my polygon less its holes. An empty list of holes is the same as none.

1. No piece has a dent, is flat or has more corners than my limit. Each goes round once, the way that my outline does.
2. The pieces cover the solid exactly once, and no part of any hole. Their areas add up to exactly the outline's less the holes'.
3. Each cut joins two corners through the solid, touches nothing else, and is a side of the two pieces that it names. The number of cuts is the number of pieces, plus the number of holes, less one.
4. Neither mode leaves a cut that neither a dent nor the limit needs, even one that reaches a hole. So a convex polygon that's within the limit and has no hole comes back whole.
5. The thorough mode never gives more pieces than the quick mode. With no hole or one, it gives the fewest that cuts can. With several, some of its cuts, one for each hole, tie every hole to the outline, and no split that keeps those has fewer pieces.
6. Every valid shape is split, whatever its size and however large its coordinates. A shape is valid if its outline and holes are simple polygons, and each hole is strictly inside the outline and apart from every other. Any other shape is refused for a reason that's true, and that's the same whether or not I skip straight corners.
7. If I ask to skip straight corners, a corner is skipped just if its own ring goes exactly straight on there. No piece or cut names one, and the rest keep my numbering. The shape is split as if they had been left out, so in rules 1 and 3 to 5 a corner is one that's kept.
8. With one hole, a dozen dents or fewer, and no limit below the number of kept corners, the thorough mode splits about a thousand corners in a few seconds at most, however the shape is turned or numbered.
9. With an empty cache, adding the package takes at most a quarter longer than commit ef12a5b does on the same machine. That comes before writing a step only once.

## Other rules
- If a shape has several faults, only one is reported.
- The same input always gives the same answer. Which of several equally good answers that is, and the order of its pieces and cuts, isn't promised.
