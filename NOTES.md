# Notes

## Open questions about the spec
- **Does a straight corner (180°) count toward the limit?** We say yes. It isn't a dent, and a piece lists every corner on its outline, so the limit bounds the length of the list that an engine is given. A caller who doesn't want them counted can drop them first.
- **How small is a "small input" for the thorough mode?** The spec gives no number, so nothing is refused for its size, and the mode never falls back to a quick answer that might not be the fewest. README.md gives timings.
- **May an outline touch itself, or repeat its first corner at the end?** We say no, since it isn't then a simple polygon, and an index for that place would be ambiguous.

## Rules that must always hold
1. No piece has a dent, and none is flat. Each goes round once, the way that my polygon does.
2. No piece has more corners than my limit.
3. The pieces make up my polygon: their areas add up to its area exactly, and each cut is a diagonal that the two pieces it names both have as a side. There is one cut fewer than there are pieces.
4. A convex polygon within the limit comes back whole.
5. The thorough mode gives the fewest pieces that diagonals can, and so never more than the quick mode.
6. The quick mode leaves no cut that neither a dent nor the limit needs.
7. Every simple polygon is split, however large its coordinates, and any other outline is refused with a reason that's true.

## Other rules
- If an outline has several faults, only one is reported.
- The same input always gives the same answer. Which of several equally good answers that is, and the order of its pieces and cuts, isn't promised.
