# Notes

## Open questions about the spec
- **Does a straight corner (180°) count toward the limit?** We say yes. It isn't a dent, and a piece lists every corner on its outline, so the limit bounds the length of the list that an engine is given. A caller who doesn't want them counted can drop them first.
- **How small is a "small input" for the thorough mode?** The spec gives no number, so nothing is refused for its size, and the mode never falls back to a quick answer that might not be the fewest. So a nearly convex polygon under a tight limit takes milliseconds at 100 corners, but minutes at 1,000, as README.md shows. The alternative is to refuse one above a size that the owner picks.
- **May an outline touch itself, or repeat its first corner at the end?** We say no, since it isn't then a simple polygon, and an index for that place would be ambiguous.
- **Do programs in other languages need to import it?** We say no, so only Stet programs can. To mark `split` as an `export fn` would offer it to Python, C and Rust too, and each would then need its own tests and releases.
- **Should thin pieces be avoided?** We say no, since the spec only asks for few pieces. But some collision engines reject slivers. A preference for fatter pieces could only break ties in the thorough mode, which has to give the fewest.

## Rules that must always hold
1. No piece has a dent, and none is flat. Each goes round once, the way that my polygon does.
2. No piece has more corners than my limit.
3. The pieces make up my polygon: their areas add up to its area exactly, and each cut is a diagonal that the two pieces it names both have as a side. There is one cut fewer than there are pieces.
4. A convex polygon within the limit comes back whole.
5. The thorough mode gives the fewest pieces that diagonals can, and so never more than the quick mode.
6. The quick mode leaves no cut that neither a dent nor the limit needs.
7. Every simple polygon is split, however large its coordinates, and any other outline is refused with a reason that's true.

## Other rules
- If an outline has several faults, only one is reported.
- The same input always gives the same answer. Which of several equally good answers that is, and the order of its pieces and cuts, isn't promised.
