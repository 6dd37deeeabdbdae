// Finds the best tie for a solid's only hole, by solving the ring that each would make.
//
// That ring is the hole's path, and then a lap of the outline from the anchor. With two laps laid
// end to end, each anchor's is a window on them. The window slides back a corner at a time, so the
// outline's own spans are solved just once, and only those from the hole are solved for each
// anchor.
//
// A tie that crosses or touches something needs no test, since its ring has no split.

part of thorough

// The hole's path goes from its tip and back to it. Returns a corner of the outline.
pub fn best_anchor(outline: Polygon, hole: [Point], limit: Int) -> Int {
  require limit >= 3 and hole.size > 0

  // The hole is only here to leave room for itself before any window.
  laps = hole + outline.points + outline.points
  var spans_to = List.filled(laps.size, List<Span>()), counts = List<(Int, Int)>()
  for low in reverse hole.size..laps.size - 1 {
    end = min(low + outline.points.size + 1, laps.size)
    spans_to.truncate(end)
    solve_spans_from(Polygon(laps[..end], outline.is_counterclockwise), limit, low, edit spans_to)

    anchor = low - hole.size
    if anchor >= outline.points.size or laps[low] >= hole[0] { continue }
    tied = laps[..anchor] + hole + laps[low..end]
    polygon = Polygon(tied, outline.is_counterclockwise)
    if fewest_from(polygon, limit, anchor, low, copy spans_to) is some(count) {
      counts.push((count, anchor))
    }
  }

  (counts.min() else no_split_found()).1
}

// The fewest pieces of the ring from `start` to the last corner, given the spans from `solved` on.
fn fewest_from(
  polygon: Polygon,
  limit: Int,
  start: Int,
  solved: Int,
  take spans_to: List<List<Span>>,
) -> Int? {
  require limit >= 3 and 0 <= start < solved < polygon.points.size

  for low in reverse start..solved { solve_spans_from(polygon, limit, low, edit spans_to) }
  spans_to[polygon.points.size - 1].first_where(span => span.low == start)?.pieces
}
