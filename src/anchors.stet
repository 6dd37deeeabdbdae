// Finds the best tie for a solid's only hole, by solving the ring that each would make.
//
// That ring is the hole's path, and then a lap of the outline from the anchor. With two laps laid
// end to end, each anchor's is a window on them. The window slides back a corner at a time, so the
// outline's own spans are solved just once, and only those from the hole are solved for each
// anchor. An unused corner is no anchor and starts no chain, so with few dents that's little work.
//
// A tie that crosses or touches something needs no test, since its ring has no split.

part of thorough

// `solid` has all the corners, starting with the outline's. The hole's path lists some, from its
// tip and back to it. Returns a corner of the outline, or none if no tie leads to a split.
pub fn best_anchor(solid: MarkedPolygon, outline_size: Int, hole: [Int], limit: Int) -> Int? {
  require limit >= 3 and hole.size > 0 and 3 <= outline_size <= solid.points.size
  proved require solid.polygon().has_all(hole)
  claim if result is some(anchor) { 0 <= anchor < outline_size }

  // The hole is only here to leave room for itself before any window.
  lap = List.filled_by(outline_size, corner => corner)
  laps = hole + lap + lap
  var window = solid.along(laps)
  var spans_to = List.filled(laps.size, List<Span>()), counts = List<(Int, Int)>()
  for low in reverse hole.size..laps.size - 1 {
    // The table has only the outline's own spans, and just those that are in the window.
    invariant are_solved(window.polygon(), limit, spans_to) and start_from(low, spans_to)
    invariant window.points.size == min(low + outline_size + 1, laps.size)
    invariant every i, point in window.points { point == solid.points[laps[i]] }

    spec wider = window
    end = min(low + outline_size + 1, laps.size)
    window.truncate(end)
    proof stay_solved(wider.polygon(), window.polygon(), limit, low, spans_to)
    spans_to.truncate(end)
    solve_spans_from(window, limit, low, edit spans_to)

    anchor = low - hole.size
    if anchor >= outline_size or window.points[low] >= solid.points[hole[0]] { continue }
    if window.roles[low] == :unused { continue }

    tied = solid.along(laps[..anchor] + hole + laps[low..end])
    proof stay_solved(window.polygon(), tied.polygon(), limit, low, spans_to)
    count = fewest_from(tied, limit, anchor, low, edit spans_to)
    proof stay_solved(tied.polygon(), window.polygon(), limit, low, spans_to)
    counts.push((count else continue, anchor))
  }

  (try counts.min()).1
}

// Returns the fewest pieces of the ring from `start` to the last corner, given the spans from
// `solved` on. It leaves just those in the table.
fn fewest_from(
  marked: MarkedPolygon,
  limit: Int,
  start: Int,
  solved: Int,
  edit spans_to: List<List<Span>>,
) -> Int? {
  require limit >= 3 and 0 <= start < solved < marked.points.size
  proved require are_solved(marked.polygon(), limit, spans_to)
  claim are_solved(marked.polygon(), limit, spans_to) and start_from(solved, spans_to)

  for low in reverse start..solved { solve_spans_from(marked, limit, low, edit spans_to) }

  count = spans_to[marked.points.size - 1].first_where(span => span.low == start)?.pieces
  for edit spans in spans_to { spans.retain(span => span.low >= solved) }
  count
}
