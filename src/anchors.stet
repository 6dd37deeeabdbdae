// Finds the best tie for a solid's only hole, by solving the ring that each would make.
//
// That ring is the hole's path, and then a lap of the outline from the anchor. With two laps laid
// end to end, each anchor's is a window on them. The window slides back a corner at a time, so the
// outline's own spans are solved just once, and only those from the hole are solved for each
// anchor. An unused corner is no anchor and starts no chain, so with few dents that's little work.
//
// A tie that crosses or touches something needs no test, since its ring has no split.

part of thorough

// The hole's path goes from its tip and back to it. Returns a corner of the outline, or none
// if no tie leads to a split.
pub fn best_anchor(
  outline: Polygon,
  outline_roles: [Role],
  hole: [Point],
  hole_roles: [Role],
  limit: Int,
) -> Int? {
  require limit >= 3 and hole.size > 0
  require outline_roles.size == outline.points.size and hole_roles.size == hole.size
  claim if result is some(anchor) { 0 <= anchor < outline.points.size }

  // The hole is only here to leave room for itself before any window.
  laps = hole + outline.points + outline.points
  lap_roles = hole_roles + outline_roles + outline_roles
  var window = Polygon(laps, outline.is_counterclockwise)
  var spans_to = List.filled(laps.size, List<Span>()), counts = List<(Int, Int)>()
  for low in reverse hole.size..laps.size - 1 {
    // The table has only the outline's own spans, and just those that are in the window.
    invariant are_solved(window, limit, spans_to) and start_from(low, spans_to)
    invariant window.is_counterclockwise == outline.is_counterclockwise
    invariant window.points == laps[..min(low + outline.points.size + 1, laps.size)]

    spec wider = window
    end = min(low + outline.points.size + 1, laps.size)
    window = Polygon(laps[..end], outline.is_counterclockwise)
    proof stay_solved(wider, window, limit, low, spans_to)
    spans_to.truncate(end)
    solve_spans_from(window, lap_roles, limit, low, edit spans_to)

    anchor = low - hole.size
    if anchor >= outline.points.size or laps[low] >= hole[0] or lap_roles[low] == :unused {
      continue
    }

    points = laps[..anchor] + hole + laps[low..end]
    tied = Polygon(points, outline.is_counterclockwise)
    tied_roles = lap_roles[..anchor] + hole_roles + lap_roles[low..end]
    proof stay_solved(window, tied, limit, low, spans_to)
    count = fewest_from(tied, tied_roles, limit, anchor, low, edit spans_to)
    proof stay_solved(tied, window, limit, low, spans_to)
    counts.push((count else continue, anchor))
  }

  (try counts.min()).1
}

// Returns the fewest pieces of the ring from `start` to the last corner, given the spans from
// `solved` on. It leaves just those in the table.
fn fewest_from(
  polygon: Polygon,
  role_of: [Role],
  limit: Int,
  start: Int,
  solved: Int,
  edit spans_to: List<List<Span>>,
) -> Int? {
  require limit >= 3 and 0 <= start < solved < polygon.points.size <= role_of.size
  proved require are_solved(polygon, limit, spans_to)
  claim are_solved(polygon, limit, spans_to) and start_from(solved, spans_to)

  for low in reverse start..solved {
    solve_spans_from(polygon, role_of, limit, low, edit spans_to)
  }

  count = spans_to[polygon.points.size - 1].first_where(span => span.low == start)?.pieces
  for edit spans in spans_to { spans.retain(span => span.low >= solved) }
  count
}
