// Opens a solid into a single ring, which the thorough mode's search can split.
//
// A hole's tip is a dent, and both of its sides lead right. So in any split, some cut leads left
// from it, to the outline or to a hole that starts further left. One such cut for each hole *ties*
// them all to the outline. The tie's other end is its *anchor*.

import ./partition { Cut }
import ./polygon { Polygon }
import ./solid { Solid }

pub data Tie { tip: Int, anchor: Int }

pub spec fn Tie.is_within(self, solid: Solid) -> Bool {
  0 <= @tip < solid.polygon.points.size and 0 <= @anchor < solid.polygon.points.size
}

// Every tip has an anchor, as argued above, but that isn't proved.
pub fn no_anchor_found() -> never { panic("no anchor was found for a hole's tie") }

// Returns a tie for each hole, from left to right, given the cuts of a split.
pub fn among(solid: Solid, cuts: [Cut]) -> List<Tie> {
  proved require every cut in cuts { solid.polygon.has_all([cut.from, cut.to]) }
  claim every tie in result { tie.is_within(solid) }

  points = solid.polygon.points
  solid.tips().map(stop => {
    tip = stop.corner
    neighbors = cuts.filter_map(cut => {
      if cut.from == tip { some(cut.to) } else if cut.to == tip { some(cut.from) } else { none }
    })

    anchor = neighbors.first_where(corner => points[corner] < points[tip]) else no_anchor_found()
    Tie { tip, anchor }
  })
}

// Follows the outline, with a detour along each tie, round its hole and back. The ties have to be
// in order from left to right, so that each one's anchor is already on the ring.
pub fn ring_along(solid: Solid, ties: [Tie]) -> List<Int> {
  proved require every tie in ties { tie.is_within(solid) }
  claim result.size >= 3 and solid.polygon.has_all(result)

  var ring = List.filled_by(solid.rings.sizes[0], corner => corner)
  for tie in ties {
    at = List.filled_by(ring.size, i => i).first_where(i => {
      ring[i] == tie.anchor and looks_at(solid.polygon, ring, i, tie.tip)
    }) else no_anchor_found()

    ring.replace_range(at, at, [tie.anchor] + round_hole(solid, tie.tip))
  }

  ring
}

// Returns a hole's corners as pieces follow them, from its tip and back to it.
pub fn round_hole(solid: Solid, tip: Int) -> List<Int> {
  proved require 0 <= tip < solid.polygon.points.size
  claim result.size > 0 and solid.polygon.has_all(result)

  var path: List<Int> = [tip], corner = tip
  for _ in 0..solid.rings.sizes[solid.rings.ring_of(tip)] {
    corner = solid.after(corner)
    path.push(corner)
  }

  path
}

// Whether the target is within the ring's angle at this position. A corner with ties is on the ring
// several times, with a part of its angle at each.
fn looks_at(polygon: Polygon, ring: [Int], at: Int, target: Int) -> Bool {
  proved require polygon.has_all(ring) and 0 <= at < ring.size and 0 <= target < polygon.points.size

  (before, corner, after) =
    (ring[(at - 1).floor_mod(ring.size)], ring[at], ring[(at + 1) % ring.size])
  clears_before = polygon.turn(before, corner, target) > 0
  clears_after = polygon.turn(corner, after, target) > 0
  if polygon.is_dent(before, corner, after) {
    clears_before or clears_after
  } else {
    clears_before and clears_after
  }
}
