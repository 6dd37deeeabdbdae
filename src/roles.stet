// Says which cuts the thorough mode needn't try. There are only any if no piece could break the
// limit, since otherwise the limit may need any cut.

import ./solid { Solid }

// What part a corner can play in a cut.
pub type Role =
  | hub      // A cut may join it to any other corner.
  | landing  // A cut may only join it to a hub.
  | unused   // No cut has to end there.

// A cut with no dent at either end could be removed, so no best split has one.
pub fn of(solid: Solid, limit: Int) -> List<Role> {
  claim result.size == solid.polygon.points.size

  size = solid.polygon.points.size
  List.filled_by(size, corner => {
    if limit < size or solid.has_dent_at(corner) { Role.hub } else { Role.landing }
  })
}

// Leaves just the landings that some best split makes do with. That split needn't keep any given
// cut, so this is for choosing a tie, and not for the search that keeps one.
//
// Take any best split, and carry on one side of each dent as a ray. Of the angles at the dent, only
// the one that holds the ray can pass 180°. Swing each cut that bounds it toward the ray, a corner
// of that piece at a time, until it ends at a dent or at the piece's side that the ray meets.
// - If that's a side of the solid, the cut lands at one of its ends, and can stay there.
// - If it's a cut, it has a dent at one end, so the angle has at most one cut that lands elsewhere.
//
// Now slide the cuts at each other landing on along their ring, together. Nothing can stop them but
// a line along a dent's side, or through two dents.
pub fn with_few_landings(solid: Solid, limit: Int) -> List<Role> {
  claim result.size == solid.polygon.points.size

  size = solid.polygon.points.size
  role_of = of(solid, limit)
  hubs = List.filled_by(size, corner => corner).filter(corner => role_of[corner] == :hub)

  // So many lines would take long to follow, and would leave few corners unused.
  if hubs.size > size.isqrt() { return role_of }

  var stops = Set<Int>()
  for i, dent in hubs {
    for other in hubs[..i] { stops.extend(sides_at_line(solid, other, dent)) }
    for neighbor in [solid.rings.previous(dent), solid.rings.next(dent)] {
      for side in sides_at_line(solid, neighbor, dent) {
        stops.extend([side, solid.rings.next(side)])
      }
    }
  }

  List.filled_by(size, corner => {
    if role_of[corner] == :hub or stops.has(corner) { role_of[corner] } else { Role.unused }
  })
}

// Returns the sides that cross, reach or leave the line through two corners. Each is named by the
// corner that it starts at.
fn sides_at_line(solid: Solid, a: Int, b: Int) -> List<Int> {
  proved require solid.polygon.has_all([a, b])
  claim solid.polygon.has_all(result)

  turns = List.filled_by(solid.polygon.points.size, corner => solid.polygon.turn(a, b, corner))
  List
    .filled_by(turns.size, side => side)
    .filter(side => turns[side] != turns[solid.rings.next(side)])
}
