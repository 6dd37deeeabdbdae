// Says which cuts the thorough mode needn't try. That only helps if no piece could break the limit,
// since otherwise the limit may need any cut.

import ./solid { Solid }

// What part a corner can play in a cut.
pub type Role =
  | hub      // A cut may join it to any other corner.
  | landing  // A cut may only join it to a hub.

// A cut with no dent at either end could be removed, so no best split has one.
pub fn of(solid: Solid, limit: Int) -> List<Role> {
  claim result.size == solid.polygon.points.size

  size = solid.polygon.points.size
  List.filled_by(size, corner => {
    if limit < size or solid.has_dent_at(corner) { Role.hub } else { Role.landing }
  })
}
