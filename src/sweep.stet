// Sweeps a line across an outline from left to right, as Shamos and Hoey do. That finds out whether
// the outline is simple, and which sides lie straight below and above each corner.
//
// Corners with the same x are met from the bottom up, as if the line leaned a little, so vertical
// sides need no case of their own.

import ./geometry { Point, segments_cross, turn }
import ./sweep_line { BlockSize, SweepLine }

// Why an outline isn't a simple polygon. Side i runs from corner i to the next corner.
pub type NotSimple =
  | too_few_corners
  | repeated_corner(Int, Int)  // Two corners, the lower index first.
  | corner_on_side(Int, Int)   // A corner, and the side that it touches.
  | crossing_sides(Int, Int)   // Two sides, the lower index first.

pub NotSimple is Shown {
  fn text(self) -> LogLine {
    match self {
      :too_few_corners => "a polygon needs at least 3 corners"
      :repeated_corner(a, b) => "corners {a} and {b} are in the same place"
      :corner_on_side(corner, side) => "corner {corner} lies on the side after corner {side}"
      :crossing_sides(a, b) => "the sides after corners {a} and {b} cross"
    }
  }
}

// A corner, with the nearest sides below and above it that aren't its own.
pub data Stop { corner: Int, below: Int?, above: Int? }

type Side { index: Int, left: Point, right: Point }

// Returns a stop for each corner, from left to right. The block size only affects the speed.
pub fn sweep(points: [Point], block_size: BlockSize = 128) -> List<Stop> fails NotSimple {
  if points.size < 3 { fail :too_few_corners }

  var line = SweepLine<Side>.new(block_size), stops = List<Stop>()
  for corner in left_to_right(points) { stops.push(pass_corner(edit line, points, corner)) }
  stops
}

fn left_to_right(points: [Point]) -> List<Int> fails NotSimple {
  order = List.filled_by(points.size, corner => corner).sorted_by(corner => points[corner])
  for i in 1..order.size {
    if points[order[i - 1]] == points[order[i]] { fail :repeated_corner(order[i - 1], order[i]) }
  }

  order
}

// Moves the line past a corner. The line holds the sides that it crosses, from the bottom up.
fn pass_corner(edit line: SweepLine<Side>, points: [Point], corner: Int) -> Stop fails NotSimple {
  point = points[corner]
  line.seek(side => turn(side.left, side.right, point) > 0)
  while line.above() is some(side) and turn(side.left, side.right, point) == 0 {
    if side.right != point { fail :corner_on_side(corner, side.index) }
    line.remove_above()
  }

  // The first two sides to cross are neighbors on the line before they do, so it's enough to test
  // each pair that becomes neighbors.
  below = line.below()
  above = line.above()
  var upper = above
  for side in starting_sides(points, corner) {
    refuse_crossing(side, upper)
    line.insert_above(side)
    upper = side
  }

  refuse_crossing(below, upper)
  Stop { corner, below: below?.index, above: above?.index }
}

// Returns the sides whose left end is this corner, from the top down.
fn starting_sides(points: [Point], corner: Int) -> List<Side> {
  left = points[corner]
  previous = (corner - 1).floor_mod(points.size)
  next = (corner + 1) % points.size
  var sides = [
    Side { index: previous, left, right: points[previous] },
    Side { index: corner, left, right: points[next] },
  ].filter(side => left < side.right)

  if sides is [first, second] and turn(left, first.right, second.right) > 0 { sides.reverse() }
  sides
}

fn refuse_crossing(lower: Side?, upper: Side?) fails NotSimple {
  if lower is some(a) and upper is some(b) and segments_cross(a.left, a.right, b.left, b.right) {
    fail :crossing_sides(min(a.index, b.index), max(a.index, b.index))
  }
}
