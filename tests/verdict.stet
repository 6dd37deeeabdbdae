// A refusal as a value, which can be compared with another.

import convex { BadHole, Mode, NotSimple, Point }

pub type Verdict = accepted | not_simple(NotSimple) | bad_hole(BadHole)

// The rings are an outline, and then any holes.
pub fn verdict(rings: [List<Point>], mode: Mode = :quick, skip_straight: Bool = false) -> Verdict {
  _ = convex.split_with_holes(rings[0], rings[1..], mode, none, skip_straight) catch e {
    return match e {
      NotSimple(fault) => :not_simple(fault)
      BadHole(fault) => :bad_hole(fault)
    }
  }

  :accepted
}
