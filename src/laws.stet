// The claims that compare one call with another.

part of convex

// The thorough mode never gives more pieces than the quick one, in either call.
pub proof fn thorough_is_never_worse(corners: [Point], max_corners: CornerLimit?) {
  claim every skip: Bool {
    if split(corners, :quick, max_corners, skip) returns quickly
        and split(corners, :thorough, max_corners, skip) returns thoroughly {
      thoroughly.pieces.size <= quickly.pieces.size
    }
  }

  claim every holes: [List<Point>] {
    every skip: Bool {
      if split_with_holes(corners, holes, :quick, max_corners, skip) returns quickly
          and split_with_holes(corners, holes, :thorough, max_corners, skip) returns thoroughly {
        thoroughly.pieces.size <= quickly.pieces.size
      }
    }
  }
}

// To skip straight corners gives just the answer that leaving them out does, renumbered.
pub proof fn skipping_is_leaving_out(
  corners: [Point],
  holes: [List<Point>],
  kept_outline: [Point],
  kept_holes: [List<Point>],
  mode: Mode,
  max_corners: CornerLimit?,
) {
  spec all = corners + holes.flat_map(hole => hole)
  spec ring_sizes = [corners.size] + holes.map(hole => hole.size)
  spec kept = kept_corners(all, ring_sizes)
  spec kept_points = kept_outline + kept_holes.flat_map(hole => hole)

  require [kept_outline.size] + kept_holes.map(hole => hole.size) == kept_counts(all, ring_sizes)
  require every i, corner in kept { kept_points.get(i) == all.get(corner) }

  claim if split_with_holes(kept_outline, kept_holes, mode, max_corners) returns plain
      and split_with_holes(corners, holes, mode, max_corners, true) returns answer {
    is_renumbered(plain, kept, answer)
  }

  prove kept_holes.size == holes.size
  if holes.is_empty() {
    prove all == corners and ring_sizes == [corners.size] and kept_points == kept_outline
    prove if Kept.new(corners, [corners.size]) returns left {
      left.points == kept_outline and left.sizes == [kept_outline.size]
    }

    prove if split(kept_outline, mode, max_corners) returns plain
        and split(corners, mode, max_corners, true) returns answer {
      is_renumbered(plain, kept, answer)
    }
  } else {
    prove if as_one_list(corners, holes) returns whole
        and Kept.new(whole.0, whole.1) returns left
        and as_one_list(kept_outline, kept_holes) returns given {
      left.indexes == kept and left.points == given.0 and left.sizes == given.1
    }
  }
}

// A shape that's refused with `skip_straight` is refused without it, for the same reason.
pub proof fn skipping_adds_no_refusal(
  corners: [Point],
  holes: [List<Point>],
  mode: Mode,
  max_corners: CornerLimit?,
) {
  claim if split_with_holes(corners, holes, mode, max_corners, true) fails NotSimple(fault) {
    split_with_holes(corners, holes, mode, max_corners) fails NotSimple(same) and same == fault
  }

  claim if split_with_holes(corners, holes, mode, max_corners, true) fails BadHole(fault) {
    split_with_holes(corners, holes, mode, max_corners) fails BadHole(same) and same == fault
  }

  prove if split(corners, mode, max_corners, true) fails fault {
    split(corners, mode, max_corners) fails same and same == fault
  }
}
