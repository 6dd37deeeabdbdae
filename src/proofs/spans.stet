// What the thorough mode's tables hold, and why the pieces that it takes from them fit together.

part of thorough

spec fn are_solved(polygon: Polygon, limit: Int, spans_to: [List<Span>]) -> Bool {
  spans_to.size == polygon.points.size and every high, spans in spans_to {
    every span in spans { span.is_solved(polygon, limit, high) }
  }
}

spec fn Span.is_solved(self, polygon: Polygon, limit: Int, high: Int) -> Bool {
  0 <= @low
    and 0 <= @pieces < high - @low
    and (high == @low + 1
      or (polygon.is_piece(@chain, limit)
        and (@chain[0], @chain[@chain.size - 1]) == (@low, high)
        and are_cuts_of(@chain, @cuts)))
}

spec fn start_from(low: Int, spans_to: [List<Span>]) -> Bool {
  every spans in spans_to {
    every span in spans { span.low >= low }
  }
}

// Spans don't depend on the corners before them or after them.
proof fn stay_solved(
  old_one: Polygon,
  new_one: Polygon,
  limit: Int,
  low: Int,
  spans_to: [List<Span>],
) {
  require are_solved(old_one, limit, spans_to), 0 <= low, start_from(low, spans_to)
  require new_one.is_counterclockwise == old_one.is_counterclockwise
  require new_one.points.size <= old_one.points.size
  require every i in low..new_one.points.size { new_one.points[i] == old_one.points[i] }
  claim are_solved(new_one, limit, spans_to[..new_one.points.size])

  prove every high in 0..new_one.points.size {
    every span in spans_to[high] { span.is_solved(new_one, limit, high) }
  } by {
    if high != span.low + 1 {
      outline.is_convex_elsewhere(old_one.outline(), span.chain, new_one.outline(), span.chain)
    }
  }
}

// The chains that start at `low` and end before `high` are sound.
spec fn are_chains(
  polygon: Polygon,
  limit: Int,
  low: Int,
  high: Int,
  chains_to: [List<Chain>],
) -> Bool {
  chains_to.size == polygon.points.size and are_linked(high, chains_to) and every end in 0..high {
    every chain in chains_to[end] { chain.runs(polygon, limit, low, end) }
  }
}

spec fn Chain.runs(self, polygon: Polygon, limit: Int, start: Int, end: Int) -> Bool {
  @arc.runs(polygon.outline(), start, end)
    and 0 <= @room <= limit - @arc.corners.size
    and 0 <= @pieces <= end - start + 1 - @arc.corners.size
}

spec fn are_linked(high: Int, chains_to: [List<Chain>]) -> Bool {
  high <= chains_to.size and every end in 0..high {
    every chain in chains_to[end] { chain.is_linked(end, chains_to) }
  }
}

// The chain is a single side, or is one corner longer than the one that it was grown from.
spec fn Chain.is_linked(self, end: Int, chains_to: [List<Chain>]) -> Bool {
  before = @arc.before_end
  if not (0 <= before < end < chains_to.size) { return false }
  path = @arc.corners
  if path.size < 2 or path[path.size - 2] != before or path[path.size - 1] != end { return false }
  index = @grown_from else return path.size == 2
  0 <= index < chains_to[before].size
    and chains_to[before][index].arc.corners == path[..path.size - 1]
}

// These are the sides of the path that skip corners, from its end back.
spec fn are_cuts_of(path: [Int], cuts: [Diagonal]) -> Bool {
  opaque
  path.size > 0
    and descend(cuts, path[0], path[path.size - 1])
    and (every cut in cuts { avoids(path, cut.low, cut.high) })
    and every i in 1..path.size { is_side_or_in(cuts, path[i - 1], path[i]) }
}

// The diagonals are within low..=high, and each ends before the earlier ones start.
spec fn descend(cuts: [Diagonal], low: Int, high: Int) -> Bool {
  (every cut in cuts { low <= cut.low < cut.high - 1 < high }) and every j in 0..cuts.size {
    every i in 0..j { cuts[j].high <= cuts[i].low }
  }
}

spec fn is_side_or_in(cuts: [Diagonal], low: Int, high: Int) -> Bool {
  high == low + 1 or any cut in cuts { cut.low == low and cut.high == high }
}

// The chosen pieces fit together, but for a gap beyond each pending diagonal.
spec fn is_gathering(size: Int, chosen: [Base], pending: [Diagonal]) -> Bool {
  opaque

  claim if result { descend(pending, 0, size - 1) }

  descend(pending, 0, size - 1)
    and are_apart(chosen)
    and is_covered(chosen, pending, 0, size - 1)
    and every base in chosen {
      base.is_within(size)
        and (every cut in pending { avoids(base.piece, cut.low, cut.high) })
        and every i in 1..base.piece.size {
          is_covered(chosen, pending, base.piece[i - 1], base.piece[i])
        }
    }
}

spec fn is_covered(chosen: [Base], pending: [Diagonal], low: Int, high: Int) -> Bool {
  has_base(chosen, low, high) or is_side_or_in(pending, low, high)
}

proof fn gathers_one_more(
  size: Int,
  chosen: [Base],
  pending: [Diagonal],
  base: Base,
  cuts: [Diagonal],
) {
  spec last = pending.size - 1

  require is_gathering(size, chosen, pending), last >= 0
  require pending[last].low == base.low, pending[last].high == base.high
  require base.is_within(size), are_cuts_of(base.piece, cuts)

  claim is_gathering(size, chosen + [base], pending[..last] + cuts)
  claim every cut in cuts {
    base.low <= cut.low and cut.high <= base.high and cut.high - cut.low < base.high - base.low
  }

  prove base.low < base.piece[1] < base.high
  prove descend(cuts, base.low, base.high)
  prove every other in chosen { avoids(other.piece, base.low, base.high) }
  prove every cut in pending[..last] + cuts { avoids(base.piece, cut.low, cut.high) }
}
