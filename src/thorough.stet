// The thorough mode, which finds the fewest pieces by dynamic programming. It's Keil's method,
// extended to a limit on corners and to corners that line up.
//
// A *span* is the part of the polygon that a diagonal from `low` to `high` cuts off. In any split
// of it, one piece has that diagonal as a side. Its other sides are a *chain* from low to high, and
// each cuts off a shorter span, which is already solved. Chains are grown a side at a time.
//
// Of the chains between two corners, only those that cut off the fewest pieces are kept. A worse
// one costs at least one piece more, and for that we can close a best one and start afresh.
//
// Nothing tests whether a diagonal stays inside the polygon. Convex pieces that all run the same
// way, and whose outlines add up to a simple polygon's, can't overlap or stick out. So a span whose
// diagonal leaves the polygon may be solved, but can never be part of the answer.

import ./arc { Arc }
import ./partition { Diagonal }
import ./polygon { Polygon }
import ./quick

// The best split of a span. A side of the polygon is a span with no pieces.
type Span {
  low: Int,
  pieces: Int,
  cuts: List<Diagonal>,  // Only those in its chain. The rest are in the spans that they cut off.
}

type Chain {
  arc: Arc,
  room: Int,         // How many more corners it can take.
  pieces: Int,       // How many pieces its sides cut off.
  grown_from: Int?,  // An index among the chains that end at before_end.
}

spec fn are_spans(spans_to: [List<Span>]) -> Bool {
  every high, spans in spans_to {
    every span in spans { 0 <= span.low < high }
  }
}

spec fn are_chains(polygon: Polygon, low: Int, end: Int, chains: [Chain]) -> Bool {
  every chain in chains { chain.arc.runs(polygon.outline(), low, end) }
}

// Keeps the quick mode's answer unless there's a better one.
pub fn diagonals(polygon: Polygon, limit: Int) -> List<Diagonal> {
  claim result.size <= quick.diagonals(polygon, limit).size
  claim if polygon.is_one_piece(limit) { result.is_empty() }

  first_try = quick.diagonals(polygon, limit)
  if first_try.size <= fewest_conceivable_cuts(polygon, limit) { return first_try }

  best = search(polygon, limit)
  if best.size < first_try.size { best } else { first_try }
}

// A cut mends two dents at most. The polygon holds size - 2 triangles, and a piece limit - 2.
fn fewest_conceivable_cuts(polygon: Polygon, limit: Int) -> Int {
  size = polygon.points.size
  var dents = 0
  for corner in 0..size {
    if polygon.has_dent_at(corner) { dents += 1 }
  }

  max(dents.ceil_div(2), (size - 2).ceil_div(limit - 2) - 1)
}

fn search(polygon: Polygon, limit: Int) -> List<Diagonal> {
  size = polygon.points.size
  var spans_to = List.filled(size, List<Span>())
  for low in reverse 0..size - 1 {
    invariant spans_to.size == size and are_spans(spans_to)

    solve_spans_from(polygon, limit, low, edit spans_to)
  }

  var chosen = List<Diagonal>(), pending: List<Diagonal> = [Diagonal { low: 0, high: size - 1 }]
  while pending.pop() is some(diagonal) {
    span = spans_to[diagonal.high].first_where(span => span.low == diagonal.low)
      else panic("every simple polygon can be split")
    chosen.extend(span.cuts)
    pending.extend(span.cuts)
  }

  chosen
}

// Adds the spans that start at `low`, given those that start later.
fn solve_spans_from(polygon: Polygon, limit: Int, low: Int, edit spans_to: List<List<Span>>) {
  proved require 0 <= low and spans_to.size == polygon.points.size and are_spans(spans_to)
  claim spans_to.size == polygon.points.size and are_spans(spans_to)

  size = polygon.points.size
  var chains_to = List.filled(size, List<Chain>())
  for high in low + 1..size {
    invariant spans_to.size == size and are_spans(spans_to)
    invariant every end, chains in chains_to { are_chains(polygon, low, end, chains) }

    chains_to[high] = best_chains(polygon, low, high, spans_to[high], chains_to)
    span = if high == low + 1 {
      Span { low, pieces: 0, cuts: [] }
    } else {
      chain = chains_to[high].first_where(chain => not chain.arc.is_flat) else continue
      Span { low, pieces: chain.pieces + 1, cuts: cuts_in(chain, high, chains_to) }
    }

    // The span's diagonal can also be the first side of another piece.
    chains_to[high].push(Chain {
      arc: Arc.of_one_side(low, high),
      room: limit - 2,
      pieces: span.pieces,
      grown_from: none,
    })

    spans_to[high].push(span)
  }
}

// Returns the chains from low to high that are worth keeping, of those with two sides or more. The
// last side is that of one of `last_spans`.
fn best_chains(
  polygon: Polygon,
  low: Int,
  high: Int,
  last_spans: [Span],
  chains_to: [List<Chain>],
) -> List<Chain> {
  proved require high < polygon.points.size and every span in last_spans { span.low < high }
  proved require every end, chains in chains_to { are_chains(polygon, low, end, chains) }
  claim are_chains(polygon, low, high, result)

  // Room for more corners than are left is no advantage, and counting it would keep more chains.
  corners_left = polygon.points.size - 1 - high
  var best = List<Chain>()
  for span in last_spans {
    end = span.low
    for index, chain in chains_to[end] {
      pieces = chain.pieces + span.pieces
      if best.first() is some(rival) and rival.pieces < pieces { continue }
      if chain.room == 0 { continue }
      arc = chain.arc.grown(polygon, low, end, high) else continue

      keep_if_useful(edit best, Chain {
        arc,
        room: min(chain.room - 1, corners_left),
        pieces,
        grown_from: index,
      })
    }
  }

  best
}

fn keep_if_useful(edit chains: List<Chain>, chain: Chain) {
  if chains.any(other => other.is_as_good_as(chain)) { return }
  chains.retain(other => not chain.is_as_good_as(other))
  chains.push(chain)
}

// Compares chains with the same ends. The diagonals at a corner fan out in the order of their
// indexes, so those say which chain makes the narrower angle, and has more scope to grow.
fn Chain.is_as_good_as(self, other: Chain) -> Bool {
  if @pieces != other.pieces { return @pieces < other.pieces }
  @room >= other.room
    and @arc.after_start >= other.arc.after_start
    and @arc.before_end <= other.arc.before_end
}

// Returns the sides of a chain that aren't sides of the polygon.
fn cuts_in(whole: Chain, whole_end: Int, chains_to: [List<Chain>]) -> List<Diagonal> {
  var cuts = List<Diagonal>(), chain = whole, end = whole_end
  loop {
    if end > chain.arc.before_end + 1 {
      cuts.push(Diagonal { low: chain.arc.before_end, high: end })
    }

    index = chain.grown_from else return cuts
    end = chain.arc.before_end
    chain = chains_to[end][index]
  }
}
