// The thorough mode, which finds the fewest pieces by dynamic programming. It's Keil's method,
// extended to a limit on corners and to corners that line up.
//
// A *span* is the part of the polygon that a diagonal from `low` to `high` cuts off. In any split
// of it, one piece has that diagonal as a side. Its other sides are a *chain* from low to high, and
// each cuts off a shorter span, which is already solved. Chains are grown a side at a time.
//
// Of the chains between two corners, only those that cut off the fewest pieces are kept. A worse
// one costs at least one piece more, and for that we can close a best one and start afresh.
//
// Nothing tests whether a diagonal stays inside the polygon. Convex pieces that all run the same
// way, and whose outlines add up to a simple polygon's, can't overlap or stick out. So a span whose
// diagonal leaves the polygon may be solved, but can never be part of the answer. The same goes for
// the ring that ties.stet makes of a solid with holes.

part anchors, proofs/spans

import ./arc { Arc }
import ./outline { rises }
import ./plan { Base, are_apart, avoids, has_base, is_plan }
import ./polygon { Polygon }
import ./quick
import ./roles { MarkedPolygon }
import ./solid { Solid }

data Diagonal { low: Int, high: Int }

// The best split of a span. A side of the polygon is a span with no pieces.
type Span {
  low: Int,
  pieces: Int,
  cuts: List<Diagonal>,  // Only those in its chain. The rest are in the spans that they cut off.
  chain: ProofOnly<List<Int>>,
}

fn Span.of_side(low: Int, high: Int) -> Span {
  Span { low, pieces: 0, cuts: [], chain: proof_only([low, high]) }
}

type Chain {
  arc: Arc,
  room: Int,         // How many more corners it can take.
  pieces: Int,       // How many pieces its sides cut off.
  grown_from: Int?,  // An index among the chains that end at its last corner but one.
}

// Keeps the quick mode's answer unless there's a better one.
pub fn bases(solid: Solid, limit: Int) -> List<Base> {
  require limit >= 3
  claim is_plan(solid.polygon, limit, result)
  claim result.size <= quick.bases(solid, limit).size
  claim if solid.polygon.is_one_piece(limit) { result.size == 1 }

  first_try = quick.bases(solid, limit)
  if first_try.size - 1 <= fewest_conceivable_cuts(solid, limit) { return first_try }

  best = search(roles.of(solid, limit), limit)
  if best.size < first_try.size { best } else { first_try }
}

// A cut mends two dents at most. The solid holds size - 2 triangles, and two more for each hole,
// and a piece holds limit - 2.
pub fn fewest_conceivable_cuts(solid: Solid, limit: Int) -> Int {
  require limit >= 3

  size = solid.polygon.points.size
  var dents = 0
  for corner in 0..size {
    if solid.has_dent_at(corner) { dents += 1 }
  }

  holes = solid.hole_count()
  max(dents.ceil_div(2), (size - 2 + 2 * holes).ceil_div(limit - 2) + holes - 1)
}

pub fn search(marked: MarkedPolygon, limit: Int) -> List<Base> {
  require limit >= 3
  claim is_plan(marked.polygon(), limit, result)

  size = marked.points.size
  var spans_to = List.filled(size, List<Span>())
  for low in reverse 0..size - 1 { solve_spans_from(marked, limit, low, edit spans_to) }

  gather(marked.polygon(), limit, spans_to)
}

// Takes the piece that stands on the whole polygon's span, and then those beyond each of its cuts.
fn gather(polygon: Polygon, _limit: Int, spans_to: [List<Span>]) -> List<Base> {
  proved require are_solved(polygon, _limit, spans_to)
  claim is_plan(polygon, _limit, result)

  size = polygon.points.size
  var chosen = List<Base>(), pending: List<Diagonal> = [Diagonal { low: 0, high: size - 1 }]
  while pending.last() is some(next) {
    decreases (size - (pending.last()?.low else size), pending.last()?.high else 0)

    // Once nothing is pending, this says that the chosen pieces fit together.
    invariant is_gathering(size, chosen, pending)

    span = spans_to[next.high].first_where(span => span.low == next.low) else no_split_found()
    base = Base { low: next.low, high: next.high, piece: span.chain }
    proof gathers_one_more(size, chosen, pending, base, span.cuts)
    chosen.push(base)
    pending.pop()
    pending.extend(span.cuts)
  }

  chosen
}

pub fn no_split_found() -> never { panic("the search found no way to split a simple polygon") }

// Adds the spans that start at `low`, given those that start later.
fn solve_spans_from(marked: MarkedPolygon, limit: Int, low: Int, edit spans_to: List<List<Span>>) {
  require limit >= 3 and 0 <= low < marked.points.size - 1
  proved require are_solved(marked.polygon(), limit, spans_to)
  claim are_solved(marked.polygon(), limit, spans_to)
  claim if start_from(low, old spans_to) { start_from(low, spans_to) }

  if marked.roles[low] == :unused {
    spans_to[low + 1].push(Span.of_side(low, low + 1))
    return
  }

  polygon = marked.polygon()
  size = polygon.points.size
  var chains_to = List.filled(size, List<Chain>())
  for high in low + 1..size {
    invariant are_chains(polygon, limit, low, high, chains_to)

    chains_to[high] = best_chains(polygon, limit, low, high, spans_to[high], chains_to)
    span = if high == low + 1 {
      Span.of_side(low, high)
    } else {
      if not needs_span(marked, low, high) { continue }
      chain = chains_to[high].first_where(chain => not chain.arc.is_flat) else continue
      cuts = cuts_in(chain, high, chains_to)
      Span { low, pieces: chain.pieces + 1, cuts, chain: chain.arc.corners }
    }

    // The span's diagonal can also be the first side of another piece.
    chains_to[high].push(Chain {
      arc: Arc.of_one_side(low, high),
      room: limit - 2,
      pieces: span.pieces,
      grown_from: none,
    })

    spans_to[high].push(span)
  }
}

// Whether a span that skips corners is worth solving.
fn needs_span(marked: MarkedPolygon, low: Int, high: Int) -> Bool {
  proved require 0 <= low < high < marked.points.size

  // A hub needs its spans even to unused corners, since they stand in for its worse chains.
  if marked.roles[low] == :hub or marked.roles[high] == :hub { return true }

  // Roles only rule out cuts. The whole polygon's span stands on a side, and holds the answer.
  low == 0 and high == marked.points.size - 1
}

// Returns the chains from low to high that are worth keeping, of those with two sides or more. The
// last side is that of one of `last_spans`.
fn best_chains(
  polygon: Polygon,
  _limit: Int,
  low: Int,
  high: Int,
  last_spans: [Span],
  chains_to: [List<Chain>],
) -> List<Chain> {
  require 0 <= low < high < polygon.points.size
  proved require every span in last_spans { span.is_solved(polygon, _limit, high) }
  proved require are_chains(polygon, _limit, low, high, chains_to)
  claim every chain in result {
    chain.runs(polygon, _limit, low, high) and chain.is_linked(high, chains_to)
  }

  // Room for more corners than are left is no advantage, and counting it would keep more chains.
  corners_left = polygon.points.size - 1 - high
  var best = List<Chain>()
  for span in last_spans {
    end = span.low
    for index, chain in chains_to[end] {
      pieces = chain.pieces + span.pieces
      if best.first() is some(rival) and rival.pieces < pieces { continue }
      if chain.room == 0 { continue }
      arc = chain.arc.grown(polygon, low, end, high) else continue

      keep_if_useful(edit best, Chain {
        arc,
        room: min(chain.room - 1, corners_left),
        pieces,
        grown_from: index,
      })
    }
  }

  best
}

fn keep_if_useful(edit chains: List<Chain>, chain: Chain) {
  claim every kept in chains { kept == chain or (old chains).has(kept) }

  if chains.any(other => other.is_as_good_as(chain)) { return }
  chains.retain(other => not chain.is_as_good_as(other))
  chains.push(chain)
}

// Compares chains with the same ends. The diagonals at a corner fan out in the order of their
// indexes, so those say which chain makes the narrower angle, and has more scope to grow.
fn Chain.is_as_good_as(self, other: Chain) -> Bool {
  if @pieces != other.pieces { return @pieces < other.pieces }
  @room >= other.room
    and @arc.after_start >= other.arc.after_start
    and @arc.before_end <= other.arc.before_end
}

// Returns the sides of a chain that aren't sides of the polygon.
fn cuts_in(whole: Chain, whole_end: Int, chains_to: [List<Chain>]) -> List<Diagonal> {
  spec path = whole.arc.corners

  proved require rises(path, chains_to.size) and whole.is_linked(whole_end, chains_to)
  proved require are_linked(whole_end, chains_to)
  claim are_cuts_of(path, result)

  var cuts = List<Diagonal>(), chain = whole, end = whole_end
  loop {
    spec left = chain.arc.corners.size

    decreases left
    invariant end <= whole_end and chain.is_linked(end, chains_to)
    invariant left <= path.size and chain.arc.corners == path[..left]
    invariant descend(cuts, end, whole_end)
      and every cut in cuts { avoids(path, cut.low, cut.high) }
    invariant every i in left..path.size { is_side_or_in(cuts, path[i - 1], path[i]) }

    if end > chain.arc.before_end + 1 {
      cuts.push(Diagonal { low: chain.arc.before_end, high: end })
    }

    index = chain.grown_from else return cuts
    end = chain.arc.before_end
    chain = chains_to[end][index]
  }
}
