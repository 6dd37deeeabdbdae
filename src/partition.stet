// Turns the bases that a mode has chosen into pieces, and the cuts that join them.

part proofs/cutting

import ./area { ring_area, swept }
import ./geometry { Point }
import ./outline { rises }
import ./plan { Base, are_apart, avoids, fit_together, has_base, has_neighbors }

// A diagonal that two pieces have as a side.
pub data Cut {
  // Indexes of the polygon's corners, the lower one first.
  from: Int,
  to: Int,

  // Indexes into Partition.pieces. The first piece runs along the cut from `to` to `from`, and
  // the second the other way. Without holes, the first has only corners in from..=to.
  pieces: (Int, Int),
}

pub data Partition {
  // Each piece lists indexes of corners. It starts at its lowest, and runs the same way round as
  // the outline, so without holes they're in rising order.
  pieces: List<List<Int>>,

  // There is one cut fewer than there are pieces and holes together.
  cuts: List<Cut>,
}

// The cut skips corners. It closes its first piece, and is a side of its second, a later one.
pub spec fn Cut.joins(self, pieces: [List<Int>]) -> Bool {
  (inner, outer) = @pieces
  @from + 1 < @to
    and 0 <= inner < outer < pieces.size
    and has_ends(pieces[inner], @from, @to)
    and has_step(pieces[outer], @from, @to)
}

// The same for pieces that needn't be in rising order, or in any order themselves.
pub spec fn Cut.is_between(self, pieces: [List<Int>]) -> Bool {
  @from < @to
    and runs_along(pieces, @pieces.0, @to, @from)
    and runs_along(pieces, @pieces.1, @from, @to)
}

// The piece with this index has a side from one corner to the other.
pub spec fn runs_along(pieces: [List<Int>], index: Int, from: Int, to: Int) -> Bool {
  0 <= index < pieces.size
    and (has_step(pieces[index], from, to) or has_ends(pieces[index], to, from))
}

spec fn has_ends(piece: [Int], from: Int, to: Int) -> Bool {
  piece.size > 0 and piece[0] == from and piece[piece.size - 1] == to
}

spec fn has_step(piece: [Int], from: Int, to: Int) -> Bool {
  any i in 1..piece.size { piece[i - 1] == from and piece[i] == to }
}

pub spec fn Partition.is_within(self, size: Int) -> Bool {
  (every piece in @pieces {
    every corner in piece { 0 <= corner < size }
  }) and every cut in @cuts { 0 <= cut.from < size and 0 <= cut.to < size }
}

// No piece lists any other corner, and no cut ends at one.
pub spec fn Partition.names_only(self, corners: [Int]) -> Bool {
  opaque

  (every piece in @pieces {
    every corner in piece { corners.has(corner) }
  }) and every cut in @cuts { corners.has(cut.from) and corners.has(cut.to) }
}

pub spec fn Partition.has_no_cut_twice(self) -> Bool {
  every j in 0..@cuts.size {
    every i in 0..j { @cuts[i].from != @cuts[j].from or @cuts[i].to != @cuts[j].to }
  }
}

// Each side of each piece is a cut, or a side of the polygon, which has `size` corners.
pub spec fn Partition.has_no_loose_side(self, size: Int) -> Bool {
  every piece in @pieces {
    (has_ends(piece, 0, size - 1) or any cut in @cuts { has_ends(piece, cut.from, cut.to) })
      and every i in 1..piece.size {
        piece[i] == piece[i - 1] + 1
          or any cut in @cuts { cut.from == piece[i - 1] and cut.to == piece[i] }
      }
  }
}

// Cuts a polygon of `size` corners into the pieces that have these bases, given in any order.
pub fn cut_along(size: Int, bases: [Base]) -> Partition {
  proved require fit_together(size, bases)

  claim result.pieces.size == bases.size
  claim every piece in result.pieces {
    any base in bases { base.piece == piece }
  }

  claim result.cuts.size == result.pieces.size - 1
  claim every cut in result.cuts { cut.joins(result.pieces) }
  claim result.has_no_cut_twice() and result.has_no_loose_side(size)
  claim if bases.size == 1 {
    result.pieces == [range_list(0, size)] and result.cuts.is_empty()
  }

  // Wherever the corners are, the pieces' areas add up to the polygon's.
  claim every points: [Point] {
    result.pieces.sum(piece => ring_area(points, piece)) == ring_area(points, range_list(0, size))
  }

  order = inside_out(size, bases)
  pieces = pieces_on(size, order)
  answer = Partition { pieces, cuts: cuts_on(size, order) }
  proof cuts_match_pieces(size, order, answer)
  answer
}

// A base cuts off the corners between its ends. Those nested inside it go first, so that it cuts
// off a single piece.
fn inside_out(_size: Int, bases: [Base]) -> List<Base> {
  proved require fit_together(_size, bases)
  claim is_inside_out(_size, result) and result.size == bases.size
  claim every base in result { bases.has(base) }

  order = bases.sorted_by(base => (base.high, -base.low))
  prove are_apart(order)
  prove fit_together(_size, order)
  proof sorts_inside_out(_size, order)
  order
}

fn pieces_on(_size: Int, order: [Base]) -> List<List<Int>> {
  proved require is_inside_out(_size, order)

  claim result.size == order.size and every i in 0..order.size { result[i] == order[i].piece }
  claim if order.size == 1 { result == [range_list(0, _size)] }
  claim every points: [Point] {
    result.sum(piece => ring_area(points, piece)) == ring_area(points, range_list(0, _size))
  }

  var pieces = List<List<Int>>(), rest: List<Int> = [0]
  for done, base in order {
    // The rest has just the corners that are left, so each base cuts off the piece that was meant.
    invariant is_left_by(order, done, rest)
    invariant if done == 1 and order.size == 1 { pieces == [range_list(0, _size)] }
    invariant if done == order.size { rest == [0, _size - 1] }
    invariant every points: [Point] {
      pieces.sum(piece => ring_area(points, piece)) == area_skipped(points, rest)
    }

    spec before = rest
    walk_to(edit rest, base.high)
    proof walks_on(_size, order, done, before)
    proof ends_with_the_piece(_size, order, done, rest)
    pieces.push(cut_off(edit rest, base.low))
  }

  pieces
}

// The area between a path from corner 0 and the polygon's own sides, up to where the path ends.
spec fn area_skipped(points: [Point], path: [Int]) -> Int {
  end = path.last() else return 0
  swept(points, range_list(0, end + 1)) - swept(points, path)
}

// Extends a path along the polygon's sides.
fn walk_to(edit path: List<Int>, end: Int) {
  require path.size > 0 and path[path.size - 1] >= 0

  claim path.size > 0 and path[0] == (old path)[0]
  claim path == old path + range_list((old path)[(old path).size - 1] + 1, end + 1)
  claim path[path.size - 1] == max(end, (old path)[(old path).size - 1])
  claim every points: [Point] { area_skipped(points, path) == area_skipped(points, old path) }

  for corner in path[path.size - 1]..end { path.push(corner + 1) }
}

// Returns the path from `start` on, and leaves a shortcut between that part's ends in its place.
fn cut_off(edit path: List<Int>, start: Int) -> List<Int> {
  spec position = position_of(old path, start)

  proved require path.has(start)
  claim result == (old path)[position..]
  claim path == (old path)[..position] + [start, result[result.size - 1]]
  claim path.first() == (old path).first() and path.last() == (old path).last()
  claim every points: [Point] {
    swept(points, path) + ring_area(points, result) == swept(points, old path)
  }

  at = path.find_last_where(corner => corner == start) else never

  // The piece takes the second part. It and the path get the shortcut in opposite directions, so
  // that cancels out.
  prove every points: [Point] {
    swept(points, path) == swept(points, path[..at + 1]) + swept(points, path[at..])
  }

  piece = path.split_off(at)
  path.extend([start, piece[piece.size - 1]])
  piece
}

// Each base but the last is a cut. Across it is the next piece that starts no later than it does.
fn cuts_on(_size: Int, order: [Base]) -> List<Cut> {
  proved require is_inside_out(_size, order)
  claim result.size == order.size - 1 and every i, cut in result { is_cut_on(order, i, cut) }

  last = order.size - 1
  var cuts = order[..last].map(base => Cut { from: base.low, to: base.high, pieces: (0, 0) })
  for inner in reverse 0..last {
    invariant every i in inner..last { is_cut_on(order, i, cuts[i]) }

    // To follow the later cuts passes over whole groups of pieces, so it takes linear time in all.
    var outer = inner + 1
    while order[outer].low > order[inner].low {
      decreases last - outer
      invariant inner < outer <= last
      invariant every i in inner + 1..outer { order[i].low > order[inner].low }

      outer = cuts[outer].pieces.1
    }

    cuts[inner].pieces = (inner, outer)
  }

  cuts
}
