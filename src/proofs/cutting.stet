// Why cutting along the bases gives just the pieces that the mode meant.

part of partition

// Each piece comes after all that its base cuts off, and the last is on the polygon's last side.
spec fn is_inside_out(size: Int, order: [Base]) -> Bool {
  order.size > 0
    and order[order.size - 1].low == 0
    and order[order.size - 1].high == size - 1
    and (every j in 0..order.size { order[j].is_within(size) and follows_its_neighbors(order, j) })
    and every j in 0..order.size {
      every i in 0..j {
        order[i].high <= order[j].high and avoids(order[j].piece, order[i].low, order[i].high)
      }
    }
}

spec fn follows_its_neighbors(order: [Base], index: Int) -> Bool {
  opaque
  0 <= index < order.size and has_neighbors(order[index].piece, order[..index])
}

proof fn sorts_inside_out(size: Int, order: [Base]) {
  require fit_together(size, order)
  require every j in 0..order.size {
    every i in 0..j {
      order[i].high < order[j].high
        or (order[i].high == order[j].high and order[i].low >= order[j].low)
    }
  }

  claim is_inside_out(size, order)
}

// Up to its end, the path has just the corners that the first few bases haven't cut off.
spec fn is_left_by(order: [Base], done: Int, path: [Int]) -> Bool {
  opaque

  claim if result { path.size > 0 and path[0] == 0 and path[path.size - 1] >= 0 }

  end = path.last() else return false
  path[0] == 0
    and rises(path, end + 1)
    and every corner in 0..end + 1 { path.has(corner) != is_cut_off(order, done, corner) }
}

spec fn is_cut_off(order: [Base], done: Int, corner: Int) -> Bool {
  any i in 0..min(done, order.size) { order[i].low < corner < order[i].high }
}

proof fn walks_on(size: Int, order: [Base], done: Int, path: [Int]) {
  require is_inside_out(size, order), 0 <= done < order.size, is_left_by(order, done, path)
  require path[path.size - 1] == if done == 0 { 0 } else { order[done - 1].high }

  spec end = path[path.size - 1]
  spec longer = path + range_list(end + 1, order[done].high + 1)
  claim end <= order[done].high and is_left_by(order, done, longer)

  prove every corner in end + 1..order[done].high + 1 { longer.has(corner) } by {
    prove longer[path.size + corner - end - 1] == corner
  }
}

spec fn position_of(path: [Int], corner: Int) -> Int {
  claim if path.has(corner) { 0 <= result < path.size and path[result] == corner }

  path.find_last_where(other => other == corner) else 0
}

proof fn ends_with_the_piece(size: Int, order: [Base], done: Int, path: [Int]) {
  require is_inside_out(size, order), 0 <= done < order.size, is_left_by(order, done, path)
  require path[path.size - 1] == order[done].high

  spec base = order[done]
  spec at = position_of(path, base.low)
  spec shorter = path[..at] + [base.low, base.high]
  claim path.has(base.low) and path[at..] == base.piece and is_left_by(order, done + 1, shorter)
  claim if base.low == 0 { at == 0 }

  prove every corner in base.low..base.high + 1 { path.has(corner) == base.piece.has(corner) }

  prove every corner in base.piece { path[at..].has(corner) } by { prove path.has(corner) }
  rise_alike(path[at..], base.piece, size)
}

proof fn rise_alike(a: [Int], b: [Int], size: Int) {
  require rises(a, size), every corner in a { b.has(corner) }
  require rises(b, size), every corner in b { a.has(corner) }
  claim a == b
}

spec fn is_cut_on(order: [Base], inner: Int, cut: Cut) -> Bool {
  outer = cut.pieces.1
  0 <= inner < outer < order.size
    and (cut.pieces.0, cut.from, cut.to) == (inner, order[inner].low, order[inner].high)
    and order[outer].low <= cut.from
    and every i in inner + 1..outer { order[i].low > cut.from }
}

// The cut is within some side of the outer piece, and that side is an earlier piece's base. That
// piece can't come before the inner one, which it encloses, or after it, where all start later.
proof fn is_a_side_of_the_outer(size: Int, order: [Base], inner: Int, cut: Cut) {
  require is_inside_out(size, order), is_cut_on(order, inner, cut)
  claim has_step(order[cut.pieces.1].piece, cut.from, cut.to)
}

proof fn cuts_match_pieces(size: Int, order: [Base], answer: Partition) {
  require is_inside_out(size, order)
  require answer.pieces.size == order.size, answer.cuts.size == order.size - 1
  require every i, piece in answer.pieces { piece == order[i].piece }
  require every i, cut in answer.cuts { is_cut_on(order, i, cut) }
  claim every cut in answer.cuts { cut.joins(answer.pieces) }
  claim answer.has_no_cut_twice() and answer.has_no_loose_side(size)

  prove every base in order { base.low < base.piece[1] < base.high }
  prove every i, cut in answer.cuts { cut.joins(answer.pieces) } by {
    is_a_side_of_the_outer(size, order, i, cut)
  }

  prove every j, piece in answer.pieces {
    every i in 1..piece.size {
      piece[i] == piece[i - 1] + 1
        or any cut in answer.cuts { cut.from == piece[i - 1] and cut.to == piece[i] }
    }
  } by {
    prove has_neighbors(piece, order[..j])
  }
}
