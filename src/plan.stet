// What a mode hands over. It names each piece by its *base*, the side that joins its lowest and
// highest corners. One base is the polygon's last side, and the others are the cuts.

import ./outline { rises }
import ./polygon { Polygon }

// No mode lists a piece's corners, since the bases settle them. They're here for the proofs.
pub data Base { low: Int, high: Int, piece: ProofOnly<List<Int>> }

pub spec fn Base.is_within(self, size: Int) -> Bool {
  @piece.size >= 3
    and rises(@piece, size)
    and @piece[0] == @low
    and @piece[@piece.size - 1] == @high
}

// What each mode has to prove of its answer.
pub spec fn is_plan(polygon: Polygon, limit: Int, bases: [Base]) -> Bool {
  fit_together(polygon.points.size, bases)
    and every base in bases { polygon.is_piece(base.piece, limit) }
}

// The pieces make up a polygon of `size` corners, wherever those are.
pub spec fn fit_together(size: Int, bases: [Base]) -> Bool {
  has_base(bases, 0, size - 1)
    and are_apart(bases)
    and every base in bases { base.is_within(size) and has_neighbors(base.piece, bases) }
}

pub spec fn has_base(bases: [Base], low: Int, high: Int) -> Bool {
  any base in bases { base.low == low and base.high == high }
}

// Wherever the path skips corners, that side of it is a piece's base.
pub spec fn has_neighbors(path: [Int], bases: [Base]) -> Bool {
  every i in 1..path.size {
    path[i] == path[i - 1] + 1 or has_base(bases, path[i - 1], path[i])
  }
}

// Of any two pieces, one has a base that parts it from the other.
pub spec fn are_apart(bases: [Base]) -> Bool {
  every j in 0..bases.size {
    every i in 0..j {
      avoids(bases[i].piece, bases[j].low, bases[j].high)
        or avoids(bases[j].piece, bases[i].low, bases[i].high)
    }
  }
}

// The path has no corner between low and high.
pub spec fn avoids(path: [Int], low: Int, high: Int) -> Bool {
  every corner in path { corner <= low or high <= corner }
}
