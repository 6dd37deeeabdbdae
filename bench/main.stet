// Times one split of a large polygon. The arguments are SHAPE CORNERS MODE [LIMIT].

import convex { CornerLimit, Mode, Point }
import math { tau }
import random

type Shape = bowl | dented_bowl | star | comb | spiral

fn corner_of(shape: Shape, index: Int, size: Int, edit rng: random.Rng) -> Point {
  is_end = index == 0 or index == size - 1
  match shape {
    // Nearly all the corners see each other, which is the thorough mode's worst case.
    :bowl => Point { x: index, y: index * index }
    :dented_bowl => Point { x: index, y: index * index + if is_end { 0 } else { rng.below(3) } }

    // A vertical line crosses nearly all the sides, which is the sweep's worst case.
    :comb => Point { x: if is_end { 0 } else { 1 + index % 2 }, y: index }
    :star => polar(1e9 * (1.0 + rng.float()), F64(index) / F64(size))

    // It goes out along one wall and back along the other, with 16 corners to a turn.
    :spiral => {
      turns = F64(min(index, size - 1 - index)) / 16.0
      polar(1e6 * (turns + if index < size / 2 { 1.0 } else { 1.5 }), turns)
    }
  }
}

fn polar(radius: F64, turns: F64) -> Point {
  x = (radius * (turns * tau).cos()).to_int() else panic("a radius fits in an Int")
  y = (radius * (turns * tau).sin()).to_int() else panic("a radius fits in an Int")
  Point { x, y }
}

data Job { shape: Shape, size: Size, mode: Mode, limit: CornerLimit? }

fn read_job() -> Job? {
  args = Env.args()
  if not (3 <= args.size <= 4) { return none }
  Job {
    shape: try Shape.from_name(try args[0].utf8()),
    size: try Size.of(try args[1].to_int()),
    mode: try Mode.from_name(try args[2].utf8()),
    limit: if args.size == 4 { some(try CornerLimit.of(try args[3].to_int())) } else { none },
  }
}

fn main() -> u8 {
  job = read_job() else {
    Log.line("usage: bench bowl|dented_bowl|star|comb|spiral CORNERS quick|thorough [LIMIT]")
    return 2
  }

  var rng = random.new(1)
  corners = List.filled_by(job.size, index => corner_of(job.shape, index, job.size, edit rng))
  started = Clock.monotonic()
  answer = convex.split(corners, job.mode, job.limit)
  Console.print("{answer.pieces.size} pieces in {(Clock.monotonic() - started).ms()} ms")
  0
}
