// Times one split of a large polygon. The arguments are SHAPE CORNERS MODE [LIMIT].

import convex { CornerLimit, Mode }
import /shapes/large { Shape }

data Job { shape: Shape, size: Size, mode: Mode, limit: CornerLimit? }

fn read_job() -> Job? {
  args = Env.args()
  if not (3 <= args.size <= 4) { return none }
  Job {
    shape: try Shape.from_name(try args[0].utf8()),
    size: try Size.of(try args[1].to_int()),
    mode: try Mode.from_name(try args[2].utf8()),
    limit: if args.size == 4 { some(try CornerLimit.of(try args[3].to_int())) } else { none },
  }
}

fn main() -> u8 {
  job = read_job() else {
    Log.line("usage: bench SHAPE CORNERS quick|thorough [LIMIT]")
    Log.line("shapes: bowl, dented_bowl, star, comb, slanted_comb, spiral")
    return 2
  }

  corners = job.shape.corners(job.size)
  started = Clock.monotonic()
  answer = convex.split(corners, job.mode, job.limit)
  Console.print("{answer.pieces.size} pieces in {(Clock.monotonic() - started).ms()} ms")
  0
}
