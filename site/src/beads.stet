// The beads that show the water moving. They're only for the picture, and nothing in the tree goes
// by them.
import shading { modulo }
import ./parts { Pipe }
import ./timing { step_seconds }

// How fast a pipe's beads move, in its own lengths a second. It goes by the square root of the
// water's true speed, so that both a trickle and a torrent can be followed by eye.
pub fn pace(pipe: Pipe) -> F32 {
  speed = F32(pipe.carried) / F32(pipe.bore * pipe.bore)
  speed.sign() * min(speed.abs().sqrt() * 0.13, 5)
}

// `travels` has how far each pipe's beads have moved, as a share of its length.
pub fn step(edit travels: [F32], pipes: [Pipe]) {
  for index, edit travel in travels {
    travel = modulo(travel + pace(pipes[index]) * step_seconds, 1)
  }
}
