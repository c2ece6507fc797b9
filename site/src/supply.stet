// Which parts of the tree water can still reach, and by what routes.
import ./parts { Pipe }
import ./sap { Sap }

// A flow of fewer nanoliters a step than this may be no more than rounding.
const least_flow = 1000

// For each junction, whether an unbroken chain of water joins it to a root.
pub fn reached_junctions(tree: Sap) -> List<Bool> {
  var leaders = List.filled_by(tree.water.size, junction => Int(junction))
  for pipe in tree.pipes {
    if pipe.state != :water { continue }
    (a, b) = (leader_of(edit leaders, pipe.from), leader_of(edit leaders, pipe.to))
    leaders[max(a, b)] = min(a, b)
  }

  var has_root = List.filled(leaders.size, false)
  for root in tree.roots { has_root[leader_of(edit leaders, root.junction)] = true }
  var reached = List<Bool>()
  for junction in 0..leaders.size { reached.push(has_root[leader_of(edit leaders, junction)]) }
  reached
}

// Junctions that are joined share a leader. Each search shortens the way to it for the next one.
fn leader_of(edit leaders: [Int], junction: Int) -> Int {
  var at = junction
  while leaders[at] != at {
    leaders[at] = leaders[leaders[at]]
    at = leaders[at]
  }

  at
}

// For each pipe, the share of the water reaching `junction` that comes through it, from 0.0 to 1.0.
pub fn shares_of(tree: Sap, junction: Size) -> List<F32> {
  var inflows = List.filled(tree.water.size, 0), flowing = List<Size>()
  for root in tree.roots { inflows[root.junction] += max(root.drawn, 0) }
  for index, pipe in tree.pipes {
    if pipe.carried.abs() < least_flow { continue }
    inflows[downstream(pipe)] += pipe.carried.abs()
    flowing.push(index)
  }

  // Water moves toward the greater strain, so this order follows it backward.
  flowing.sort_by(index => -tree.strain(downstream(tree.pipes[index])))
  var through = List.filled(tree.water.size, F32(0)), shares = List.filled(tree.pipes.size, F32(0))
  through[junction] = 1
  for index in flowing {
    pipe = tree.pipes[index]
    shares[index] =
      through[downstream(pipe)] * F32(pipe.carried.abs()) / F32(inflows[downstream(pipe)])
    through[upstream(pipe)] += shares[index]
  }

  shares
}

fn downstream(pipe: Pipe) -> Size {
  if pipe.carried > 0 { pipe.to } else { pipe.from }
}

fn upstream(pipe: Pipe) -> Size {
  if pipe.carried > 0 { pipe.from } else { pipe.to }
}
