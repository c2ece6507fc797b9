// Which parts of the tree water can still reach, and by what routes.
import ./parts { Pipe }
import ./rules
import ./sap { Sap }

// A flow of fewer nanoliters a step than this may be no more than rounding.
const least_flow = 1000

// For each junction, whether an unbroken chain of water joins it to a root.
pub fn reached_junctions(tree: Sap) -> List<Bool> {
  claim result.size == tree.water.size
  claim are_all_joined(tree, result)

  var leaders = List.filled_by(tree.water.size, junction => Int(junction))
  for pipe in tree.pipes {
    invariant follows_water(tree, leaders)

    if pipe.state != :water { continue }
    (a, b) = (leader_of(edit leaders, pipe.from), leader_of(edit leaders, pipe.to))
    leaders[max(a, b)] = min(a, b)
  }

  var has_root = List.filled(leaders.size, false)
  for root in tree.roots {
    invariant are_all_joined(tree, has_root) and follows_water(tree, leaders)

    has_root[leader_of(edit leaders, root.junction)] = true
  }

  var reached = List<Bool>()
  for junction in 0..leaders.size {
    invariant are_all_joined(tree, reached) and follows_water(tree, leaders)

    reached.push(has_root[leader_of(edit leaders, junction)])
  }

  reached
}

// For each junction, whether water would reach it if every air-filled vessel refilled.
pub fn reachable_junctions(tree: Sap) -> List<Bool> {
  refilled = tree.pipes.map(pipe => Pipe {
    ..pipe,
    state: if pipe.state == :air { :water } else { pipe.state },
    carried: 0,
  })

  reached_junctions(Sap.new(tree.water.size, refilled, tree.roots, []))
}

// Each junction that's marked is joined to a root.
spec fn are_all_joined(tree: Sap, marks: [Bool]) -> Bool {
  every junction, is_marked in marks {
    if is_marked { rules.is_joined_to_root(tree, junction) }
  }
}

// No junction follows another into a sealed pocket, or out of one.
spec fn follows_water(tree: Sap, leaders: [Int]) -> Bool {
  every pocket: Set<Int> {
    if rules.is_sealed(tree, pocket) { keeps_together(pocket, leaders) }
  }
}

// Each junction is on the same side of the pocket's edge as the one that it follows.
spec fn keeps_together(pocket: Set<Int>, leaders: [Int]) -> Bool {
  every junction, leader in leaders { pocket.has(junction) == pocket.has(leader) }
}

// Junctions that are joined share a leader. Each search shortens the way to it for the next one.
fn leader_of(edit leaders: [Int], junction: Int) -> Int {
  claim every pocket: Set<Int> {
    if keeps_together(pocket, old leaders) {
      keeps_together(pocket, leaders) and pocket.has(result) == pocket.has(junction)
    }
  }

  var at = junction
  while leaders[at] != at {
    leaders[at] = leaders[leaders[at]]
    at = leaders[at]
  }

  at
}

// For each pipe, the share of the water reaching `junction` that comes through it, from 0.0 to 1.0.
pub fn shares_of(tree: Sap, junction: Size) -> List<F32> {
  var inflows = List.filled(tree.water.size, 0), flowing = List<Size>()
  for root in tree.roots { inflows[root.junction] += max(root.drawn, 0) }
  for index, pipe in tree.pipes {
    if pipe.carried.abs() < least_flow { continue }
    inflows[downstream(pipe)] += pipe.carried.abs()
    flowing.push(index)
  }

  // Water moves toward the greater strain, so this order follows it backward.
  flowing.sort_by(index => -tree.strain(downstream(tree.pipes[index])))
  var through = List.filled(tree.water.size, F32(0)), shares = List.filled(tree.pipes.size, F32(0))
  through[junction] = 1
  for index in flowing {
    pipe = tree.pipes[index]
    shares[index] =
      through[downstream(pipe)] * F32(pipe.carried.abs()) / F32(inflows[downstream(pipe)])
    through[upstream(pipe)] += shares[index]
  }

  shares
}

fn downstream(pipe: Pipe) -> Size {
  if pipe.carried > 0 { pipe.to } else { pipe.from }
}

fn upstream(pipe: Pipe) -> Size {
  if pipe.carried > 0 { pipe.from } else { pipe.to }
}
