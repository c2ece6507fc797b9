// Which parts of the tree water can still reach, and by what routes.
import ./parts { Pipe }
import ./rules
import ./sap { Sap }

// A flow of fewer nanoliters a step than this may be no more than rounding.
const least_flow = 1000

// For each junction, whether an unbroken chain of water joins it to a root.
pub fn reached_junctions(tree: Sap) -> List<Bool> {
  claim result.size == tree.water.size
  claim are_all_joined(tree, result)
  claim every junction, is_reached in result {
    if rules.is_joined_to_root(tree, junction) { is_reached }
  }

  var leaders = List.filled_by(tree.water.size, junction => Int(junction))
  for done, pipe in tree.pipes {
    invariant follows_water(tree, leaders) and leads_down(leaders)
    invariant joins_ends(tree.pipes[..done], leaders)

    if pipe.state != :water { continue }
    (a, b) = (leader_of(edit leaders, pipe.from), leader_of(edit leaders, pipe.to))
    leaders[max(a, b)] = min(a, b)
  }

  // Leaders come before their followers, so word of a root passes down to them and back up.
  var has_root = List.filled(leaders.size, false)
  for done, root in tree.roots {
    invariant are_all_joined(tree, has_root)
    invariant every earlier in tree.roots[..done] { has_root[earlier.junction] }

    has_root[root.junction] = true
  }

  for junction in reverse 0..leaders.size {
    invariant are_all_joined(tree, has_root)
    invariant every root in tree.roots { has_root[root.junction] }
    invariant every later in junction + 1..leaders.size {
      if has_root[later] { has_root[leaders[later]] }
    }

    if has_root[junction] { has_root[leaders[junction]] = true }
  }

  for junction in 0..leaders.size {
    invariant are_all_joined(tree, has_root)
    invariant every root in tree.roots { has_root[root.junction] }
    invariant every at, leader in leaders {
      if has_root[at] { has_root[leader] } else { at >= junction or not has_root[leader] }
    }

    has_root[junction] = has_root[leaders[junction]]
  }

  // All that's left makes one sealed pocket.
  spec pocket = range_list(0, leaders.size).filter(junction => not has_root[junction])
  prove every junction in 0..leaders.size { pocket.has(junction) == not has_root[junction] }
  prove keeps_together(pocket, leaders)
  prove rules.is_sealed(tree, pocket)
  has_root
}

// Junctions that are joined share a leader. Each search shortens the way to it for the next one.
fn leader_of(edit leaders: [Int], junction: Int) -> Int {
  claim every pocket: [Int] {
    if keeps_together(pocket, old leaders) {
      keeps_together(pocket, leaders) and pocket.has(result) == pocket.has(junction)
    }
  }

  claim if leads_down(old leaders) {
    leads_down(leaders)
      and leaders[result] == result
      and (every k, leader in old leaders { leader != k or leaders[k] == k })
  }

  claim every pocket: [Int] {
    if leads_down(old leaders) and keeps_together(pocket, leaders) {
      keeps_together(pocket, old leaders)
    }
  }

  var at = junction
  while leaders[at] != at {
    leaders[at] = leaders[leaders[at]]
    at = leaders[at]
  }

  at
}

// For each junction, whether water would reach it if every air-filled vessel refilled.
pub fn reached_if_air_cleared(tree: Sap) -> List<Bool> {
  refilled = tree.pipes.map(pipe => Pipe {
    ..pipe,
    state: if pipe.state == :air { :water } else { pipe.state },
    carried: 0,
  })

  reached_junctions(Sap.new(tree.water.size, refilled, tree.roots, []))
}

// For each pipe, the share of the water reaching `junction` that comes through it, from 0.0 to 1.0.
pub fn shares_of(tree: Sap, junction: Size) -> List<F32> {
  var inflows = List.filled(tree.water.size, 0), flowing = List<Size>()
  for root in tree.roots { inflows[root.junction] += max(root.drawn, 0) }
  for index, pipe in tree.pipes {
    if pipe.carried.abs() < least_flow { continue }
    inflows[downstream(pipe)] += pipe.carried.abs()
    flowing.push(index)
  }

  // Water moves toward the greater strain, so this order follows it backward.
  flowing.sort_by(index => -tree.strain(downstream(tree.pipes[index])))
  var through = List.filled(tree.water.size, F32(0)), shares = List.filled(tree.pipes.size, F32(0))
  through[junction] = 1
  for index in flowing {
    pipe = tree.pipes[index]
    shares[index] =
      through[downstream(pipe)] * F32(pipe.carried.abs()) / F32(inflows[downstream(pipe)])
    through[upstream(pipe)] += shares[index]
  }

  shares
}

fn downstream(pipe: Pipe) -> Size {
  if pipe.carried > 0 { pipe.to } else { pipe.from }
}

fn upstream(pipe: Pipe) -> Size {
  if pipe.carried > 0 { pipe.from } else { pipe.to }
}

// ## For the proof of reached_junctions

// Each junction that's marked is joined to a root.
spec fn are_all_joined(tree: Sap, marks: [Bool]) -> Bool {
  every junction, is_marked in marks {
    if is_marked { rules.is_joined_to_root(tree, junction) }
  }
}

spec fn leads_down(leaders: [Int]) -> Bool {
  every junction, leader in leaders { 0 <= leader <= junction }
}

// Each junction is on the same side of the pocket's edge as the one that it follows.
spec fn keeps_together(pocket: [Int], leaders: [Int]) -> Bool {
  every junction, leader in leaders { pocket.has(junction) == pocket.has(leader) }
}

// No junction follows another into a sealed pocket, or out of one.
spec fn follows_water(tree: Sap, leaders: [Int]) -> Bool {
  every pocket: [Int] {
    if rules.is_sealed(tree, pocket) { keeps_together(pocket, leaders) }
  }
}

// Whatever keeps each junction with its leader also keeps the ends of these pipes together, if
// they're full of water.
spec fn joins_ends(pipes: [Pipe], leaders: [Int]) -> Bool {
  every pocket: [Int] {
    if keeps_together(pocket, leaders) {
      every pipe in pipes {
        if pipe.state == :water { pocket.has(pipe.from) == pocket.has(pipe.to) }
      }
    }
  }
}
