// Which parts of the tree water can still reach.
import ./sap { Sap }

// For each junction, whether an unbroken chain of water joins it to a root.
pub fn reached_junctions(tree: Sap) -> List<Bool> {
  var leaders = List.filled_by(tree.water.size, junction => Int(junction))
  for pipe in tree.pipes {
    if pipe.state != :water { continue }
    (a, b) = (leader_of(edit leaders, pipe.from), leader_of(edit leaders, pipe.to))
    leaders[max(a, b)] = min(a, b)
  }

  var has_root = List.filled(leaders.size, false)
  for root in tree.roots { has_root[leader_of(edit leaders, root.junction)] = true }
  var reached = List<Bool>()
  for junction in 0..leaders.size { reached.push(has_root[leader_of(edit leaders, junction)]) }
  reached
}

// Junctions that are joined share a leader. Each search shortens the way to it for the next one.
fn leader_of(edit leaders: [Int], junction: Int) -> Int {
  var at = junction
  while leaders[at] != at {
    leaders[at] = leaders[leaders[at]]
    at = leaders[at]
  }

  at
}
