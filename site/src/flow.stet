// Works out how the water would like to move in one step. sap.stet has the last word.
import ./bore
import ./network { Network }
import ./parts { Amount, Opening, Pipe }
import ./sap { Plan, Sap }

// These are in nanoliters a step for each pascal of difference.
const root_conductance = 0.9
const conductance_unit = 2.0e-6

// What the world around the tree is doing. `soil_strains` has an item for each root, in pascals.
// For each leaf, `thirsts` has the nanoliters that it would lose in a step if it were wide open,
// and `openings` how far it wants to open.
pub data Surroundings { soil_strains: List<F64>, thirsts: List<F64>, openings: List<Opening> }

pub fn network_of(tree: Sap) -> Network {
  Network.new(tree.water.size, tree.pipes.map(pipe => (pipe.from, pipe.to)))
}

// Water moves toward the greater strain. The flows go by the strains at the end of the step, since
// going by those at its start would overshoot. So it can also plan several `steps` as one.
pub fn plan(tree: Sap, paths: Network, around: Surroundings, steps: F64 = 1.0) -> Plan {
  conductances = tree.pipes.map(pipe => conductance(pipe) * steps)
  root_tie = root_conductance * steps
  breaths = List.filled_by(
    tree.leaves.size,
    k => whole(around.thirsts[k] * steps * F64(tree.leaves[k].opening) / 1000.0),
  )
  var grounds = List.filled(tree.water.size, 1.0)
  var loads = List.filled_by(tree.water.size, junction => F64(tree.strain(junction)))
  for k, leaf in tree.leaves { loads[leaf.junction] += F64(breaths[k]) }
  for k, root in tree.roots {
    grounds[root.junction] += root_tie
    loads[root.junction] += root_tie * around.soil_strains[k]
  }

  strains = paths.solve(conductances, grounds, loads)
  draws = List.filled_by(tree.roots.size, k => {
    whole(root_tie * (strains[tree.roots[k].junction] - around.soil_strains[k]))
  })

  flows = List.filled_by(tree.pipes.size, k => {
    whole(conductances[k] * (strains[tree.pipes[k].to] - strains[tree.pipes[k].from]))
  })

  Plan { draws, flows, breaths, openings: around.openings }
}

pub fn conductance(pipe: Pipe) -> F64 {
  if pipe.state == :water { F64(bore.conductance(pipe.bore)) * conductance_unit } else { 0.0 }
}

fn whole(nanoliters: F64) -> Amount {
  nanoliters.round().to_int_clamped(-1_000_000_000, 1_000_000_000)
}
