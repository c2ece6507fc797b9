// The tree's carrying power, as foresters measure it: the steady flow that would pass with every
// root held at no strain, and every living leaf's supply at 1 MPa. No water moves to find it.
import ./flow
import ./network { Network }
import ./parts { Pipe, State }
import ./sap { Sap }
import ./world { World }

// A junction is held by tying it to its strain far more firmly than any pipe pulls on it. The rest
// get a tie too weak to matter, since the solver needs one even where no water reaches.
const firm_tie = 1.0e12
const weak_tie = 1.0e-12

// One tree's last measurement, with all that it went by that can change. Measuring takes as long as
// a step or two, so it isn't repeated while those stay the same.
pub type Meter { states: List<State>, supplies: List<Size>, pub readonly share: F64 }

pub fn Meter.new() -> Meter { Meter { states: [], supplies: [], share: 0.0 } }

pub fn Meter.update(edit self, shown: World) {
  (states, supplies) = (shown.tree.pipes.map(pipe => pipe.state), shown.living_supplies())
  if states != @states or supplies != @supplies {
    self = Meter { states, supplies, share: measure(shown) }
  }
}

pub fn measure(shown: World) -> F64 { share_lost(shown.tree, shown.paths, shown.living_supplies()) }

// The share of the power that's lost, from 0.0 to 1.0, if the living leaves are at these
// `supplies`.
fn share_lost(tree: Sap, paths: Network, supplies: [Size]) -> F64 {
  mended =
    tree.pipes.map(pipe => if pipe.kind == :vessel { Pipe { ..pipe, state: :water } } else { pipe })
  all_supplies = tree.leaves.map(leaf => leaf.junction)
  1.0
    - steady_flow(tree, paths, tree.pipes, supplies) / steady_flow(
      tree, paths, mended, all_supplies,
    )
}

// Strains here are in megapascals.
fn steady_flow(tree: Sap, paths: Network, pipes: [Pipe], supplies: [Size]) -> F64 {
  var ties = List.filled(tree.water.size, weak_tie), loads = List.filled(tree.water.size, 0.0)
  for root in tree.roots { ties[root.junction] += firm_tie }
  for junction in supplies {
    ties[junction] += firm_tie
    loads[junction] += firm_tie
  }

  strains = paths.solve(pipes.map(flow.conductance), ties, loads)
  var total = 0.0
  for root in tree.roots { total += firm_tie * strains[root.junction] }
  total
}

// To the nearest percent, except that a tree that still has a thread of water never reads 100.
pub fn percent(share: F64, is_severed: Bool) -> Int {
  claim 0 <= result <= 100 and (result == 100) == is_severed

  if is_severed { 100 } else { (share * 100.0).round().to_int_clamped(0, 99) }
}
