// What a step may do to the tree, for claims to use. This is written from README.md and apart from
// the code that does it, so that one slip can't change both.
import ./parts { Pipe, Spill }
import ./sap { Sap }

// The same junctions, pipes, roots and leaves are in the same places, with the same limits.
pub spec fn is_same_tree(before: Sap, after: Sap) -> Bool {
  after.water.size == before.water.size
    and after.pipes.size == before.pipes.size
    and after.roots.size == before.roots.size
    and after.leaves.size == before.leaves.size
    and (every k, pipe in after.pipes {
      pipe == Pipe { ..before.pipes[k], state: pipe.state, carried: pipe.carried }
    })
    and (every k, root in after.roots { root.junction == before.roots[k].junction })
    and (every k, leaf in after.leaves {
      leaf.junction == before.leaves[k].junction and leaf.limit == before.leaves[k].limit
    })
}

// There's one spill for each vessel that has failed or refilled, and no other pipe has changed its
// state.
pub spec fn are_spills_of(before: [Pipe], after: [Pipe], spills: [Spill]) -> Bool {
  (every k in 0..before.size {
    spills.count(spill => spill.vessel == k)
      == if after[k].state == before[k].state { 0 } else { 1 }
  })
    and (every spill in spills {
      spill.vessel < before.size and is_spill_of(before[spill.vessel], after[spill.vessel], spill)
    })
}

// A vessel's water goes out at its top when it fails, and comes in at one end when it refills.
pub spec fn is_spill_of(before: Pipe, after: Pipe, spill: Spill) -> Bool {
  before.kind == :vessel
    and spill.amount == before.held() - after.held()
    and (spill.junction == before.to or (after.state == :water and spill.junction == before.from))
}

// What the roots, pipes and leaves are recorded as adding to a junction in the last step.
pub spec fn flow_into(tree: Sap, at: Int) -> Int {
  tree.roots.sum(root => root.gave(at))
    + tree.pipes.sum(pipe => pipe.gave(at))
    + tree.leaves.sum(leaf => leaf.gave(at))
}
