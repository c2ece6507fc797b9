// What a step may do to the tree, for claims to use. This is written from README.md and apart from
// the code that does it, so that one slip can't change both.
import ./bore
import ./parts { Pipe, Spill }
import ./sap { Sap, brim }

// ## The times

// These are in steps, and are only for claims. The code has numbers of its own.
pub const second = 20
pub const air_before_refill = 15 * second
pub const air_before_plug = 60 * second
pub const fall_before_death = 60 * second
pub const death_before_making_way = 30 * second
pub const old_age = 15 * 60 * second

// ## Where the water goes

// The same junctions, pipes, roots and leaves are in the same places, with the same limits.
pub spec fn is_same_tree(before: Sap, after: Sap) -> Bool {
  after.water.size == before.water.size
    and after.pipes.size == before.pipes.size
    and after.roots.size == before.roots.size
    and after.leaves.size == before.leaves.size
    and (every k, pipe in after.pipes {
      pipe == Pipe { ..before.pipes[k], state: pipe.state, carried: pipe.carried }
    })
    and (every k, root in after.roots { root.junction == before.roots[k].junction })
    and (every k, leaf in after.leaves {
      leaf.junction == before.leaves[k].junction and leaf.limit == before.leaves[k].limit
    })
}

// There's one spill for each vessel that has failed or refilled, and no other pipe has changed its
// state, unless it held air and is now plugged.
pub spec fn are_spills_of(before: [Pipe], after: [Pipe], spills: [Spill]) -> Bool {
  (every k in 0..before.size {
    was_plugged = before[k].state == :air and after[k].state == :plugged
    spills.count(spill => spill.vessel == k)
      == if after[k].state == before[k].state or was_plugged { 0 } else { 1 }
  })
    and (every spill in spills {
      spill.vessel < before.size and is_spill_of(before[spill.vessel], after[spill.vessel], spill)
    })
}

// A vessel's water goes out at its top when it fails, and comes in at one end when it refills.
pub spec fn is_spill_of(before: Pipe, after: Pipe, spill: Spill) -> Bool {
  before.kind == :vessel
    and spill.amount == before.held() - after.held()
    and (spill.junction == before.to or (after.state == :water and spill.junction == before.from))
}

// What the roots, pipes and leaves are recorded as adding to a junction in the last step.
pub spec fn flow_into(tree: Sap, at: Int) -> Int {
  tree.roots.sum(root => root.gave(at))
    + tree.pipes.sum(pipe => pipe.gave(at))
    + tree.leaves.sum(leaf => leaf.gave(at))
}

// ## When air comes and goes

pub spec fn touches_air(pipes: [Pipe], junction: Int) -> Bool {
  any pipe in pipes {
    pipe.state == :air and (pipe.from == junction or pipe.to == junction)
  }
}

// Whether this is an open cross-link that leads from the junction to the end of an air-filled
// vessel.
pub spec fn leads_to_air(tree: Sap, link: Pipe, junction: Int) -> Bool {
  link.kind == :cross_link
    and link.state == :water
    and ((link.from == junction and touches_air(tree.pipes, link.to))
      or (link.to == junction and touches_air(tree.pipes, link.from)))
}

pub spec fn is_exposed(tree: Sap, junction: Int) -> Bool {
  any link in tree.pipes { leads_to_air(tree, link, junction) }
}

pub spec fn is_past_limit(tree: Sap, vessel: Pipe) -> Bool {
  limit =
    bore.breaking_strain(vessel.bore, is_exposed(tree, vessel.from) or is_exposed(tree, vessel.to))
  brim - tree.water[vessel.from] > limit or brim - tree.water[vessel.to] > limit
}

// At ease is under half a megapascal.
pub spec fn is_at_ease(tree: Sap, junction: Int) -> Bool { brim - tree.water[junction] < 500_000 }

pub spec fn fails_only_past_limit(before: Sap, after: Sap) -> Bool {
  every k, pipe in before.pipes {
    if pipe.state != :air and after.pipes[k].state == :air { is_past_limit(before, pipe) }
  }
}

pub spec fn refills_only_at_ease(before: Sap, after: Sap) -> Bool {
  every k, pipe in before.pipes {
    if pipe.state == :air and after.pipes[k].state == :water {
      is_at_ease(before, pipe.from) or is_at_ease(before, pipe.to)
    }
  }
}

// A plugged vessel is still plugged, and neither holds water nor carries any.
pub spec fn keeps_plugs(before: Sap, after: Sap) -> Bool {
  every k, pipe in before.pipes {
    now = after.pipes[k]
    if pipe.state == :plugged {
      now.state == :plugged and now.held() == 0 and now.carried == 0
    }
  }
}

// None of these junctions has a root, and no water-filled vessel or open cross-link leads out of
// them.
pub spec fn is_sealed(tree: Sap, pocket: [Int]) -> Bool {
  (every root in tree.roots { not pocket.has(root.junction) })
    and (every pipe in tree.pipes {
      if pipe.state == :water { pocket.has(pipe.from) == pocket.has(pipe.to) }
    })
}

// A chain of water leads to a root just when the junction is in no sealed pocket. A chain would
// have to leave any pocket, and without one, all that the junction is joined to makes a pocket.
pub spec fn is_joined_to_root(tree: Sap, junction: Int) -> Bool {
  every pocket: [Int] { not (is_sealed(tree, pocket) and pocket.has(junction)) }
}

pub spec fn can_refill_from(tree: Sap, junction: Int) -> Bool {
  is_at_ease(tree, junction) and is_joined_to_root(tree, junction)
}

// Each vessel that refills takes its water from a junction that was at ease and joined to a root.
pub spec fn refills_only_from_roots(before: Sap, spills: [Spill]) -> Bool {
  every spill in spills {
    if spill.amount < 0 { can_refill_from(before, spill.junction) }
  }
}

// If both of its ends were, neither is less strained than the one that it takes from. Vessels take
// turns, so those strains are as the earlier spills have left them.
pub spec fn refills_from_less_strained(before: Sap, spills: [Spill]) -> Bool {
  every turn, spill in spills { is_from_less_strained(before, spills[..turn], spill) }
}

pub spec fn is_from_less_strained(before: Sap, earlier: [Spill], spill: Spill) -> Bool {
  vessel = before.pipes[spill.vessel]
  if spill.amount < 0
      and can_refill_from(before, vessel.from)
      and can_refill_from(before, vessel.to) {
    strain_after(before, earlier, spill.junction)
      == min(strain_after(before, earlier, vessel.from), strain_after(before, earlier, vessel.to))
  }
}

spec fn strain_after(before: Sap, spills: [Spill], at: Int) -> Int {
  brim - before.water[at] - spills.sum(spill => spill.gave(at))
}

// Whatever the limits are, a vessel that's at ease from end to end is safe. Otherwise even a wet
// night couldn't mend the tree.
pub spec fn spares_those_at_ease(before: Sap, after: Sap) -> Bool {
  every k, pipe in before.pipes {
    if pipe.state == :water and is_at_ease(before, pipe.from) and is_at_ease(before, pipe.to) {
      after.pipes[k].state != :air
    }
  }
}

// ## A bubble's clock

// In these, `clocks` has the steps since each pipe last failed or refilled.

pub spec fn keeps_young_bubbles(before: Sap, clocks: [Int], after: Sap) -> Bool {
  every k, pipe in before.pipes {
    if pipe.state == :air and clocks[k] < air_before_refill { after.pipes[k].state == :air }
  }
}

pub spec fn plugs_only_old_bubbles(before: Sap, clocks: [Int], after: Sap) -> Bool {
  every k, pipe in before.pipes {
    if pipe.state != :plugged and after.pipes[k].state == :plugged {
      pipe.state == :air and clocks[k] >= air_before_plug
    }
  }
}

pub spec fn plugs_every_old_bubble(before: Sap, clocks: [Int], after: Sap) -> Bool {
  every k, pipe in before.pipes {
    if pipe.state == :air and clocks[k] >= air_before_plug { after.pipes[k].state == :plugged }
  }
}

pub spec fn starts_clocks_at_failure(before: Sap, after: Sap, clocks: [Int]) -> Bool {
  every k, pipe in before.pipes {
    if pipe.state != :air and after.pipes[k].state == :air { clocks[k] <= 1 }
  }
}
