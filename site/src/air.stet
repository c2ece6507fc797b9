// Air breaks into vessels that are strained too far, and they refill from the roots up. Those that
// don't refill in time are plugged.
import random { Rng }
import ./bore { megapascal }
import ./parts { Pipe, Spill }
import ./rules
import ./sap { Sap }
import ./supply
import ./timing { steps_per_second }

// A vessel can only refill from a junction that's under less strain than this.
const refilling_strain = megapascal / 2
const refilling_chance = 0.06

// A bubble lasts at least this long, however soon the strain eases.
const bubble_steps = 15 * steps_per_second

// A vessel is plugged once its bubble has lasted this long.
const plugging_steps = 60 * steps_per_second

// What becomes of a vessel in one step.
type Fate = fail | refill | plug
data Change { vessel: Size, fate: Fate }

// For each junction, whether an open cross-link joins it to the end of an air-filled vessel.
pub fn exposed_junctions(tree: Sap) -> List<Bool> {
  claim result.size == tree.water.size
  claim every junction in 0..result.size { result[junction] == rules.is_exposed(tree, junction) }

  var touches_air = List.filled(tree.water.size, false)
  for done, pipe in tree.pipes {
    invariant every junction in 0..touches_air.size {
      touches_air[junction] == rules.touches_air(tree.pipes[..done], junction)
    }

    if pipe.state == :air {
      (touches_air[pipe.from], touches_air[pipe.to]) = (true, true)
    }
  }

  var exposed = List.filled(tree.water.size, false)
  for pipe in tree.pipes {
    if pipe.kind != :cross_link or pipe.state != :water { continue }
    if touches_air[pipe.from] { exposed[pipe.to] = true }
    if touches_air[pipe.to] { exposed[pipe.from] = true }
  }

  exposed
}

pub fn limit_of(vessel: Pipe, exposed: [Bool]) -> Int {
  bore.breaking_strain(vessel.bore, exposed[vessel.from] or exposed[vessel.to])
}

// The chance in 10,000 that a vessel fails in one step. The further it's past its limit, the
// sooner it goes.
fn risk(strain: Int, limit: Int) -> Int {
  claim (result > 0) == (strain > limit)

  if strain <= limit { 0 } else { 10 + min(strain - limit, megapascal) / 2000 }
}

pub proof fn further_past_is_no_safer(less: u32, more: u32, limit: u32) {
  require less <= more
  claim risk(less, limit) <= risk(more, limit)
}

// For each junction, whether a vessel may refill from it.
fn refilling_sources(tree: Sap) -> List<Bool> {
  claim result.size == tree.water.size
  claim every junction, is_source in result { is_source == rules.can_refill_from(tree, junction) }

  reached = supply.reached_junctions(tree)
  List.filled_by(reached.size, at => reached[at] and tree.strain(at) < refilling_strain)
}

// The end that's a source, or the less strained one if both are.
fn source_of(tree: Sap, vessel: Pipe, sources: [Bool]) -> Size {
  if not sources[vessel.to] { return vessel.from }
  if not sources[vessel.from] { return vessel.to }
  if tree.strain(vessel.from) <= tree.strain(vessel.to) { vessel.from } else { vessel.to }
}

// Returns the water moved by each vessel that failed or refilled. `age_of` gives the steps for
// which an air-filled one has held its bubble.
pub fn step(edit tree: Sap, edit rng: Rng, age_of: fn(Size) -> Int) -> List<Spill> {
  claim rules.is_same_tree(old tree, tree)
  claim rules.are_spills_of(old tree.pipes, tree.pipes, result)
  claim every at in 0..tree.water.size {
    tree.water[at] == (old tree.water)[at] + result.sum(spill => spill.gave(at))
  }

  claim rules.fails_only_past_limit(old tree, tree) and rules.refills_only_at_ease(old tree, tree)
  claim rules.refills_only_from_roots(old tree, result)
  claim rules.refills_from_less_strained(old tree, result)
  claim every k, pipe in old tree.pipes {
    if pipe.state == :air and age_of(k) < bubble_steps { tree.pipes[k].state == :air }
  }

  claim every k, pipe in old tree.pipes {
    (tree.pipes[k].state == :plugged)
      == (pipe.state == :plugged or (pipe.state == :air and age_of(k) >= plugging_steps))
  }

  claim tree.taken == old tree.taken and tree.breathed == old tree.breathed
  claim every k, leaf in tree.leaves { leaf.opening <= (old tree.leaves)[k].opening }

  sources = refilling_sources(tree)
  changes = changes_due(tree, sources, edit rng, age_of)
  var spills = List<Spill>()
  for done, change in changes {
    invariant rules.are_spills_of(old tree.pipes, tree.pipes, spills)
    invariant every later in done..changes.size {
      tree.pipes[changes[later].vessel] == (old tree.pipes)[changes[later].vessel]
    }

    invariant every k, pipe in old tree.pipes {
      is_due = pipe.state == :air and age_of(k) >= plugging_steps
      (tree.pipes[k].state == :plugged)
        == (pipe.state == :plugged or (is_due and done > 0 and k <= changes[done - 1].vessel))
    }

    invariant every spill in spills { done > 0 and spill.vessel <= changes[done - 1].vessel }

    index = change.vessel
    match change.fate {
      :fail => spills.push(tree.admit_air(index))
      :refill => {
        source = source_of(tree, tree.pipes[index], sources)
        if tree.refill(index, source) is some(spill) { spills.push(spill) }
      }
      :plug => tree.plug(index)
    }
  }

  spills
}

// Every vessel is judged before any of them changes, so that none is favored by its number.
fn changes_due(tree: Sap, sources: [Bool], edit rng: Rng, age_of: fn(Size) -> Int) -> List<Change> {
  claim every change in result {
    change.vessel < tree.pipes.size and tree.pipes[change.vessel].kind == :vessel
  }

  claim every change in result {
    (vessel, age) = (tree.pipes[change.vessel], age_of(change.vessel))
    match change.fate {
      :fail => vessel.state == :water and rules.is_past_limit(tree, vessel)
      :refill => vessel.state == :air
        and bubble_steps <= age < plugging_steps
        and (sources[vessel.from] or sources[vessel.to])
      :plug => vessel.state == :air and age >= plugging_steps
    }
  }

  claim every index, pipe in tree.pipes {
    if pipe.state == :air and age_of(index) >= plugging_steps {
      result.has(Change { vessel: index, fate: :plug })
    }
  }

  claim every later in 0..result.size {
    every earlier in 0..later { result[earlier].vessel < result[later].vessel }
  }

  exposed = exposed_junctions(tree)
  var changes = List<Change>()
  for index, pipe in tree.pipes {
    invariant every earlier in changes { earlier.vessel < index }

    if pipe.kind != :vessel { continue }
    fate: Fate = match pipe.state {
      :water if is_failing(tree, pipe, exposed, edit rng) => :fail
      :air if age_of(index) >= plugging_steps => :plug
      :air if is_refilling(pipe, age_of(index), sources, edit rng) => :refill
      else => continue
    }

    changes.push(Change { vessel: index, fate })
  }

  changes
}

fn is_failing(tree: Sap, vessel: Pipe, exposed: [Bool], edit rng: Rng) -> Bool {
  chance = risk(tree.strain_on(vessel), limit_of(vessel, exposed))
  chance > 0 and rng.below(10_000) < chance
}

fn is_refilling(vessel: Pipe, age: Int, sources: [Bool], edit rng: Rng) -> Bool {
  has_source = sources[vessel.from] or sources[vessel.to]
  age >= bubble_steps and has_source and rng.chance(refilling_chance)
}
