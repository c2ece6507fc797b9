// One tree in its soil, under its sky. This moves everything on, and draw/ shows it.
import random { Rng }
import shading { mix }
import ./air
import ./anatomy { Anatomy }
import ./beads
import ./flow { Surroundings }
import ./foliage { Life }
import ./network { Network }
import ./parts { Pipe, Spill, State }
import ./rules
import ./sap { Sap }
import ./soil { Soil }
import ./supply
import ./timing { step_seconds, steps_per_second }
import ./weather { Weather }

// A tree meets soil that's any drier than this only as it's planted, so a drought's harm starts
// then.
const driest_nursery: F32 = 0.25

// A new tree's vessels count as having last changed this many steps before.
const long_ago = 1_000_000

// `lives` has an item for each leaf. For each pipe, `since_change` has the steps since it last
// failed or refilled, and `travels` how far its beads have moved. `spills` has an item for each
// vessel that failed or refilled in the last step. `died_at` is the step in which the last leaf
// died.
pub type World {
  pub readonly seed: Int,
  pub readonly anatomy: Anatomy,
  pub readonly tree: Sap,
  pub readonly lives: List<Life>,
  pub readonly since_change: List<Int>,
  pub readonly travels: List<F32>,
  pub readonly spills: List<Spill> = [],
  pub soil: Soil,
  pub weather: Weather,
  pub readonly steps: Int = 0,
  pub readonly died_at: Int? = none,
  pub readonly paths: Network,
  rng: Rng,
}
  claim @since_change.size == @travels.size == @tree.pipes.size and @lives.size == @tree.leaves.size

  // ## Its shape

  // Its seed is all that it takes to grow it again.
  claim identical(@anatomy, Anatomy.new(@seed))
  claim every method { @seed == old @seed }

  // Nothing adds, moves or widens a pipe, or changes a leaf's limit.
  claim every method { rules.is_same_tree(old @tree, @tree) }
  claim every method { identical(@anatomy, old @anatomy) }

  // ## Its vessels

  // A vessel fails only if it's past its limit, or is nicked.
  claim every method except [nick] { rules.fails_only_past_limit(old @tree, @tree) }
  claim every method except [nick] { rules.spares_those_at_ease(old @tree, @tree) }

  // It refills only at ease, and never in its first 15 seconds.
  claim every method { rules.refills_only_at_ease(old @tree, @tree) }
  claim every method {
    rules.keeps_young_bubbles(old @tree, old @since_change, @tree)
  }

  // It's never plugged before it has held air for 60 seconds, and is then plugged for good.
  claim every method {
    rules.plugs_only_old_bubbles(old @tree, old @since_change, @tree)
  }
  claim every method { rules.keeps_plugs(old @tree, @tree) }

  // Those seconds are counted from when it failed.
  claim every method {
    rules.starts_clocks_at_failure(old @tree, @tree, @since_change)
  }

  // No tool refills or plugs one or moves its clock, so the step's claims cover every refill.
  claim every method except [step] {
    every k, pipe in old @tree.pipes {
      if pipe.state == :air {
        @tree.pipes[k].state == :air and @since_change[k] == (old @since_change)[k]
      }
    }
  }

  // Only a step moves the beads.
  claim every method except [step] { identical(@travels, old @travels) }

  // ## Its leaves

  // A leaf that has fallen has no open pores.
  claim every k, life in @lives {
    if life.size == 0 { @tree.leaves[k].opening == 0 }
  }

  // A dead leaf never buds.
  claim every method {
    every k, life in old @lives {
      if life.is_dead() { @lives[k].is_dead() }
    }
  }

  // Its 60 seconds are counted from when it fell.
  claim every method {
    every k, life in old @lives {
      if life.size != 0 and @lives[k].size == 0 { @lives[k].since_fall == 0 }
    }
  }

  // No tool makes a leaf fall or bud, or moves that clock.
  claim every method except [step, age_leaves] {
    every k, life in old @lives {
      (life.size == 0) == (@lives[k].size == 0) and @lives[k].since_fall == life.since_fall
    }
  }

  // The tree is dead only if every leaf is, and its time of death never changes.
  claim every life in @lives { @died_at is none or life.is_dead() }
  claim every method { old @died_at is none or @died_at == old @died_at }

pub fn World.new(seed: Int, weather: Weather = Weather {}) -> World {
  claim result.seed == seed and result.steps == 0

  anatomy = Anatomy.new(seed)
  tree = anatomy.filled_with_sap()
  var world = World {
    seed,
    anatomy,
    tree,
    lives: tree.leaves.map(_ => Life {}),
    since_change: List.filled(tree.pipes.size, long_ago),
    travels: List.filled(tree.pipes.size, 0),
    soil: Soil.new(min(weather.drought, driest_nursery)),
    weather,
    paths: flow.network_of(tree),
    rng: random.new(seed),
  }

  // The first picture should be of a tree at work. So it gets a few long steps, in which its pores
  // open and their pull reaches the roots, and then a short one to give its flows their usual size.
  for _ in 0..11 { world.move_water(steps_per_second) }
  world.soil = Soil.new(weather.drought)
  world.move_water(1)
  world
}

pub fn World.step(edit self) {
  // Water reaches or leaves a junction only by what its own roots, pipes and leaves record.
  claim rules.are_spills_of(old @tree.pipes, @tree.pipes, @spills)
  claim every at in 0..@tree.water.size {
    @tree.water[at]
      == (old @tree.water)[at] + rules.flow_into(@tree, at) + @spills.sum(spill => spill.gave(at))
  }

  claim @tree.taken == old @tree.taken + @tree.roots.sum(root => root.drawn)
  claim @tree.breathed == old @tree.breathed + @tree.leaves.sum(leaf => leaf.breath)

  // The tree mends from the roots up, so a vessel that's cut off from them at both ends stays
  // empty.
  claim rules.refills_only_from_roots(old @tree, @spills)
  claim rules.refills_from_less_strained(old @tree, @spills)

  // No leaf breathes water in, and one that starts the step closed breathes nothing.
  claim every k, leaf in @tree.leaves {
    leaf.breath >= 0 and ((old @tree.leaves)[k].opening > 0 or leaf.breath == 0)
  }

  // Nor does a dead one, from the step in which it dies.
  claim every k, life in @lives {
    if life.is_dead() { @tree.leaves[k].breath == 0 }
  }

  // No bubble outlasts its 60 seconds.
  claim rules.plugs_every_old_bubble(old @tree, old @since_change, @tree)

  // A bubble's clock keeps time.
  claim every k, pipe in old @tree.pipes {
    if pipe.state == :air and @tree.pipes[k].state == :air {
      @since_change[k] == (old @since_change)[k] + 1
    }
  }

  // So does a fallen leaf's.
  claim every k, life in old @lives {
    if life.size == 0 and @lives[k].size == 0 { @lives[k].since_fall == life.since_fall + 1 }
  }

  // The tree dies in the step in which its last leaf does.
  claim if old @died_at is none and @lives.all(life => life.is_dead()) { @died_at == @steps }

  @steps += 1
  @weather.step(step_seconds)
  @soil.step(@weather.drought, step_seconds)
  @spills = air.step(edit @tree, edit @rng, index => @since_change[index])
  @move_water(1)
  @age_leaves()
  tick_clocks(edit @since_change, @spills)
  beads.step(edit @travels, @tree.pipes)
}

fn tick_clocks(edit since_change: [Int], spills: [Spill]) {
  claim every spill in spills { since_change[spill.vessel] == 1 }
  claim every k, steps in since_change {
    spills.count(spill => spill.vessel == k) > 0 or steps == (old since_change)[k] + 1
  }

  for spill in spills { since_change[spill.vessel] = 0 }
  for edit steps in since_change { steps += 1 }
}

fn World.move_water(edit self, steps: Int) {
  seconds = F32(steps) * step_seconds
  brightness = @weather.daylight() * mix(1, 0.5, @soil.rain)
  exposures = foliage.exposures(@anatomy.blades, @lives, @weather.sunward())
  for k, edit life in @lives {
    // Even a leaf in deep shade gets some light from the sky.
    life.sunlight = mix(life.sunlight, brightness * mix(0.14, 1, exposures[k]), min(seconds * 3, 1))
  }

  around = Surroundings {
    soil_strains: @tree.roots.map(root => @soil.strain_at(@anatomy.places[root.junction])),
    thirsts: @lives.map(life => life.thirst(@soil.rain)),
    openings: List.filled_by(@lives.size, k => {
      leaf = @tree.leaves[k]
      @lives[k].wanted_opening(leaf, @tree.strain(leaf.junction), seconds)
    }),
  }

  plan = flow.plan(@tree, @paths, around, steps: F64(steps))
  prove every k, life in @lives { life.size != 0 or plan.openings[k] == 0 }
  @tree.advance(plan)
}

fn World.age_leaves(edit self) {
  reached = supply.reached_junctions(@tree)
  for k, edit life in @lives {
    leaf = @tree.leaves[k]
    life.is_cut_off = not reached[leaf.junction]
    life.age(@tree.strain(leaf.junction) > leaf.limit)
    if life.size == 0 { @tree.close_pores(k) }
  }

  if @died_at is none and @lives.all(life => life.is_dead()) { @died_at = @steps }
}

// ## Meddling

pub fn World.set_link(edit self, index: Size, is_open: Bool) {
  claim @tree.pipes[index].state == (if is_open { :water } else { :cut })
  claim every k, pipe in @tree.pipes { k == index or pipe == (old @tree.pipes)[k] }
  claim @tree.water == old @tree.water

  @tree.set_link(index, is_open)
}

pub fn World.nick(edit self, index: Size) {
  spec vessel = (old @tree.pipes)[index]
  spec state = if vessel.state == :plugged { State.plugged } else { State.air }
  claim @tree.pipes == (old @tree.pipes).with_item_at(index, Pipe { ..vessel, state, carried: 0 })
  claim @tree.water
    == (old @tree.water).with_item_at(vessel.to, (old @tree.water)[vessel.to] + vessel.held())
  claim @tree.taken == old @tree.taken and @tree.breathed == old @tree.breathed

  if @tree.pipes[index].state is :air | :plugged { return }
  _ = @tree.admit_air(index)
  @since_change[index] = 0
}

// ## How it stands

// Whether it's time for the tree to make way for the next, because it has been dead for 30 seconds,
// or is 15 minutes old and mostly dead.
pub fn World.is_spent(self) -> Bool {
  spec dead = @lives.count(life => life.is_dead())
  spec living = @lives.size - dead
  spec is_long_dead = @died_at is some(step) and @steps - step >= rules.death_before_making_way
  claim result == (is_long_dead or (@steps >= rules.old_age and dead > living))

  // A class never loses a young tree that still has a leaf, or any tree that has kept half of them.
  claim if living > 0 and (@steps < rules.old_age or living >= dead) { not result }

  if @died_at is some(step) and @steps - step >= 30 * steps_per_second { return true }
  @steps >= 15 * 60 * steps_per_second and @lives.count(life => life.is_dead()) * 2 > @lives.size
}

// The junction that supplies each leaf that isn't dead.
pub fn World.living_supplies(self) -> List<Size> {
  claim result.size == @lives.count(life => not life.is_dead())
  claim every k, life in @lives { life.is_dead() or result.has(@tree.leaves[k].junction) }
  claim every junction in result {
    any k, life in @lives { not life.is_dead() and @tree.leaves[k].junction == junction }
  }

  var supplies = List<Size>()
  for k, life in @lives {
    if not life.is_dead() { supplies.push(@tree.leaves[k].junction) }
  }

  supplies
}

pub fn World.seconds_since_change(self, index: Size) -> F32 {
  F32(@since_change[index]) * step_seconds
}
