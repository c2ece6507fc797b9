// All of the tree's water, and the rules that it keeps. Other modules work out what they'd like
// the water to do, but they can only move it through the methods here.
import ./bore
import ./parts { Amount, Leaf, Opening, Pipe, Root, Spill }

// What a junction holds under no strain. Each nanoliter that it's short adds a pascal of strain.
pub const brim = 40_000_000

// `water` is what each junction holds. `taken` is all that has come from the soil, less any that
// the soil took back, and `breathed` is all that the leaves have let out.
pub type Sap {
  pub readonly water: List<Int>,
  pub readonly pipes: List<Pipe>,
  pub readonly roots: List<Root>,
  pub readonly leaves: List<Leaf>,
  pub readonly taken: Int,
  pub readonly breathed: Int = 0,
}
  // Water taken from the soil equals water in the tree plus water breathed out.
  claim @taken == @water.sum() + @pipes.sum(pipe => pipe.held()) + @breathed
  // An air-filled vessel carries nothing, and nor does a plugged one or a cut cross-link.
  claim every pipe in @pipes { pipe.state == :water or pipe.carried == 0 }
  // A leaf's pores are closed whenever the strain on its supply is past its limit.
  claim every leaf in @leaves {
    leaf.junction < @water.size
      and (brim - @water[leaf.junction] <= leaf.limit or leaf.opening == 0)
  }
  // No junction ever gives water that it doesn't have.
  claim every amount in @water { amount >= 0 }
  // No water comes in through the leaves.
  claim @breathed >= 0
  // Every pipe joins junctions of this tree. No vessel is ever cut, and no cross-link holds air or
  // is plugged.
  claim every pipe in @pipes {
    pipe.from < @water.size and pipe.to < @water.size and pipe.is_sound()
  }

// A tree that's full and at rest. What it holds was taken from the soil as it grew.
pub fn Sap.new(junction_count: Size, pipes: [Pipe], roots: [Root], leaves: [Leaf]) -> Sap {
  require leaves.all(leaf => leaf.junction < junction_count and leaf.opening == 0)
  require pipes.all(pipe => pipe.from < junction_count and pipe.to < junction_count)
  require pipes.all(pipe => pipe.carried == 0 and pipe.is_sound())

  water = List.filled(junction_count, brim)
  Sap { water, pipes, roots, leaves, taken: water.sum() + pipes.sum(pipe => pipe.held()) }
}

pub fn Sap.in_tree(self) -> Int {
  claim @taken == result + @breathed

  @water.sum() + @pipes.sum(pipe => pipe.held())
}

pub fn Sap.strain(self, junction: Int) -> Int { brim - @water[junction] }

// The strain on a pipe is that of its more strained end.
pub fn Sap.strain_on(self, pipe: Pipe) -> Int { max(@strain(pipe.from), @strain(pipe.to)) }

// ## Changing the routes

// Fills a vessel with air, which pushes its water out into the junction above.
pub fn Sap.admit_air(edit self, index: Size) -> Spill {
  require index < @pipes.size and @pipes[index].kind == :vessel and @pipes[index].state == :water
  spec vessel = (old @pipes)[index]
  claim result == Spill { vessel: index, junction: vessel.to, amount: vessel.held() }
  claim @water == (old @water).with_item_at(vessel.to, (old @water)[vessel.to] + vessel.held())
  claim @pipes == (old @pipes).with_item_at(index, Pipe { ..vessel, state: :air, carried: 0 })
  claim identical(self, Sap { ..old self, water: @water, pipes: @pipes })

  edit pipe = @pipes[index]
  spill = Spill { vessel: index, junction: pipe.to, amount: pipe.held() }
  @water[pipe.to] += spill.amount
  (pipe.state, pipe.carried) = (:air, 0)
  spill
}

// Fills a vessel with water again from one of its ends, if that has enough to give.
pub fn Sap.refill(edit self, index: Size, source: Size) -> Spill? {
  require index < @pipes.size and @pipes[index].kind == :vessel and @pipes[index].state == :air
  require source == @pipes[index].from or source == @pipes[index].to
  spec vessel = (old @pipes)[index]
  claim (result is none) == ((old @water)[source] < bore.volume(vessel.bore))
  claim if result is none { identical(self, old self) }
  claim if result is some(spill) {
    spill.vessel == index
      and spill.junction == source
      and spill.amount == -bore.volume(vessel.bore)
      and @water == (old @water).with_item_at(source, (old @water)[source] + spill.amount)
      and @pipes == (old @pipes).with_item_at(index, Pipe { ..vessel, state: :water })
  }

  // Nothing else changes, but that a leaf closes if it's now past its limit.
  claim identical(self, Sap { ..old self, water: @water, pipes: @pipes, leaves: @leaves })
  claim @leaves.size == old @leaves.size
  claim every k, leaf in old @leaves {
    @leaves[k]
      == if brim - @water[leaf.junction] > leaf.limit { Leaf { ..leaf, opening: 0 } } else { leaf }
  }

  edit pipe = @pipes[index]
  spill = Spill { vessel: index, junction: source, amount: -bore.volume(pipe.bore) }
  if @water[source] + spill.amount < 0 { return none }
  @water[source] += spill.amount
  pipe.state = :water

  // Giving that water may have taken a leaf's supply past its limit.
  for edit leaf in @leaves {
    if brim - @water[leaf.junction] > leaf.limit { leaf.opening = 0 }
  }

  spill
}

// Seals off an air-filled vessel. It was empty already, so no water moves.
pub fn Sap.plug(edit self, index: Size) {
  require index < @pipes.size and @pipes[index].state == :air
  claim @pipes == (old @pipes).with_item_at(index, Pipe { ..(old @pipes)[index], state: :plugged })
  claim identical(self, Sap { ..old self, pipes: @pipes })

  @pipes[index].state = :plugged
}

pub fn Sap.set_link(edit self, index: Size, is_open: Bool) {
  require index < @pipes.size and @pipes[index].kind == :cross_link
  spec link = (old @pipes)[index]
  claim if is_open {
    @pipes == (old @pipes).with_item_at(index, Pipe { ..link, state: :water })
  }

  claim if not is_open {
    @pipes == (old @pipes).with_item_at(index, Pipe { ..link, state: :cut, carried: 0 })
  }

  claim identical(self, Sap { ..old self, pipes: @pipes })

  edit pipe = @pipes[index]
  if is_open { pipe.state = :water } else { (pipe.state, pipe.carried) = (:cut, 0) }
}

pub fn Sap.close_pores(edit self, index: Size) {
  require index < @leaves.size
  claim @leaves == (old @leaves).with_item_at(index, Leaf { ..(old @leaves)[index], opening: 0 })
  claim identical(self, Sap { ..old self, leaves: @leaves })

  @leaves[index].opening = 0
}

// ## Moving the water

// One step's wishes, with an item for each root, pipe or leaf.
pub data Plan {
  draws: List<Amount>,
  flows: List<Amount>,
  breaths: List<Amount>,
  openings: List<Opening>,
}

// What these flows would add to a junction, if each pipe that's full of water carried its own.
spec fn wished_into(pipes: [Pipe], flows: [Amount], at: Int) -> Int {
  range_list(0, pipes.size).sum(k => {
    if pipes[k].state == :water { Pipe { ..pipes[k], carried: flows[k] }.gave(at) } else { 0 }
  })
}

// Follows the plan as far as the rules allow.
pub fn Sap.advance(edit self, plan: Plan) {
  require plan.draws.size == @roots.size and plan.flows.size == @pipes.size
  require plan.breaths.size == @leaves.size and plan.openings.size == @leaves.size

  // Water reaches or leaves a junction only by what its own roots, pipes and leaves record.
  claim @water.size == old @water.size
  claim every at in 0..@water.size {
    @water[at]
      == (old @water)[at]
        + @roots.sum(root => root.gave(at))
        + @pipes.sum(pipe => pipe.gave(at))
        + @leaves.sum(leaf => leaf.gave(at))
  }

  claim @taken == old @taken + @roots.sum(root => root.drawn)
  claim @breathed == old @breathed + @leaves.sum(leaf => leaf.breath)

  // Flows that would leave no junction short are all made in full, however much passes through one.
  claim {
    is_affordable = every at, held in old @water {
      held + @roots.sum(root => root.gave(at)) + wished_into(old @pipes, plan.flows, at) >= 0
    }

    every k, pipe in @pipes {
      if is_affordable and pipe.state == :water { pipe.carried == plan.flows[k] }
    }
  }

  // Closed pores let nothing out, and pores that aren't overstrained open as the plan asks.
  claim @leaves.size == old @leaves.size
  claim every k, leaf in @leaves {
    leaf.breath >= 0
      and ((old @leaves)[k].opening > 0 or leaf.breath == 0)
      and (brim - @water[leaf.junction] > leaf.limit or leaf.opening == plan.openings[k])
  }

  // The routes, the roots and the leaves' limits stay as they are.
  claim @roots.size == old @roots.size
  claim every k, root in @roots { root.junction == (old @roots)[k].junction }
  claim @pipes.size == old @pipes.size
  claim every k, pipe in @pipes { pipe == Pipe { ..(old @pipes)[k], carried: pipe.carried } }
  claim every k, leaf in @leaves {
    leaf.junction == (old @leaves)[k].junction and leaf.limit == (old @leaves)[k].limit
  }

  @taken += draw(edit @water, edit @roots, plan.draws)
  carry(edit @water, edit @pipes, plan.flows)
  @breathed += breathe(edit @water, edit @leaves, plan.breaths)
  for k, edit leaf in @leaves {
    leaf.opening = if brim - @water[leaf.junction] > leaf.limit { 0 } else { plan.openings[k] }
  }
}

fn draw(edit water: [Int], edit roots: [Root], wishes: [Amount]) -> Int {
  claim every at in 0..water.size {
    water[at] == (old water)[at] + roots.sum(root => root.gave(at))
  }

  var total = 0
  for k, edit root in roots {
    invariant every at in 0..water.size {
      water[at] == (old water)[at] + roots[..k].sum(done => done.gave(at))
    }

    root.drawn = max(wishes[k], -water[root.junction])
    water[root.junction] += root.drawn
    total += root.drawn
  }

  total
}

// More can pass through a junction than it holds, so the flows are judged by where they all end up.
// Only if that would overdraw a junction is each one cut to what's there when its turn comes.
fn carry(edit water: [Int], edit pipes: [Pipe], wishes: [Amount]) {
  carry_each(edit water, edit pipes, wishes, is_rationed: false)
  if water.all(amount => amount >= 0) { return }
  take_back(edit water, pipes)
  carry_each(edit water, edit pipes, wishes, is_rationed: true)
}

fn take_back(edit water: [Int], pipes: [Pipe]) {
  claim every at in 0..water.size {
    water[at] == (old water)[at] - pipes.sum(pipe => pipe.gave(at))
  }

  for pipe in pipes {
    water[pipe.from] += pipe.carried
    water[pipe.to] -= pipe.carried
  }
}

fn carry_each(edit water: [Int], edit pipes: [Pipe], wishes: [Amount], is_rationed: Bool) {
  claim every at in 0..water.size {
    water[at] == (old water)[at] + pipes.sum(pipe => pipe.gave(at))
  }

  claim if not is_rationed {
    every at in 0..water.size {
      water[at] == (old water)[at] + wished_into(old pipes, wishes, at)
    }
  }

  for k, edit pipe in pipes {
    invariant every at in 0..water.size {
      water[at] == (old water)[at] + pipes[..k].sum(done => done.gave(at))
    }

    possible = if is_rationed {
      wishes[k].clamp(-water[pipe.to], water[pipe.from])
    } else {
      wishes[k]
    }

    pipe.carried = if pipe.state == :water { possible } else { 0 }
    water[pipe.from] -= pipe.carried
    water[pipe.to] += pipe.carried
  }
}

fn breathe(edit water: [Int], edit leaves: [Leaf], wishes: [Amount]) -> Int {
  claim every at in 0..water.size {
    water[at] == (old water)[at] + leaves.sum(leaf => leaf.gave(at))
  }

  var total = 0
  for k, edit leaf in leaves {
    invariant every at in 0..water.size {
      water[at] == (old water)[at] + leaves[..k].sum(done => done.gave(at))
    }

    leaf.breath = if leaf.opening > 0 { wishes[k].clamp(0, water[leaf.junction]) } else { 0 }
    water[leaf.junction] -= leaf.breath
    total += leaf.breath
  }

  total
}
