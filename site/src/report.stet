// The figures and the sentence that the page shows beside the tree.
import ./flow
import ./sap { Sap }
import ./supply
import ./world { World }

const nanoliters_a_deciliter = 100_000_000

// The water's accounts, in tenths of a liter.
pub data Ledger { taken: Int, in_tree: Int, breathed: Int }

// Rounding each figure by itself could spoil the sum, so the middle one takes up the slack.
pub fn ledger(tree: Sap) -> Ledger {
  claim result.taken == result.in_tree + result.breathed
  claim 0 <= tree.taken - result.taken * nanoliters_a_deciliter < nanoliters_a_deciliter
  claim 0 <= tree.breathed - result.breathed * nanoliters_a_deciliter < nanoliters_a_deciliter
  claim (tree.in_tree() - result.in_tree * nanoliters_a_deciliter).abs() < nanoliters_a_deciliter

  // The panel couldn't print an amount that's less than nothing.
  claim result.taken >= 0 and result.in_tree >= 0 and result.breathed >= 0

  breathed = tree.breathed.floor_div(nanoliters_a_deciliter)
  Ledger {
    taken: tree.taken.floor_div(nanoliters_a_deciliter),
    in_tree: (tree.in_tree() + tree.breathed).floor_div(nanoliters_a_deciliter) - breathed,
    breathed,
  }
}

// `shut` counts the leaves that the strain has closed or that have fallen, and `cut_off` those with
// no route to a root. `breath` is in milliliters a second, and `age` in seconds since planting.
pub data Report {
  age: Int,
  ledger: Ledger,
  vessels: Int,
  air_filled: Int,
  plugged: Int,
  just_failed: Int,
  just_refilled: Int,
  leaves: Int,
  shut: Int,
  dead: Int,
  cut_off: Int,
  breath: Int,
  soil_dryness: F32,
  daylight: F32,
  rain: F32,
}

pub fn Report.new(shown: World) -> Report {
  claim result.ledger == ledger(shown.tree)

  tree = shown.tree
  var just_failed = 0, just_refilled = 0
  for index, trace in shown.traces {
    if trace.since_change > 3 * flow.steps_per_second { continue }
    if tree.pipes[index].state == :air { just_failed += 1 } else { just_refilled += 1 }
  }

  // The leaves learn that they're cut off in the next step, and a pause puts that off.
  reached = supply.reached_junctions(tree)
  Report {
    age: shown.steps / flow.steps_per_second,
    ledger: ledger(tree),
    vessels: tree.pipes.count(pipe => pipe.kind == :vessel),
    air_filled: tree.pipes.count(pipe => pipe.state == :air),
    plugged: tree.pipes.count(pipe => pipe.state == :plugged),
    just_failed,
    just_refilled,
    leaves: tree.leaves.size,
    shut: count_shut(shown),
    dead: shown.lives.count(life => life.is_dead()),
    cut_off: tree.leaves.count(leaf => not reached[leaf.junction]),
    breath: tree.leaves.sum(leaf => leaf.breath) * flow.steps_per_second / 1_000_000,
    soil_dryness: dryness_at_roots(shown),
    daylight: shown.weather.daylight(),
    rain: shown.soil.rain,
  }
}

fn count_shut(shown: World) -> Int {
  var count = 0
  for k, leaf in shown.tree.leaves {
    if shown.tree.strain(leaf.junction) > leaf.limit or shown.lives[k].size == 0 { count += 1 }
  }

  count
}

fn dryness_at_roots(shown: World) -> F32 {
  var total: F32 = 0
  for root in shown.tree.roots {
    total += shown.soil.dryness_at(shown.anatomy.places[root.junction])
  }

  total / F32(shown.tree.roots.size)
}

pub table Story | text: Str {
  thriving      | "Sunlit leaves breathe out water, and that pulls whole chains of it up from the roots."
  resting       | "In the dark the pores close. The pull stops, and the strain drains out of the wood."
  straining     | "The soil is drying, so the leaves pull harder. Vessels turn amber, then red, as they near their limit."
  breaking      | "Air is breaking in, widest vessels first. Each one that fails throws its load onto the rest."
  guarding      | "Leaves have shut their pores to spare the routes that still feed them."
  dying_back    | "Air has broken every route to part of the crown. The leaves there wither and fall."
  severed       | "No thread of water joins a leaf to the soil. Vessels refill from the roots up, after 15 seconds, if the strain is under 0.5 MPa."
  scarred       | "Air still blocks some vessels. They refill from the roots up, after 15 seconds, if the strain is under 0.5 MPa."
  raining       | "Rain is soaking in, and the strain eases from the roots up."
  mending       | "Where the strain has eased, bubbles dissolve, and water climbs back into the empty vessels."
}

// The most telling thing that's going on.
pub fn Report.story(self) -> Story {
  claim (result == :severed) == (@cut_off == @leaves)

  if @cut_off == @leaves { return :severed }
  if @just_refilled > @just_failed + 2 { return :mending }
  if @rain > 0.4 { return :raining }
  if @cut_off * 10 > @leaves { return :dying_back }
  if @shut * 4 > @leaves { return :guarding }
  if @just_failed > 0 { return :breaking }
  if @daylight < 0.1 { return :resting }
  if @air_filled > 0 { return :scarred }
  if @soil_dryness > 0.25 { :straining } else { :thriving }
}
