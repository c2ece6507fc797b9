// The figures and the sentence that the page shows beside the tree.
import ./power
import ./rules
import ./sap { Sap }
import ./supply
import ./timing { steps_per_second }
import ./world { World }

const nanoliters_a_deciliter = 100_000_000

// The water's accounts, in tenths of a liter.
pub data Ledger { taken: Int, in_tree: Int, breathed: Int }

// Rounding each figure by itself could spoil the sum, so the middle one takes up the slack.
pub fn ledger(tree: Sap) -> Ledger {
  claim result.taken == result.in_tree + result.breathed
  claim 0 <= tree.taken - result.taken * nanoliters_a_deciliter < nanoliters_a_deciliter
  claim 0 <= tree.breathed - result.breathed * nanoliters_a_deciliter < nanoliters_a_deciliter
  claim (tree.in_tree() - result.in_tree * nanoliters_a_deciliter).abs() < nanoliters_a_deciliter

  // The panel couldn't print an amount that's less than nothing.
  claim result.taken >= 0 and result.in_tree >= 0 and result.breathed >= 0

  breathed = tree.breathed.floor_div(nanoliters_a_deciliter)
  Ledger {
    taken: tree.taken.floor_div(nanoliters_a_deciliter),
    in_tree: (tree.in_tree() + tree.breathed).floor_div(nanoliters_a_deciliter) - breathed,
    breathed,
  }
}

// `shut` counts the leaves that the strain has closed or that have fallen, including the dead, and
// `cut_off` the living ones with no route to a root. The tree `is_walled_off` if they're all cut
// off, and would be even if every air-filled vessel refilled. `breath` is in milliliters a second,
// and `age` and `died_at` are in seconds since planting.
pub data Report {
  age: Int,
  died_at: Int?,
  ledger: Ledger,
  vessels: Int,
  air_filled: Int,
  plugged: Int,
  just_failed: Int,
  just_refilled: Int,
  leaves: Int,
  shut: Int,
  dead: Int,
  cut_off: Int,
  is_walled_off: Bool,
  percent_lost: Int,
  breath: Int,
  soil_dryness: F32,
  daylight: F32,
  rain: F32,
}

// `share_lost` is the latest measurement of the carrying power.
pub fn Report.new(shown: World, share_lost: F64) -> Report {
  spec is_severed = every k, life in shown.lives {
    life.is_dead() or not rules.is_joined_to_root(shown.tree, shown.tree.leaves[k].junction)
  }

  claim result.ledger == ledger(shown.tree)
  claim (result.cut_off == result.leaves - result.dead) == is_severed
  claim (result.percent_lost == 100) == is_severed
  claim result.dead == shown.lives.count(life => life.is_dead())
  claim result.plugged == shown.tree.pipes.count(pipe => pipe.state == :plugged)
  claim result.died_at == shown.died_at.map(steps => steps / rules.second)

  tree = shown.tree
  var just_failed = 0, just_refilled = 0
  for index, steps in shown.since_change {
    if steps > 3 * steps_per_second { continue }
    if tree.pipes[index].state == :air { just_failed += 1 } else { just_refilled += 1 }
  }

  // The leaves learn that they're cut off in the next step, and a pause puts that off.
  living = shown.living_supplies()
  cut_off = count_unreached(living, supply.reached_junctions(tree))
  Report {
    age: shown.steps / steps_per_second,
    died_at: shown.died_at.map(steps => steps / steps_per_second),
    ledger: ledger(tree),
    vessels: tree.pipes.count(pipe => pipe.kind == :vessel),
    air_filled: tree.pipes.count(pipe => pipe.state == :air),
    plugged: tree.pipes.count(pipe => pipe.state == :plugged),
    just_failed,
    just_refilled,
    leaves: tree.leaves.size,
    shut: count_shut(shown),
    dead: tree.leaves.size - living.size,
    cut_off,
    is_walled_off: cut_off == living.size
      and count_unreached(living, supply.reached_if_air_cleared(tree)) == living.size,
    percent_lost: power.percent(share_lost, cut_off == living.size),
    breath: tree.leaves.sum(leaf => leaf.breath) * steps_per_second / 1_000_000,
    soil_dryness: dryness_at_roots(shown),
    daylight: shown.weather.daylight(),
    rain: shown.soil.rain,
  }
}

fn count_unreached(junctions: [Size], reached: [Bool]) -> Int {
  junctions.count(junction => not reached[junction])
}

fn count_shut(shown: World) -> Int {
  var count = 0
  for k, leaf in shown.tree.leaves {
    if shown.tree.strain(leaf.junction) > leaf.limit or shown.lives[k].size == 0 { count += 1 }
  }

  count
}

fn dryness_at_roots(shown: World) -> F32 {
  var total: F32 = 0
  for root in shown.tree.roots {
    total += shown.soil.dryness_at(shown.anatomy.places[root.junction])
  }

  total / F32(shown.tree.roots.size)
}

pub table Story   | text: Str {
  thriving        | "Sunlit leaves breathe out water, and that pulls whole chains of it up from the roots."
  resting         | "In the dark the pores close. The pull stops, and the strain drains out of the wood."
  dry_night       | "In the dark the pores are closed, but dry soil keeps the wood strained."
  straining       | "The soil is dry, so the leaves pull harder. Vessels turn amber, then red, as they near their limit."
  breaking        | "Air is breaking in, widest vessels first. Each one that fails throws its load onto the rest."
  guarding        | "Leaves have shut their pores to spare the routes that still feed them."
  dying_back      | "Air has broken every route to part of the crown. The leaves there wither and fall."
  severed         | "No thread of water joins a leaf to the soil. Vessels refill from the roots up, after 15 seconds, if the strain is under 0.5 MPa."
  blocked         | "Air still blocks some vessels. They refill from the roots up, after 15 seconds, if the strain is under 0.5 MPa."
  raining         | "Rain is soaking in, and the strain eases from the roots up."
  mending         | "Where the strain has eased, bubbles dissolve, and water climbs back into the empty vessels."
  scarred         | "The tree lives, but it's scarred for good. Plugged vessels never carry water again, and dead leaves never bud."
  scarred_mending | "Where the strain has eased, bubbles dissolve and water climbs back. But no plug clears, and no dead leaf buds."
  scarred_severed | "No thread of water joins a living leaf to the soil. Air clears from the roots up, after 15 seconds, under 0.5 MPa, but plugs stay."
  walled_off      | "No thread of water joins a living leaf to the soil. Plugs block every route, and they're there for good."
  dead            | "Every leaf is dead, and none will bud again."
}

// The soil is called dry above this dryness, and rain is worth a story above this strength. It's
// night below this daylight.
const dry_soil: F32 = 0.25
const steady_rain: F32 = 0.4
const nightfall: F32 = 0.1

// The tree is mending once its refills outnumber its failures by more than this.
const mending_lead = 2

// It's dying back once more than this percentage of its living leaves are cut off.
const dieback_percent = 10

// It's guarding its routes once more than this percentage of them are shut.
const guarding_percent = 25

// The most telling thing that's going on.
pub fn Report.story(self) -> Story {
  claim (result == :dead) == (@died_at is not none)
  claim (result is :severed | :scarred_severed | :walled_off)
    == (@died_at is none and @cut_off == @leaves - @dead)

  // A tree with a plug or a dead leaf is never called well, or told that it will simply mend.
  claim if @plugged > 0 or @dead > 0 {
    result is not :thriving | :resting | :dry_night | :straining | :blocked | :mending | :severed
  }

  // A tree in dry soil is never called well, or told that the night eases its strain.
  claim if @soil_dryness > 0.25 { result is not :thriving | :resting }
  claim if result is :dry_night | :straining { @soil_dryness > 0.25 }

  // A severed tree is told how air clears only if that could join a living leaf to the soil again.
  claim if @is_walled_off { result is not :severed | :scarred_severed }

  (living, is_scarred) = (@leaves - @dead, @plugged > 0 or @dead > 0)
  if @died_at is not none { return :dead }
  if @cut_off == living {
    return if @is_walled_off {
      :walled_off
    } else if is_scarred {
      :scarred_severed
    } else {
      :severed
    }
  }

  if @just_refilled > @just_failed + mending_lead {
    return if is_scarred { :scarred_mending } else { :mending }
  }

  if @rain > steady_rain { return :raining }
  if @cut_off * 100 > living * dieback_percent { return :dying_back }
  if (@shut - @dead) * 100 > living * guarding_percent { return :guarding }
  if @just_failed > 0 { return :breaking }
  if is_scarred { return :scarred }
  is_dry = @soil_dryness > dry_soil
  if @daylight < nightfall {
    return if is_dry { :dry_night } else { :resting }
  }

  if @air_filled > 0 { return :blocked }
  if is_dry { :straining } else { :thriving }
}
