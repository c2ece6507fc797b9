import ./parts { Amount, Root }
import ./sap { Plan }

// Three vessels side by side, all under the same strain. A cross-link, which is pipe 3, joins the
// tops of the first two. Their limits are 1.5, 2 and 2 megapascals.
fn bundle(strain: Amount) -> Sap {
  vessel = Pipe { kind: :vessel, from: 0, to: 1, bore: 115, state: :water }
  pipes = [
    vessel,
    Pipe { ..vessel, from: 2, to: 3, bore: 95 },
    Pipe { ..vessel, from: 4, to: 5, bore: 95 },
    Pipe { ..vessel, kind: :cross_link, from: 1, to: 3 },
  ]
  var tree = Sap.new(6, pipes, List.filled_by(6, junction => Root { junction }), [])
  tree.advance(Plan {
    draws: List.filled(6, -strain),
    flows: [0, 0, 0, 0],
    breaths: [],
    openings: [],
  })

  tree
}

fn air_in_the_end(take tree: Sap) -> List<Bool> {
  var rng = random.new(1)
  for _ in 0..5000 { _ = step(edit tree, edit rng, _ => bubble_steps) }
  tree.pipes[..3].map(pipe => pipe.state == :air)
}

test "nothing fails up to its limit, the widest fails first, and enough strain breaks them all" {
  expect air_in_the_end(bundle(1_500_000)) == [false, false, false]
  expect air_in_the_end(bundle(1_510_000)) == [true, false, false]
  expect air_in_the_end(bundle(2_100_000)) == [true, true, true]
}

test "air spreads through a cross-link, unless that's cut" {
  var tree = bundle(1_800_000)
  expect air_in_the_end(tree) == [true, true, false]
  tree.set_link(3, false)
  expect air_in_the_end(tree) == [true, false, false]
}

test "a vessel refills only when the tree is at ease" {
  strain: Amount = each(390_000, 600_000)
  var tree = bundle(strain)
  _ = tree.admit_air(2)
  expect air_in_the_end(tree) == [false, false, strain == 600_000]
}

// A thousand vessels that don't touch, each with a limit of 2 megapascals, and these strains at its
// two ends.
fn thicket(below: Amount, above: Amount, state: parts.State) -> Sap {
  pipes =
    List.filled_by(1000, k => Pipe { kind: :vessel, from: 2 * k, to: 2 * k + 1, bore: 95, state })
  var tree = Sap.new(2000, pipes, List.filled_by(2000, junction => Root { junction }), [])
  tree.advance(Plan {
    draws: List.filled_by(2000, junction => if junction % 2 == 0 { -below } else { -above }),
    flows: List.filled(1000, 0),
    breaths: [],
    openings: [],
  })

  tree
}

fn changes_in_a_second(take tree: Sap) -> Int {
  var rng = random.new(1), count = 0
  for _ in 0..20 { count += step(edit tree, edit rng, _ => bubble_steps).size }
  count
}

// The chances in a step are 0.1%, 1.1% and 5.1%, so about 20, 198 and 649 should fail. The other
// end is too strained for any to refill.
test "one end past the limit is enough, and the further past it is the sooner a vessel fails" {
  (strain, least, most): (Amount, Int, Int) =
    each((2_000_000, 0, 0), (2_000_001, 8, 35), (2_200_000, 160, 240), (3_000_000, 600, 700))
  expect least <= changes_in_a_second(thicket(900_000, strain, :water)) <= most
  expect least <= changes_in_a_second(thicket(strain, 900_000, :water)) <= most
}

// The chance in a step is 6%, so about 710 should refill.
test "one rooted end under half a megapascal is enough to refill a vessel" {
  expect 660 < changes_in_a_second(thicket(499_999, 900_000, :air)) < 760
  expect 660 < changes_in_a_second(thicket(900_000, 499_999, :air)) < 760
  expect changes_in_a_second(thicket(500_000, 500_000, :air)) == 0
}

// The junction that one air-filled vessel refills from, if it ever does. It runs from 0 to 1, which
// have these strains, and each end has a cross-link to a root of its own.
fn refilled_from(strains: (Amount, Amount), are_linked: (Bool, Bool)) -> Size? {
  link = Pipe { kind: :cross_link, from: 0, to: 2, bore: 70, state: :water }
  pipes = [
    Pipe { kind: :vessel, from: 0, to: 1, bore: 100, state: :air },
    link,
    Pipe { ..link, from: 1, to: 3 },
  ]
  var tree = Sap.new(4, pipes, [Root { junction: 2 }, Root { junction: 3 }], [])
  var rng = random.new(1)
  tree.advance(Plan { draws: [0, 0], flows: [0, strains.0, strains.1], breaths: [], openings: [] })
  tree.set_link(1, are_linked.0)
  tree.set_link(2, are_linked.1)
  for _ in 0..1000 {
    [spill] = step(edit tree, edit rng, _ => bubble_steps) else continue
    expect spill.amount == -100_000
    return spill.junction
  }

  none
}

test refilled_from {
  // If both ends are at ease and joined to a root, it's the less strained.
  (100, 200), (true, true)    => 0
  (200, 100), (true, true)    => 1
  (100, 100), (true, true)    => 0
  // Sealed water is passed over, even if it's the less strained.
  (0, 499_999), (false, true) => 1
  (499_999, 0), (true, false) => 0
  (0, 0), (false, false)      => none
  // The same end has to be both.
  (0, 500_000), (false, true) => none
  (500_000, 0), (true, false) => none
}

test "a bubble can dissolve until its 60 seconds are up, and is then plugged however wet it is" {
  var tree = thicket(0, 0, :air), rng = random.new(1)
  refilled = step(edit tree, edit rng, _ => 1199).size
  expect refilled > 30 and not tree.pipes.any(pipe => pipe.state == :plugged)

  water = copy tree.water
  expect step(edit tree, edit rng, _ => 1200).is_empty() and tree.water == water
  expect tree.pipes.count(pipe => pipe.state == :plugged) == 1000 - refilled
}

test "a plugged vessel neither refills nor fails" {
  strain: Amount = each(0, 3_000_000)
  expect changes_in_a_second(thicket(strain, strain, :plugged)) == 0
}

test "a plug lets no air through a cross-link" {
  var tree = bundle(1_800_000)
  _ = tree.admit_air(0)
  tree.plug(0)
  expect air_in_the_end(tree) == [false, false, false]
}
