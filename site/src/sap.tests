// A root at junction 0 and a leaf at junction 1, with two vessels and a cross-link between them.
fn seedling() -> Sap {
  vessel = Pipe { kind: :vessel, from: 0, to: 1, bore: 100, state: :water }
  pipes = [vessel, Pipe { ..vessel, bore: 50 }, Pipe { ..vessel, kind: :cross_link }]
  Sap.new(2, pipes, [Root { junction: 0 }], [Leaf { junction: 1, limit: 1000 }])
}

fn plan(draw: Amount = 0, flow: Amount = 0, breath: Amount = 0) -> Plan {
  Plan { draws: [draw], flows: [flow, flow, flow], breaths: [breath], openings: [800] }
}

test "water goes from the soil, through the pipes and out of the leaf" {
  var sap = seedling()
  sap.advance(plan())
  sap.advance(plan(draw: 500, flow: 200, breath: 900))
  expect (sap.strain(0), sap.strain(1)) == (100, 300)
  expect sap.taken == 2 * brim + 125_000 + 500 and sap.breathed == 900
  expect sap.in_tree() == 2 * brim + 125_000 - 400
}

test "a leaf stays open at its limit, closes past it, and opens when water comes" {
  var sap = seedling()
  sap.advance(plan())
  sap.advance(plan(breath: 1000))
  expect sap.leaves[0].opening == 800
  sap.advance(plan(breath: 1))
  expect sap.leaves[0].opening == 0
  sap.advance(plan(breath: 500))
  expect sap.breathed == 1001
  sap.advance(plan(flow: 1))
  expect sap.leaves[0].opening == 800
}

test "a junction gives no more than it has" {
  var sap = seedling()
  sap.advance(plan(flow: 30_000_000))
  expect sap.pipes.map(pipe => pipe.carried) == [30_000_000, 10_000_000, 0]
}

test "air stops a vessel and pushes its water out, until it's refilled" {
  var sap = seedling()
  expect sap.admit_air(0) == Spill { vessel: 0, junction: 1, amount: 100_000 }
  expect sap.strain(1) == -100_000
  sap.advance(plan(flow: 7))
  expect sap.pipes.map(pipe => pipe.carried) == [0, 7, 7]
  expect sap.refill(0, 1) == Spill { vessel: 0, junction: 1, amount: -100_000 }
  sap.advance(plan(flow: -7))
  expect sap.pipes.map(pipe => pipe.carried) == [-7, -7, -7]
  expect (sap.strain(0), sap.strain(1)) == (-7, 7)
}

test "a vessel stays empty while neither end can fill it" {
  var sap = seedling()
  _ = sap.admit_air(0)
  sap.advance(plan())
  sap.advance(plan(draw: -brim + 99_999, breath: brim + 1))
  expect sap.water == [99_999, 99_999] and sap.refill(0, 0) is none and sap.refill(0, 1) is none
  sap.advance(plan(draw: 1))
  expect sap.refill(0, 0) == Spill { vessel: 0, junction: 0, amount: -100_000 }
}

test "a refill that strains a leaf past its limit closes it at once" {
  var sap = seedling()
  _ = sap.admit_air(0)
  sap.advance(plan())
  sap.advance(plan(draw: -5000, breath: 100_000))
  expect sap.leaves[0].opening == 800
  _ = sap.refill(0, 1)
  expect sap.strain(1) == 100_000 and sap.leaves[0].opening == 0
}

test "a cross-link carries nothing while it's cut" {
  var sap = seedling()
  sap.set_link(2, false)
  sap.advance(plan(flow: 7))
  expect sap.pipes.map(pipe => pipe.carried) == [7, 7, 0]
  sap.set_link(2, true)
  sap.advance(plan(flow: 7))
  expect sap.pipes[2].carried == 7
}
