test "beads go the way that the water does, and stand still where there's none" {
  vessel = Pipe { kind: :vessel, from: 0, to: 1, bore: 100, state: :water }
  expect pace(Pipe { ..vessel, carried: 1_000_000 }).is_near(1.3, 0.001)
  expect pace(Pipe { ..vessel, carried: -1_000_000 }).is_near(-1.3, 0.001)
  expect pace(vessel) == 0
}
