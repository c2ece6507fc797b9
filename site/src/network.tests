type Junction = Int where 0 <= it < 12

test "two junctions, worked out by hand" {
  levels = Network.new(2, [(0, 1)]).solve([2.0], [1.0, 1.0], [0.0, 10.0])
  expect levels[0].is_near(4.0, 1e-9) and levels[1].is_near(6.0, 1e-9)
}

test "the levels balance every junction of any network" (
  joins: List<(Junction, Junction, u8)>,
  loads: [u8; 12],
) {
  pipes = joins.filter(((a, b, _)) => a != b)
  grounds = List.filled_by(12, k => 1.0 + F64(k % 3))
  levels = Network.new(12, pipes.map(((a, b, _)) => (Size(a), Size(b))))
    .solve(pipes.map(pipe => F64(pipe.2)), grounds, loads.map(load => F64(load)))

  var outflows = List.filled_by(12, k => grounds[k] * levels[k])
  for (a, b, conductance) in pipes {
    outflows[a] += F64(conductance) * (levels[a] - levels[b])
    outflows[b] += F64(conductance) * (levels[b] - levels[a])
  }

  for k in 0..12 { expect outflows[k].is_near(F64(loads[k]), 1e-6) }
}
