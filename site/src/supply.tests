import ./parts { Leaf, Pipe, Root }
import ./sap { Plan }

type Junction = Int where 0 <= it < 10

test "it agrees with flooding the tree from its root" (joins: List<(Junction, Junction, Bool)>) {
  pipes = joins.map(((from, to, is_full)) => Pipe {
    kind: :vessel,
    from,
    to,
    bore: 50,
    state: if is_full { :water } else { :air },
  })

  var wet = List.filled_by(10, junction => junction == 4)
  for _ in 0..10 {
    for (from, to, is_full) in joins {
      if is_full and (wet[from] or wet[to]) { (wet[from], wet[to]) = (true, true) }
    }
  }

  expect reached_junctions(Sap.new(10, pipes, [Root { junction: 4 }], [])) == wet
}

test "a leaf's water is traced back through each route, in proportion" {
  vessel = Pipe { kind: :vessel, from: 0, to: 1, bore: 50, state: :water }
  pipes = [
    vessel,
    Pipe { ..vessel, from: 1, to: 0 },
    Pipe { ..vessel, from: 1, to: 2 },
    Pipe { ..vessel, from: 1, to: 3 },
  ]
  var tree = Sap.new(4, pipes, [Root { junction: 0 }], [Leaf { junction: 2, limit: 9000 }])
  tree.advance(Plan { draws: [9000], flows: [0, 0, 0, 0], breaths: [0], openings: [1000] })
  tree.advance(Plan {
    draws: [8000],
    flows: [6000, -2000, 4000, 4000],
    breaths: [5000],
    openings: [0],
  })

  expect shares_of(tree, 2) == [0.75, 0.25, 1, 0]
}
