import ./parts { Pipe, Root }

type Junction = Int where 0 <= it < 10

test "it agrees with flooding the tree from its root" (joins: List<(Junction, Junction, Bool)>) {
  pipes = joins.map(((from, to, is_full)) => Pipe {
    kind: :vessel,
    from,
    to,
    bore: 50,
    state: if is_full { :water } else { :air },
  })

  var wet = List.filled_by(10, junction => junction == 4)
  for _ in 0..10 {
    for (from, to, is_full) in joins {
      if is_full and (wet[from] or wet[to]) { (wet[from], wet[to]) = (true, true) }
    }
  }

  expect reached_junctions(Sap.new(10, pipes, [Root { junction: 4 }], [])) == wet
}
