import ./parts { Amount, Root }
import ./sap { Plan }

// Three vessels side by side, all under the same strain. A cross-link, which is pipe 3, joins the
// tops of the first two. Their limits are 1.5, 2 and 2 megapascals.
fn bundle(strain: Amount) -> Sap {
  vessel = Pipe { kind: :vessel, from: 0, to: 1, bore: 115, state: :water }
  pipes = [
    vessel,
    Pipe { ..vessel, from: 2, to: 3, bore: 95 },
    Pipe { ..vessel, from: 4, to: 5, bore: 95 },
    Pipe { ..vessel, kind: :cross_link, from: 1, to: 3 },
  ]
  var tree = Sap.new(6, pipes, List.filled_by(6, junction => Root { junction }), [])
  tree.advance(Plan {
    draws: List.filled(6, -strain),
    flows: [0, 0, 0, 0],
    breaths: [],
    openings: [],
  })

  tree
}

fn air_in_the_end(take tree: Sap) -> List<Bool> {
  var rng = random.new(1)
  for _ in 0..5000 { _ = step(edit tree, edit rng, _ => false) }
  tree.pipes[..3].map(pipe => pipe.state == :air)
}

test "nothing fails up to its limit, the widest fails first, and enough strain breaks them all" {
  expect air_in_the_end(bundle(1_500_000)) == [false, false, false]
  expect air_in_the_end(bundle(1_510_000)) == [true, false, false]
  expect air_in_the_end(bundle(2_100_000)) == [true, true, true]
}

test "air spreads through a cross-link, unless that's cut" {
  var tree = bundle(1_800_000)
  expect air_in_the_end(tree) == [true, true, false]
  tree.set_link(3, false)
  expect air_in_the_end(tree) == [true, false, false]
}

test "a vessel refills only when the tree is at ease" {
  strain: Amount = each(390_000, 600_000)
  var tree = bundle(strain)
  _ = tree.admit_air(2)
  expect air_in_the_end(tree) == [false, false, strain == 600_000]
}
