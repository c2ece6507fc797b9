import ./anatomy { Anatomy }
import ./parts { Leaf, Root }

// Runs until the flow is steady, with every leaf wide open.
fn settle(edit tree: Sap, thirst: F64, soil_strain: F64 = 0.0) {
  paths = network_of(tree)
  around = Surroundings {
    soil_strains: tree.roots.map(_ => soil_strain),
    thirsts: tree.leaves.map(_ => thirst),
    openings: tree.leaves.map(_ => Opening(1000)),
  }

  for _ in 0..400 { tree.advance(plan(tree, paths, around)) }
}

fn vessel(from: Size, to: Size, bore: bore.Bore = 60) -> Pipe {
  Pipe { kind: :vessel, from, to, bore, state: :water }
}

fn sapling(junction_count: Size, pipes: [Pipe]) -> Sap {
  leaf = Leaf { junction: junction_count - 1, limit: 2_000_000 }
  Sap.new(junction_count, pipes, [Root { junction: 0 }], [leaf])
}

// Rounding to whole nanoliters leaves each flow a little off.
fn carries(tree: Sap, amounts: [Int]) -> Bool {
  List.filled_by(amounts.size, k => tree.pipes[k].carried - amounts[k]).all(gap => gap.abs() <= 3)
}

test "a vessel twice as wide carries sixteen times as much" {
  var tree = sapling(2, [vessel(0, 1, bore: 100), vessel(0, 1, bore: 50)])
  settle(edit tree, 17_000.0)
  expect carries(tree, [16_000, 1000])
}

test "a failed vessel throws its work onto its neighbor, and strains the leaf more" {
  var tree = sapling(2, [vessel(0, 1), vessel(0, 1)])
  settle(edit tree, 10_000.0)
  expect carries(tree, [5000, 5000])
  before = tree.strain(1)
  _ = tree.admit_air(0)
  settle(edit tree, 10_000.0)
  expect carries(tree, [0, 10_000]) and tree.strain(1) > before + 150
}

test "a cross-link leads water round two failures, and cutting it starves the leaf" {
  link = Pipe { ..vessel(1, 2), kind: :cross_link }
  var tree = sapling(4, [vessel(0, 1), vessel(0, 2), vessel(1, 3), vessel(2, 3), link])
  _ = tree.admit_air(0)
  _ = tree.admit_air(3)
  settle(edit tree, 50_000.0)
  expect carries(tree, [0, 50_000, 50_000, 0, -50_000])
  tree.set_link(4, false)
  settle(edit tree, 50_000.0)
  expect carries(tree, [0, 0, 0, 0, 0]) and tree.leaves[0].opening == 0
}

test "a whole tree drinks what it breathes, and is strained more than its soil" {
  var tree = Anatomy.new(1).filled_with_sap()
  settle(edit tree, 20_000.0, soil_strain: 300_000.0)
  (drawn, breathed) = (tree.roots.sum(root => root.drawn), tree.leaves.sum(leaf => leaf.breath))
  expect breathed == 20_000 * tree.leaves.size and (drawn - breathed).abs() < breathed / 50
  expect tree.water.all(amount => sap.brim - amount > 300_000)
}
