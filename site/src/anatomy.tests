test "a tree has thousands of vessels, with its leaves in the air and its roots in the soil" {
  for seed in 1..=20 {
    tree = Anatomy.new(seed)
    expect tree.pipes.count(pipe => pipe.kind == :vessel) > 3000
    expect tree.leaves.size == tree.blades.size and tree.leaves.size > 500
    expect tree.blades.all(blade => blade.middle().y < -15)
    expect tree.roots.size > 100 and tree.roots.all(root => tree.places[root.junction].y > 0)
  }
}

test "every thread starts at a root and ends at a leaf" {
  for seed in 1..=20 {
    tree = Anatomy.new(seed)
    vessels = tree.pipes.filter(pipe => pipe.kind == :vessel)
    fed = Set.of(vessels.map(pipe => pipe.to) + tree.roots.map(root => root.junction))
    drained = Set.of(vessels.map(pipe => pipe.from) + tree.leaves.map(leaf => leaf.junction))
    expect fed.size == tree.places.size and drained.size == tree.places.size
  }
}

test "cross-links join neighbors, and only some of them start open" {
  tree = Anatomy.new(1)
  links = tree.pipes.filter(pipe => pipe.kind == :cross_link)
  expect links.all(link => (tree.places[link.from] - tree.places[link.to]).length() < 2.5)
  expect links.size / 4 < links.count(link => link.state == :water) < links.size / 2
}
