import shading { vec2 }

test "a leaf shades the one behind it, until it falls" {
  blades = [
    Blade { stalk: vec2(0, -40), span: vec2(1, 0) },
    Blade { stalk: vec2(0, -50), span: vec2(1, 0) },
  ]
  expect exposures(blades, [Life {}, Life {}], vec2(0, -1)) == [translucency, 1]
  expect exposures(blades, [Life {}, Life {}], vec2(1, 0)) == [1, 1]
  expect exposures(blades, [Life {}, Life { size: 0 }], vec2(0, -1)) == [1, 1]
}

test "pores open for light, narrow near the limit, and stay shut in the dark" {
  (leaf, lit) = (Leaf { junction: 0, limit: 2_000_000 }, Life { sunlight: 1 })
  expect lit.wanted_opening(leaf, 0, 1) == 250 and lit.wanted_opening(leaf, 0, 10) == 1000
  expect lit.wanted_opening(leaf, 2_000_000, 10) == 300
  expect Life {}.wanted_opening(leaf, 0, 10) == 0
}

test "a leaf that's cut off falls before one that's only shut, and grows back with water" {
  var cut_off = Life { is_cut_off: true }, shut = Life {}
  for _ in 0..800 {
    cut_off.age(false)
    shut.age(true)
  }

  expect cut_off.size == 0 and shut.size == 1 and 0.5 < shut.vigor < 1
  cut_off.is_cut_off = false
  for _ in 0..400 { cut_off.age(false) }
  expect cut_off.size == 1 and cut_off.vigor == 1
}
