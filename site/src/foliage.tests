import shading { vec2 }

test "a leaf shades the one behind it, until it falls" {
  blades = [
    Blade { stalk: vec2(0, -40), span: vec2(1, 0) },
    Blade { stalk: vec2(0, -50), span: vec2(1, 0) },
  ]
  expect exposures(blades, [Life {}, Life {}], vec2(0, -1)) == [translucency, 1]
  expect exposures(blades, [Life {}, Life {}], vec2(1, 0)) == [1, 1]
  expect exposures(blades, [Life {}, Life { size: 0 }], vec2(0, -1)) == [1, 1]
}

test "pores open for light, narrow near the limit, and stay shut in the dark" {
  (leaf, lit) = (Leaf { junction: 0, limit: 2_000_000 }, Life { sunlight: 1 })
  expect lit.wanted_opening(leaf, 0, 1) == 250 and lit.wanted_opening(leaf, 0, 10) == 1000
  expect lit.wanted_opening(leaf, 2_000_000, 10) == 300
  expect Life {}.wanted_opening(leaf, 0, 10) == 0
}

test "a leaf that's cut off falls before one that's only shut, and grows back with water" {
  var cut_off = Life { is_cut_off: true }, shut = Life {}
  for _ in 0..800 {
    cut_off.age(false)
    shut.age(true)
  }

  expect cut_off.size == 0 and shut.size == 1 and 0.5 < shut.vigor < 1
  cut_off.is_cut_off = false
  for _ in 0..400 { cut_off.age(false) }
  expect cut_off.size == 1 and cut_off.vigor == 1
}

// A leaf that fell this many steps ago, and has had no water since.
fn fallen_for(steps: Int) -> Life {
  var life = Life { is_cut_off: true }
  while life.size > 0 { life.age(false) }
  for _ in 0..steps { life.age(false) }
  life
}

expect not fallen_for(1199).is_dead() and fallen_for(1200).is_dead() and not Life {}.is_dead()

// With water, a fallen leaf takes six seconds to bud.
test "a leaf buds only if water comes in time, and its 60 seconds then start over" {
  (seconds, does_bud) = each((53, true), (55, false), (60, false))
  var life = Life { ..fallen_for(seconds * 20), is_cut_off: false }
  for _ in 0..600 { life.age(false) }
  expect (life.size, life.is_dead()) == if does_bud { (1, false) } else { (0, true) }

  life.is_cut_off = true
  for _ in 0..89 * 20 { life.age(false) }
  expect life.size == 0 and life.is_dead() == not does_bud
}
