import shading { vec2 }

test "pointing finds a vessel on the wood, a leaf in the crown, and nothing in the sky" {
  shown = World.new(1)
  expect near(shown, shown.middle_of(shown.tree.pipes[100])) is some(:vessel(_))
  highest = shown.anatomy.blades.min_by(blade => blade.middle().y) else panic("it has leaves")
  expect near(shown, highest.middle())?.place(shown) == highest.middle()
  expect near(shown, vec2(40, -10)) is none
}

test "a vessel's caption gives its own limit, and says when it's full of air" {
  var shown = World.new(1)
  :vessel(index) = first(shown) else panic("the lens starts on a vessel")
  width = shown.tree.pipes[index].bore
  before = first(shown).caption(shown)
  expect before.title == "Vessel, {width} µm wide" and before.doing.starts_with("carries")
  expect before.limit.is_near(F64(175 - width) * 0.025, 1e-9) and before.strain < before.limit
  shown.nick(index)
  expect first(shown).caption(shown).doing == "full of air"
}
