import shading { vec2 }
import ./helpers/growing { grow, held_at }

fn pull_of(about: Caption) -> Pull { about.pull else panic("{about.title} gives no strain") }

test "pointing finds a vessel on the wood, a leaf in the crown, and nothing in the sky" {
  shown = World.new(1)
  expect near(shown, shown.anatomy.middle_of(shown.tree.pipes[100])) is some(:vessel(_))
  highest = shown.anatomy.blades.min_by(blade => blade.middle().y) else panic("it has leaves")
  expect near(shown, highest.middle())?.place(shown) == highest.middle()
  expect near(shown, vec2(40, -10)) is none
}

test "a vessel's limit drops while a cross-link joins it to air" {
  var shown = World.new(1)
  pipes = copy shown.tree.pipes
  link = pipes.find_where(pipe => pipe.kind == :cross_link and pipe.state == :water)
    else panic("some links start open")
  [near_side, far_side] = [pipes[link].from, pipes[link].to].filter_map(
    junction => pipes.find_where(pipe => pipe.kind == :vessel and pipe.from == junction)
  ) else panic("a vessel rises from each of its ends")
  (studied, slimness) = (Subject.vessel(near_side), F64(175 - pipes[near_side].bore))

  shown.nick(far_side)
  expect pull_of(studied.caption(shown)).limit.is_near(slimness * 0.019, 1e-9)
  shown.set_link(link, false)
  expect pull_of(studied.caption(shown)).limit.is_near(slimness * 0.025, 1e-9)
}

test "a leaf's caption says when it's cut off, shut, fallen and dead, and the lens passes it by" {
  set_time_limit(2m)
  var shown = World.new(1, held_at(12, 0.15))
  highest = shown.anatomy.blades.find_min_by(blade => blade.middle().y) else panic("it has leaves")
  (studied, twig) = (Subject.leaf(highest), shown.tree.leaves[highest].junction)
  shown.nick(shown.tree.pipes.find_where(pipe => pipe.to == twig) else panic("a twig has a vessel"))
  grow(edit shown, 20)
  shut = studied.caption(shown)
  expect (shut.title, shut.doing) == ("Leaf, pores shut", "cut off")
  expect pull_of(shut).strain > pull_of(shut).limit
  expect near(shown, studied.place(shown)) == studied

  grow(edit shown, 11)
  expect studied.caption(shown).title == "Bare twig"
    and near(shown, studied.place(shown)) != studied

  grow(edit shown, 60)
  expect studied.caption(shown)
    == Caption { title: "Dead twig", doing: "will never bud", pull: none }
}

test "a vessel's caption gives its own limit, and says when it's full of air" {
  var shown = World.new(1)
  :vessel(index) = first(shown) else panic("the lens starts on a vessel")
  width = shown.tree.pipes[index].bore
  before = first(shown).caption(shown)
  expect before.title == "Vessel, {width} µm wide" and before.doing.starts_with("carries")
  pull = pull_of(before)
  expect pull.limit.is_near(F64(175 - width) * 0.025, 1e-9) and pull.strain < pull.limit
  shown.nick(index)
  expect first(shown).caption(shown)
    == Caption { title: before.title, doing: "full of air", pull: none }
}
