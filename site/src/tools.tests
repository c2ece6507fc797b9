import shading { vec2 }
import ./parts { Pipe }
import ./weather { Weather }

fn noon() -> World {
  World.new(1, Weather { hour: 12, is_sun_moving: false, are_seasons_turning: false })
}

fn run(edit target: World, steps: Int) {
  for _ in 0..steps { target.step() }
}

fn air_filled(target: World) -> List<Pipe> { target.tree.pipes.filter(pipe => pipe.state == :air) }

test "links are cut and added under the stroke, and nowhere else" {
  (tool, state) = each((Tool.cut, parts.State.cut), (Tool.link, parts.State.water))
  before = noon()
  var after = noon()
  Stroke { tool, from: vec2(-20, -10), to: vec2(20, -10), radius: 3 }.apply(edit after)
  expect after.tree.pipes != before.tree.pipes
  for index, pipe in after.tree.pipes {
    is_touched = pipe.kind == :cross_link and (after.middle_of(pipe).y + 10).abs() < 3
    expect pipe.state == (if is_touched { state } else { before.tree.pipes[index].state })
  }
}

test "a tap nicks one vessel, and a tap in the air none" {
  var target = noon()
  Stroke { tool: :nick, from: vec2(30, -10), to: vec2(30, -10), radius: 1 }.apply(edit target)
  expect air_filled(target).is_empty()
  Stroke { tool: :nick, from: vec2(3, -10), to: vec2(3, -10), radius: 1 }.apply(edit target)
  expect air_filled(target).size == 1
}

test "a nick right across the trunk cuts off every leaf, and they all close" {
  var target = noon()
  Stroke { tool: :nick, from: vec2(-20, -10), to: vec2(20, -10), radius: 1 }.apply(edit target)
  expect air_filled(target).size == 28
  run(edit target, 280)
  expect target.lives.all(life => life.is_cut_off)
  expect target.tree.leaves.count(leaf => leaf.opening == 0) > target.lives.size * 9 / 10
}

test "with cross-links, water gets round a nick that would otherwise cut leaves off" {
  has_links = each(true, false)
  var target = noon()
  set_all_links(edit target, has_links)
  Stroke { tool: :nick, from: vec2(-20, -10), to: vec2(-2, -10), radius: 1 }.apply(edit target)
  run(edit target, 1)
  expect target.lives.any(life => life.is_cut_off) == not has_links
}

test "drying the soil on one side stops the roots there from drinking" {
  var target = noon()
  for x in [F32(-50), -40, -30] {
    Stroke { tool: :dry, from: vec2(x, 10), to: vec2(x, 10), radius: 12 }.apply(edit target)
  }

  run(edit target, 100)
  left = target.tree.roots.filter(root => target.anatomy.places[root.junction].x < -35)
  right = target.tree.roots.filter(root => target.anatomy.places[root.junction].x > 35)
  expect left.sum(root => root.drawn) < 0 < right.sum(root => root.drawn)
}

fn after_drought(has_links: Bool) -> World {
  var target = noon()
  set_all_links(edit target, has_links)
  target.weather.set_drought(0.65)
  run(edit target, 1000)
  target
}

// This is the answer to the guide's experiment with cross-links.
test "in a drought, cross-links let more air in but keep more leaves fed" {
  set_time_limit(3m)
  (linked, unlinked) = (after_drought(true), after_drought(false))
  expect air_filled(linked).size > air_filled(unlinked).size
  expect linked.lives.count(life => life.is_cut_off) < unlinked.lives.count(life => life.is_cut_off)
}
