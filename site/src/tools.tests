import shading { vec2 }
import ./helpers/counting { air_filled }
import ./helpers/growing { grow, held_at, nick_across, take_steps }
import ./soil
import ./weather { Weather }

fn noon() -> World { World.new(1, held_at(12, 0.15)) }

test "links are cut and added under the stroke, and nowhere else" {
  (tool, state) = each((Tool.cut, parts.State.cut), (Tool.link, parts.State.water))
  before = noon()
  var after = noon()
  Stroke { tool, from: vec2(-20, -10), to: vec2(20, -10), radius: 3 }.apply(edit after)
  expect after.tree.pipes != before.tree.pipes
  for index, pipe in after.tree.pipes {
    is_touched = pipe.kind == :cross_link and (after.anatomy.middle_of(pipe).y + 10).abs() < 3
    expect pipe.state == (if is_touched { state } else { before.tree.pipes[index].state })
  }
}

test "a tap nicks one vessel, and a tap in the air none" {
  var target = noon()
  Stroke { tool: :nick, from: vec2(30, -10), to: vec2(30, -10), radius: 1 }.apply(edit target)
  expect air_filled(target).is_empty()
  Stroke { tool: :nick, from: vec2(3, -10), to: vec2(3, -10), radius: 1 }.apply(edit target)
  expect air_filled(target).size == 1
}

test "a nick right across the trunk cuts off every leaf, and they all close" {
  var target = noon()
  nick_across(edit target)
  expect air_filled(target).size == 28
  grow(edit target, 14)
  expect target.lives.all(life => life.is_cut_off)
  expect target.tree.leaves.count(leaf => leaf.opening == 0) > target.lives.size * 9 / 10
}

test "with cross-links, water gets round a nick that would otherwise cut leaves off" {
  has_links = each(true, false)
  var target = noon()
  set_all_links(edit target, has_links)
  nick_across(edit target, right: -2)
  take_steps(edit target, 1)
  expect target.lives.any(life => life.is_cut_off) == not has_links
}

test "drying the soil on one side stops the roots there from drinking" {
  var target = noon()
  for x in [F32(-50), -40, -30] {
    Stroke { tool: :dry, from: vec2(x, 10), to: vec2(x, 10), radius: 12 }.apply(edit target)
  }

  grow(edit target, 5)
  left = target.tree.roots.filter(root => target.anatomy.places[root.junction].x < -35)
  right = target.tree.roots.filter(root => target.anatomy.places[root.junction].x > 35)
  expect left.sum(root => root.drawn) < 0 < right.sum(root => root.drawn)
}

test "the soil tools dry or wet the soil along their path, and nowhere else" {
  (tool, least, most): (Tool, F32, F32) = each((:dry, 0.9, 1), (:water, 0, 0.1), (:look, 0.45, 0.5))
  var target = World.new(1, Weather { drought: 0.5, are_seasons_turning: false })
  Stroke { tool, from: vec2(40, 10), to: vec2(-40, 10), radius: tool.radius(1) }.apply(edit target)
  grow(edit target, 2)
  for x in [F32(-40), -25, 40] { expect least <= target.soil.dryness_at(vec2(x, 10)) <= most }
  for x in [F32(-55), 55] { expect 0.45 < target.soil.dryness_at(vec2(x, 10)) < 0.5 }
}

test "one quick sweep dries the soil under the whole tree" {
  var left_alone = World.new(1), swept = World.new(1)
  Stroke { tool: :dry, from: vec2(-40, 10), to: vec2(40, 10), radius: Tool.dry.radius(1) }.apply(
    edit swept
  )
  grow(edit left_alone, 3)
  grow(edit swept, 3)
  for x in [F32(-40), -20, 0, 20, 40] { expect swept.soil.dryness_at(vec2(x, 10)) >= 0.7 }
  expect swept.soil.dryness_at(vec2(70, 10)) == left_alone.soil.dryness_at(vec2(70, 10))
}

// How much one stroke of a soil tool changes each patch, in the direction that the tool works.
fn soil_changes(take target: World, tool: Tool, from: Vec2, to: Vec2) -> List<F32> {
  Stroke { tool, from, to, radius: tool.radius(1) }.apply(edit target)
  target.soil.patches.map(
    patch => F32(if tool == :dry { patch.meddling } else { -patch.meddling }) / 1e6
  )
}

fn middle_of_patch(index: Int) -> Vec2 {
  vec2(F32(index % soil.columns) * 3 - 118.5, F32(index / soil.columns) * 3 + 1.5)
}

test "a tap on the soil works in full for 4 units around, and fades out by 10.4" {
  at = vec2(-31, 14)
  for index, change in soil_changes(noon(), each(Tool.dry, Tool.water), at, at) {
    expect change.is_near(
      0.6 * shading.smoothstep(10.4, 4, (middle_of_patch(index) - at).length()),
      1e-5,
    )
  }
}

// A path may start or end in the sky, or past any edge of the soil's grid.
type Across = Int where -140 <= it <= 140
type Down = Int where -20 <= it <= 50

type Corners = List<(Across, Down)> where 2 <= it.size <= 5
type Moves = Int where 1 <= it <= 40

fn places_of(corners: [(Across, Down)]) -> List<Vec2> {
  corners.map(((across, down)) => vec2(F32(across), F32(down)))
}

// One rub from corner to corner, with this many moves between each two.
fn rub(edit target: World, tool: Tool, corners: [Vec2], moves: Int) {
  var from = corners[0]
  for leg in 1..corners.size {
    for move in 1..=moves {
      to = corners[leg].mix(corners[leg - 1], F32(moves - move) / F32(moves))
      is_continued = leg > 1 or move > 1
      Stroke { tool, from, to, radius: tool.radius(1), is_continued }.apply(edit target)
      from = to
    }
  }
}

// What the page would show of each patch.
fn dryness_of_patches(target: World) -> List<F32> {
  List.filled_by(soil.columns * soil.rows, index => target.soil.dryness_at(middle_of_patch(index)))
}

// This tries places all along the path, so it shares no geometry with the tools.
fn distance_to_path(at: Vec2, corners: [Vec2]) -> F32 {
  var least: F32 = 1000
  for leg in 1..corners.size {
    (from, to) = (corners[leg - 1], corners[leg])
    var low: F32 = 0, high: F32 = 1
    for _ in 0..40 {
      (left, right) = (shading.mix(low, high, 0.38), shading.mix(low, high, 0.62))
      is_left_nearer = (from.mix(to, left) - at).length() < (from.mix(to, right) - at).length()
      if is_left_nearer { high = right } else { low = left }
    }

    least = min(least, (from.mix(to, low) - at).length())
  }

  least
}

test "at once, a rub changes each patch just as a tap at its nearest point would" (
  corners: Corners,
  moves: Moves,
  is_drying: Bool,
) {
  set_time_limit(5m)
  (tool, drought, full): (Tool, F32, F32) = if is_drying {
    (:dry, 0.2, 0.6)
  } else {
    (:water, 0.8, -0.6)
  }

  var target = World.new(1, Weather { drought })
  path = places_of(corners)
  rub(edit target, tool, path, moves)
  for index, dryness in dryness_of_patches(target) {
    at = middle_of_patch(index)
    is_edge = at.x.abs() > 117 or at.y > 33
    distance = distance_to_path(at, path)
    tapped = if is_edge { 0 } else { full * shading.smoothstep(10.4, 4, distance) }
    expect dryness.is_near(drought + tapped, 0.001)

    // A straight rub has no corner to round, so it's held to more.
    if path.size == 2 {
      expect (dryness - drought).abs() >= tapped.abs() - 1e-5
      expect distance <= 10.4 or dryness == drought
    }
  }
}

// The least difference could tip one vessel over, and the runs would part from there.
test "a path leaves exactly the same tree and soil, however many moves it comes in" (
  corners: Corners,
  moves: Moves,
  is_drying: Bool,
) {
  set_time_limit(5m)
  var quick = World.new(1, Weather { drought: 0.5 })
  var slow = copy quick
  tool = if is_drying { Tool.dry } else { Tool.water }
  rub(edit quick, tool, places_of(corners), 1)
  rub(edit slow, tool, places_of(corners), moves)
  expect dryness_of_patches(slow) == dryness_of_patches(quick)
  take_steps(edit quick, 2)
  take_steps(edit slow, 2)
  expect slow.tree.water == quick.tree.water
}

test "a corner that's too slight for one short move to show is still in the same place" {
  path = [vec2(-50, 10), vec2(50, 11), vec2(53, 11)]
  var quick = World.new(1)
  var slow = copy quick
  rub(edit quick, :dry, path, 1)
  rub(edit slow, :dry, path, 40)
  expect dryness_of_patches(slow) == dryness_of_patches(quick)
}

test "separate rubs add up, in whichever order they're made" {
  path = [vec2(-40, 4), vec2(30, 19), vec2(-10, 25)]
  fresh = World.new(1, Weather { drought: 0.3 })
  var once = copy fresh
  rub(edit once, :dry, path, 3)
  expect dryness_of_patches(once) != dryness_of_patches(fresh)
  for tools in [
    [Tool.dry, :dry, :dry, :water, :water],
    [Tool.water, :water, :dry, :dry, :dry],
    [Tool.dry, :water, :dry, :water, :dry],
  ] {
    var target = copy fresh
    for tool in tools { rub(edit target, tool, path, 3) }
    expect dryness_of_patches(target) == dryness_of_patches(once)
  }
}

test "one wet root eases the whole tree" {
  var dry = World.new(1, Weather { hour: 0, drought: 0.5, are_seasons_turning: false })
  var watered = copy dry
  Stroke { tool: :water, from: vec2(-40, 10), to: vec2(-40, 10), radius: 8 }.apply(edit watered)
  grow(edit dry, 5)
  grow(edit watered, 5)
  expect dry.tree.leaves.all(
    leaf => watered.tree.strain(leaf.junction) < dry.tree.strain(leaf.junction)
  )
}

test "a nick cuts a link that it crosses" {
  var target = noon()
  index = target.tree.pipes.find_where(pipe => pipe.kind == :cross_link and pipe.state == :water)
    else panic("some links start open")
  middle = target.anatomy.middle_of(target.tree.pipes[index])
  Stroke { tool: :nick, from: middle - vec2(0, 0.1), to: middle + vec2(0, 0.1), radius: 1 }.apply(
    edit target
  )
  expect target.tree.pipes[index].state == :cut and air_filled(target).is_empty()
}

fn after_drought(has_links: Bool) -> World {
  var target = noon()
  set_all_links(edit target, has_links)
  target.weather.set_drought(0.65)
  grow(edit target, 50)
  target
}

// This is the answer to the guide's experiment with cross-links.
test "in a drought, cross-links let more air in but keep more leaves fed" {
  set_time_limit(3m)
  (linked, unlinked) = (after_drought(true), after_drought(false))
  expect air_filled(linked).size > air_filled(unlinked).size
  expect linked.lives.count(life => life.is_cut_off) < unlinked.lives.count(life => life.is_cut_off)
}
