import shading
import ./weather { Weather }

test "the story follows the first year, from spring through drought to recovery" {
  set_time_limit(5m)
  var shown = World.new(1), told = List<Story>()
  for _ in 0..140 {
    story = Report.new(shown).story()
    if not told.has(story) { told.push(story) }
    for _ in 0..flow.steps_per_second { shown.step() }
  }

  expect told == [:thriving, :straining, :breaking, :guarding, :dying_back, :raining, :mending]
}

test "it counts what a nick does" {
  var shown = World.new(1, Weather { hour: 0 })
  expect Report.new(shown).story() == :resting
  twig = shown.tree.leaves[0].junction
  shown.nick(shown.tree.pipes.find_where(pipe => pipe.to == twig) else panic("a twig has a vessel"))
  shown.step()
  now = Report.new(shown)
  expect (now.air_filled, now.just_failed, now.shut, now.breath) == (1, 1, 0, 0)
  expect 1 <= now.cut_off < 15 and now.story() == :breaking
}

test "soil that's dried by hand counts toward the dryness" {
  var shown = World.new(1)
  shown.dry_soil(shading.vec2(-40, 10), 30, 1)
  for _ in 0..40 { shown.step() }
  expect 0.3 < Report.new(shown).soil_dryness < 0.6
}

test "a parched tree loses every route, and then every leaf" {
  set_time_limit(3m)
  var shown = World.new(1, Weather { drought: 1, are_seasons_turning: false })
  for _ in 0..70 * flow.steps_per_second { shown.step() }
  now = Report.new(shown)
  expect now.story() == :severed and now.shut == now.leaves and now.breath == 0
}
