import shading
import ./tools { Stroke }
import ./weather { Weather }

test "the story follows the first year, from spring through drought to rain" {
  set_time_limit(5m)
  var shown = World.new(1), told = List<Story>()
  for _ in 0..140 {
    now = Report.new(shown)
    story = now.story()

    // The roots mend first, while half of the crown is still cut off and past its limit.
    expect now.shut * 4 <= now.leaves or not story.text.contains("The tree is at ease")
    if not told.has(story) { told.push(story) }
    for _ in 0..flow.steps_per_second { shown.step() }
  }

  expect told == [:thriving, :straining, :breaking, :guarding, :dying_back, :raining]
}

test "it counts what a nick does" {
  var shown = World.new(1, Weather { hour: 0 })
  expect Report.new(shown).story() == :resting
  twig = shown.tree.leaves[0].junction
  shown.nick(shown.tree.pipes.find_where(pipe => pipe.to == twig) else panic("a twig has a vessel"))
  shown.step()
  now = Report.new(shown)
  expect (now.air_filled, now.just_failed, now.shut, now.breath) == (1, 1, 0, 0)
  expect 1 <= now.cut_off < 15 and now.story() == :breaking
}

test "soil that's dried by hand counts toward the dryness" {
  var shown = World.new(1)
  shown.dry_soil(shading.vec2(-40, 10), shading.vec2(-40, 10), 30, 1)
  for _ in 0..40 { shown.step() }
  expect 0.3 < Report.new(shown).soil_dryness < 0.6
}

test "a parched tree loses every route, and then every leaf" {
  set_time_limit(3m)
  var shown = World.new(1, Weather { drought: 1, are_seasons_turning: false })
  for _ in 0..70 * flow.steps_per_second { shown.step() }
  now = Report.new(shown)
  expect now.story() == :severed and now.shut == now.leaves and now.breath == 0
}

test "a refill is news for three seconds, and so is a failure" {
  set_time_limit(2m)
  var shown =
    World.new(1, Weather { hour: 0, drought: 0, is_sun_moving: false, are_seasons_turning: false })
  shown.nick(shown.tree.pipes.find_where(pipe => pipe.kind == :vessel) else panic("it has vessels"))
  var news = List<(Int, Int, Int)>()
  for _ in 0..25 * flow.steps_per_second {
    shown.step()
    now = Report.new(shown)
    news.push((now.air_filled, now.just_failed, now.just_refilled))
  }

  expect news.count(item => item == (1, 1, 0)) == 60 and news.count(item => item == (0, 0, 1)) == 60
  news.dedup()
  expect news == [(1, 1, 0), (1, 0, 0), (0, 0, 1), (0, 0, 0)]
}

test "each story starts just past its threshold" {
  calm = Report { ..Report.new(World.new(1)), leaves: 100 }
  for (short, past, story) in [
    (Report { ..calm, soil_dryness: 0.25 }, Report { ..calm, soil_dryness: 0.26 }, Story.straining),
    (calm, Report { ..calm, air_filled: 1 }, Story.scarred),
    (Report { ..calm, daylight: 0.1 }, Report { ..calm, daylight: 0.09 }, Story.resting),
    (calm, Report { ..calm, just_failed: 1 }, Story.breaking),
    (Report { ..calm, shut: 25 }, Report { ..calm, shut: 26 }, Story.guarding),
    (Report { ..calm, cut_off: 10 }, Report { ..calm, cut_off: 11 }, Story.dying_back),
    (Report { ..calm, rain: 0.4 }, Report { ..calm, rain: 0.41 }, Story.raining),
    (Report { ..calm, just_refilled: 2 }, Report { ..calm, just_refilled: 3 }, Story.mending),
  ] {
    expect (short.story(), past.story()) == (:thriving, story)
  }

  expect Report { ..calm, cut_off: 99 }.story() == :dying_back
  expect Report { ..calm, cut_off: 100 }.story() == :severed
}

test "neither rain nor mending hides that no leaf is joined to the soil" {
  calm = Report.new(World.new(1))
  expect Report { ..calm, cut_off: calm.leaves, rain: 1 }.story() == :severed
  expect Report { ..calm, cut_off: calm.leaves, just_refilled: 50 }.story() == :severed
}

// While the world is paused, no step comes between a tool and the next report.
test "the story knows at once when a tool parts the leaves from the soil, or joins them again" {
  var shown = World.new(1)

  // These overlap, so only cross-links lead round them.
  for (from, to) in [
    (shading.vec2(-20, -6), shading.vec2(2, -6)),
    (shading.vec2(-2, -14), shading.vec2(20, -14)),
  ] {
    Stroke { tool: :nick, from, to, radius: 1 }.apply(edit shown)
  }

  for has_links in [false, true, false] {
    tools.set_all_links(edit shown, has_links)
    expect (Report.new(shown).story() == :severed) == not has_links
    shown.step()
  }
}

test "each story that says what refilling takes gives the whole rule, and asks for no wet weather" {
  stories = Story.all.filter(story => story.text.contains("refill") or story.text.contains("mend"))
  expect stories.has(:severed)
  for story in stories {
    expect ["15 seconds", "0.5 MPa", "root"].all(term => story.text.contains(term))
    expect not ["soak", "wet", "night"].any(term => story.text.contains(term))
  }
}
