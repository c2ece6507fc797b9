import shading
import ./helpers/growing { grow, held_at, nick_across, scarred_tree }
import ./rub { Brush }
import ./tools
import ./weather { Weather }

fn report_on(shown: World) -> Report { Report.new(shown, power.measure(shown)) }

test "the story follows the first year, from spring through drought and rain to its scars" {
  set_time_limit(5m)
  var shown = World.new(1), told = List<Story>()
  for _ in 0..180 {
    now = report_on(shown)
    story = now.story()

    // The roots mend first, while half of the crown is still cut off and past its limit, and the
    // tree mustn't be called well then.
    expect now.shut * 4 <= now.leaves or story is not :thriving | :resting
    if not told.has(story) { told.push(story) }
    grow(edit shown, 1)
  }

  expect told == [:thriving, :straining, :breaking, :guarding, :dying_back, :raining, :scarred]
}

test "it counts what a nick does" {
  var shown = World.new(1, Weather { hour: 0 })
  expect report_on(shown).story() == :resting
  twig = shown.tree.leaves[0].junction
  shown.nick(shown.tree.pipes.find_where(pipe => pipe.to == twig) else panic("a twig has a vessel"))
  shown.step()
  now = report_on(shown)
  expect (now.air_filled, now.just_failed, now.shut, now.breath) == (1, 1, 0, 0)
  expect 1 <= now.cut_off < 15 and now.story() == :breaking
}

test "soil that's dried by hand counts toward the dryness" {
  var shown = World.new(1)
  at = shading.vec2(-40, 10)
  shown.soil.rub(Brush { radius: 30, drying: 1 }, at, at)
  grow(edit shown, 2)
  expect 0.3 < report_on(shown).soil_dryness < 0.6
}

test "a parched tree loses every route, and then every leaf" {
  set_time_limit(3m)
  var shown = World.new(1, Weather { drought: 1, are_seasons_turning: false })
  grow(edit shown, 70)
  now = report_on(shown)
  expect now.story() == :walled_off and now.shut == now.leaves and now.breath == 0
}

test "a refill is news for three seconds, and so is a failure" {
  set_time_limit(2m)
  var shown = World.new(1, held_at(0, 0))
  shown.nick(shown.tree.pipes.find_where(pipe => pipe.kind == :vessel) else panic("it has vessels"))
  var news = List<(Int, Int, Int)>()
  for _ in 0..25 * steps_per_second {
    shown.step()
    now = report_on(shown)
    news.push((now.air_filled, now.just_failed, now.just_refilled))
  }

  expect news.count(item => item == (1, 1, 0)) == 60 and news.count(item => item == (0, 0, 1)) == 60
  news.dedup()
  expect news == [(1, 1, 0), (1, 0, 0), (0, 0, 1), (0, 0, 0)]
}

test "each story starts just past its threshold" {
  calm = Report { ..report_on(World.new(1)), leaves: 100 }
  for (short, past, story) in [
    (Report { ..calm, soil_dryness: 0.25 }, Report { ..calm, soil_dryness: 0.26 }, Story.straining),
    (calm, Report { ..calm, air_filled: 1 }, Story.blocked),
    (calm, Report { ..calm, plugged: 1 }, Story.scarred),
    (calm, Report { ..calm, dead: 1, shut: 1 }, Story.scarred),
    (Report { ..calm, daylight: 0.1 }, Report { ..calm, daylight: 0.09 }, Story.resting),
    (calm, Report { ..calm, just_failed: 1 }, Story.breaking),
    (Report { ..calm, shut: 25 }, Report { ..calm, shut: 26 }, Story.guarding),
    (Report { ..calm, cut_off: 10 }, Report { ..calm, cut_off: 11 }, Story.dying_back),
    (Report { ..calm, rain: 0.4 }, Report { ..calm, rain: 0.41 }, Story.raining),
    (Report { ..calm, just_refilled: 2 }, Report { ..calm, just_refilled: 3 }, Story.mending),
  ] {
    expect (short.story(), past.story()) == (:thriving, story)
  }

  expect Report { ..calm, cut_off: 99 }.story() == :dying_back
  expect Report { ..calm, cut_off: 100 }.story() == :severed
}

test "the night's story turns on dry soil, and gives way to anything more pressing" {
  night = Report { ..report_on(World.new(1)), leaves: 100, daylight: 0, soil_dryness: 0.26 }
  for (now, story) in [
    (Report { ..night, soil_dryness: 0.25 }, Story.resting),
    (night, Story.dry_night),
    (Report { ..night, air_filled: 1 }, Story.dry_night),
    (Report { ..night, daylight: 0.1 }, Story.straining),
    (Report { ..night, plugged: 1 }, Story.scarred),
    (Report { ..night, just_failed: 1 }, Story.breaking),
    (Report { ..night, shut: 26 }, Story.guarding),
    (Report { ..night, rain: 0.41 }, Story.raining),
  ] {
    expect now.story() == story
  }
}

test "neither rain nor mending hides that no leaf is joined to the soil" {
  calm = report_on(World.new(1))
  expect Report { ..calm, cut_off: calm.leaves, rain: 1 }.story() == :severed
  expect Report { ..calm, cut_off: calm.leaves, just_refilled: 50 }.story() == :severed
}

// While the world is paused, no step comes between a tool and the next report.
test "the story knows at once when a tool parts the leaves from the soil, or joins them again" {
  var shown = World.new(1)

  // These overlap, so only cross-links lead round them.
  nick_across(edit shown, height: 6, right: 2)
  nick_across(edit shown, height: 14, left: -2)
  for has_links in [false, true, false] {
    tools.set_all_links(edit shown, has_links)
    expect (report_on(shown).story() == :severed) == not has_links
    shown.step()
  }
}

test "each story that says what refilling takes gives the whole rule, and asks for no wet weather" {
  stories = Story.all.filter(
    story => story.text.contains("refill")
      or story.text.contains("mend")
      or story.text.contains("Air clears")
  )
  expect stories.has(:severed) and stories.has(:scarred_severed)
  for story in stories {
    expect ["15 seconds", "0.5 MPa", "root"].all(term => story.text.contains(term))
    expect not ["soak", "wet", "night"].any(term => story.text.contains(term))
  }
}

test "the stories of a scarred tree go by its living leaves" {
  scarred = Report { ..report_on(World.new(1)), leaves: 1000, dead: 900, shut: 900, plugged: 5 }
  for (short, past, story) in [
    (Report { ..scarred, shut: 925 }, Report { ..scarred, shut: 926 }, Story.guarding),
    (Report { ..scarred, cut_off: 10 }, Report { ..scarred, cut_off: 11 }, Story.dying_back),
    (
      Report { ..scarred, daylight: 0 },
      Report { ..scarred, just_refilled: 3 },
      Story.scarred_mending,
    ),
    (
      Report { ..scarred, air_filled: 1 },
      Report { ..scarred, cut_off: 100 },
      Story.scarred_severed,
    ),
  ] {
    expect (short.story(), past.story()) == (:scarred, story)
  }
}

test "a severed tree is told how air clears only while that could open a way past its plugs" {
  set_time_limit(3m)
  var shown = World.new(1, held_at(0, 0.5))
  tools.set_all_links(edit shown, true)
  nick_across(edit shown, right: 0)
  grow(edit shown, 61)
  expect report_on(shown).story() == :scarred
  nick_across(edit shown, left: 0)
  grow(edit shown, 59)
  expect report_on(shown).story() == :scarred_severed
  grow(edit shown, 2)
  expect report_on(shown).story() == :walled_off

  // Air below the plugs does refill, but that can't help a leaf.
  nick_across(edit shown, height: 4)
  expect report_on(shown).story() == :walled_off
}

test "water that reaches only dead leaves doesn't keep a tree from being severed" {
  set_time_limit(5m)
  var shown = scarred_tree()
  tools.set_all_links(edit shown, true)
  living = Set.of(shown.living_supplies())
  for index in 0..shown.tree.pipes.size {
    pipe = shown.tree.pipes[index]
    if pipe.kind == :vessel and living.has(pipe.to) { shown.nick(index) }
  }

  reached = supply.reached_junctions(shown.tree)
  expect shown.tree.leaves.any(leaf => reached[leaf.junction])
  expect report_on(shown).story() == :scarred_severed
}

fn percent_lost(shown: World) -> Int { report_on(shown).percent_lost }

test "a nick costs carrying power, and less of it the more links there are" {
  var shown = World.new(1)
  expect percent_lost(shown) == 0
  nick_across(edit shown, left: -15, right: 0)
  expect report_on(shown).air_filled == 14 and percent_lost(shown) == 35
  for (has_links, percent) in [(false, 44), (true, 24)] {
    tools.set_all_links(edit shown, has_links)
    expect percent_lost(shown) == percent
  }

  nick_across(edit shown)
  expect percent_lost(shown) == 100
}

test "a long drought's scars cost most of the carrying power, and links win some back" {
  set_time_limit(5m)
  var shown = scarred_tree()
  scarred = report_on(shown)
  expect scarred.story() == :scarred and 75 <= scarred.percent_lost <= 90
  tools.set_all_links(edit shown, true)
  shown.weather.set_hour(12)
  grow(edit shown, 60)
  expect percent_lost(shown) < scarred.percent_lost
}

test "a short drought takes all of the carrying power, and a soaking gives it all back" {
  set_time_limit(3m)
  var shown = World.new(1)
  for (hour, drought, seconds, percent) in [(F32(12), F32(1), 20, 100), (0, 0, 100, 0)] {
    shown.weather.set_hour(hour)
    shown.weather.set_drought(drought)
    grow(edit shown, seconds)
    expect percent_lost(shown) == percent
  }

  now = report_on(shown)
  expect (now.air_filled, now.plugged, now.dead) == (0, 0, 0) and now.story() == :resting
}

test "whatever was measured, the loss is under 100% while a living leaf is joined to a root" {
  expect Report.new(World.new(1), 1.0).percent_lost == 99
}
