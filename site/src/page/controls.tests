import shading { vec2 }
import test_tabs { BrowserTab, css, wait }
import ../anatomy { Anatomy }
import ../helpers/driving {
  drag, drag_across_trunk, figure, is_asking, open_laptop, open_page, point_in_window, start_over,
  text_of,
}

with test_tabs

// Which tree is on show after the next frame. No two of the first five have as many vessels.
fn tree_number(tab: BrowserTab) -> Int {
  wait(200ms)
  [seed] = [1, 2, 3, 4, 5].filter(seed => {
    vessels = Anatomy.new(seed).pipes.count(pipe => pipe.kind == :vessel)
    text_of(tab, ".line-air dd").ends_with(" of {vessels.with_commas()}")
  }) else panic("it isn't just one of the first five")

  seed
}

fn nick_one(tab: BrowserTab) {
  tab.press("6")
  drag(tab, vec2(3, -10), vec2(3, -10))
}

test "a new tree is planted at once unless this one's been worked on, and then only after a yes" {
  set_time_limit(3m)
  tab = open_page()
  tab.type("Drought", "20")
  tab.type("Sun", "600")
  tab.press("n")
  expect not is_asking(tab) and tree_number(tab) == 2

  // No frame comes between the nick and the key.
  nick_one(tab)
  for _ in 0..2 {
    tab.press("n")
    expect tab.is_visible("Replace this tree?") and tree_number(tab) == 2
  }

  tab.press("escape")
  expect tree_number(tab) == 2 and not is_asking(tab) and figure(tab, ".line-air dd") == 1

  tab.click("Plant a new tree")
  tab.click("Replace it")
  expect tree_number(tab) == 3 and figure(tab, ".line-air dd") == 0
  tab.press("n")
  expect not is_asking(tab) and tree_number(tab) == 4
}

test "each tool but Look counts as work, and so does cutting or adding all the links" {
  set_time_limit(3m)
  tab = open_page()
  for tool in ["Dry soil", "Water soil", "Cut links", "Add links", "Nick"] {
    tab.click(tool)
    drag(tab, vec2(3, -10), vec2(3, 10))

    // Looking afterward doesn't undo that.
    tab.click("Look")
    tab.press_in(css("#stage"), "shift+down")
    tab.press("n")
    expect tab.is_visible("Replace this tree?")
    tab.click("Replace it")
  }

  for (tool, button) in [("Cut links", "Cut them all"), ("Add links", "Add them all")] {
    tab.click(tool)
    tab.click(button)
    tab.click("Plant a new tree")
    expect tab.is_visible("Replace this tree?")
    tab.click("Replace it")
  }
}

test "looking, choosing a tool, the sun, pausing and zooming aren't work" {
  set_time_limit(3m)
  tab = open_page()
  drag(tab, vec2(3, -10), vec2(3, -10))
  for key in ["enter", "shift+down"] { tab.press_in(css("#stage"), key) }
  tab.click("Nick")
  drag(tab, Weather {}.sun_place(), vec2(59, -56))
  expect not tab.is_checked("Days")
  for control in ["Seasons", "Pause", "Zoom in"] { tab.click(control) }
  tab.press("n")
  expect not is_asking(tab) and tree_number(tab) == 2
}

test "keys alone can answer, and no keeps everything as it is" {
  set_time_limit(3m)
  tab = open_page()
  tab.press("p")
  nick_one(tab)
  wait(200ms)
  before = text_of(tab, "aside, .toolbar")

  // The focus starts on no, so a stray Enter is safe.
  for key in ["enter", "escape"] {
    tab.press("n")
    expect tab.is_focused("Keep it")
    tab.press(key)
    wait(200ms)
    expect not is_asking(tab) and text_of(tab, "aside, .toolbar") == before
  }

  for key in ["n", "tab", "enter"] { tab.press(key) }
  expect tree_number(tab) == 2
}

test "a slip onto N or R in the middle of a rub doesn't leave the tool pressed" {
  set_time_limit(3m)
  tab = open_page()
  tab.press("6")
  driving.point_at(tab, vec2(-20, -10))
  tab.pointer_down()
  driving.point_at(tab, vec2(0, -10))
  tab.press(each("n", "r"))
  tab.point_at(css("dialog"), 5.0, 5.0)
  tab.pointer_up()
  tab.press("escape")
  driving.point_at(tab, vec2(-20, -16))
  expect tree_number(tab) == 1 and figure(tab, ".line-air dd") == 14
}

test "a reload asks nothing and saves nothing" {
  set_time_limit(3m)
  tab = open_page()
  nick_one(tab)
  wait(200ms)
  tab.reload()
  expect tree_number(tab) == 1 and figure(tab, ".line-air dd") == 0
  tab.press("n")
  expect not is_asking(tab) and tree_number(tab) == 2
}

fn is_dead(tab: BrowserTab) -> Bool { text_of(tab, ".story").starts_with("The tree died at") }

// The seconds since planting, once there have been 60.
fn age(tab: BrowserTab) -> Int {
  [minutes, seconds] = text_of(tab, ".chart .times > :last-child")
      .split(':')
      .list()
      .filter_map(part => part.to_int())
    else panic("the chart ends with a time")
  minutes * 60 + seconds
}

fn wait_for_death(tab: BrowserTab) {
  while not is_dead(tab) {
    expect age(tab) < 400
    wait(200ms)
  }
}

test "a dead tree that someone has worked on stays until a yes, which plants just one" {
  set_time_limit(10m)
  tab = open_page()
  tab.type("Sun", "0")
  tab.type("Drought", "50")
  wait(60s)
  tab.click("Nick")
  drag_across_trunk(tab)
  wait(91s)
  expect is_dead(tab)
  tab.click("Seasons")
  wait(2m)
  tab.press("n")
  expect tab.is_visible("Replace this tree?") and tree_number(tab) == 1
  tab.click("Replace it")
  expect tree_number(tab) == 2 and not is_dead(tab)
  expect [".count-plugged dd", ".count-dead dd", ".line-lost dd"].map(row => figure(tab, row))
    == [0, 0, 0]
}

test "a tree that the dials have killed stays until Seasons is ticked, even during a pause" {
  set_time_limit(10m)
  does_pause = each(false, true)
  tab = open_page()
  tab.type("Sun", "720")
  tab.type("Drought", "100")
  wait(94s)
  expect not is_dead(tab)
  wait(21s)
  expect is_dead(tab)
  wait(65s)
  if does_pause { tab.click("Pause") }
  expect tree_number(tab) == 1
  tab.click("Seasons")
  expect tree_number(tab) == 2 and tree_number(tab) == 2
}

test "left alone, the first tree is scarred, dies, and makes way after 30 seconds of play" {
  set_time_limit(15m)
  tab = open_page()
  wait(3m)
  expect not is_dead(tab)
    and figure(tab, ".count-plugged dd") > 0
    and figure(tab, ".count-dead dd") > 0
  wait(119s)
  wait_for_death(tab)
  expect 300 <= age(tab) <= 340

  tab.click("Pause")
  wait(40s)
  tab.click("Play")
  wait(29s)
  expect is_dead(tab) and tree_number(tab) == 1
  wait(1600ms)
  expect tree_number(tab) == 2 and not is_asking(tab)
  expect text_of(tab, ".chart .times > *") == "0:00|Time since planting|1:00"
}

fn set_dials(tab: BrowserTab, sun: Str, drought: Str) {
  tab.type("Sun", sun)
  tab.type("Drought", drought)
}

// Holds a drought at noon for the first two minutes, and then a wet night until the tree's this
// old.
fn scar(tab: BrowserTab, drought: Str, until: Duration) {
  set_dials(tab, "720", drought)
  wait(2m)
  set_dials(tab, "0", "0")
  wait(until - 2m)
}

test "a tree that's more than half dead makes way at 15 minutes" {
  set_time_limit(15m)
  tab = open_page()
  scar(tab, "75", 14m + 50s)
  expect not is_dead(tab) and 650 <= figure(tab, ".count-dead dd") <= 800
  tab.click("Seasons")
  wait(9s)
  expect tree_number(tab) == 1 and age(tab) == 14 * 60 + 59
  wait(1s)
  expect tree_number(tab) == 2 and not is_asking(tab)
}

test "an old tree that's more than half dead stays until Seasons is ticked" {
  set_time_limit(15m)
  tab = open_page()
  scar(tab, "75", 16m)
  expect tree_number(tab) == 1 and age(tab) == 16 * 60
  tab.click("Seasons")
  expect tree_number(tab) == 2 and tree_number(tab) == 2
}

test "an old tree that has plugs, but most of its leaves, stays" {
  set_time_limit(15m)
  tab = open_page()
  scar(tab, "55", 15m + 10s)
  expect figure(tab, ".count-plugged dd") > 0 and figure(tab, ".count-dead dd") * 2 < 949
  tab.click("Seasons")
  wait(10s)
  expect tree_number(tab) == 1
}

// ## Starting over

fn dials(tab: BrowserTab) -> (Text, Bool, Bool) {
  (text_of(tab, ".dial .number"), tab.is_checked("Seasons"), tab.is_checked("Days"))
}

fn harm(tab: BrowserTab) -> Text { text_of(tab, ".count-plugged dd, .count-dead dd") }

fn chart(tab: BrowserTab) -> List<Text> {
  ["dryness", "air", "shut", "breath", "lost"].map(
    name => tab.attribute(css("polyline.line-{name}"), "points") else panic("it has points")
  )
}

fn panel(tab: BrowserTab) -> (Text, List<Text>) { (text_of(tab, "aside"), chart(tab)) }

test "R brings back the page as it opened, and waits, and the same run then follows" {
  set_time_limit(10m)
  tab = open_page()
  at_planting = panel(tab)
  wait(3m)
  (noted, at_three) = (harm(tab), panel(tab))
  expect figure(tab, ".count-plugged dd") > 0 and figure(tab, ".count-dead dd") > 0

  tab.press("r")
  for pause in [200ms, 10s] {
    wait(pause)
    expect tab.is_visible("Play") and panel(tab) == at_planting
    expect text_of(tab, ".line-air dd, .line-lost dd") == "0 of 4,077|0%"
    expect harm(tab) == "0 of 4,077|0 of 949"
    expect text_of(tab, ".accounts b") == "168.1 L|161.1 L|7.0 L"
    expect dials(tab) == ("15%|8:20", true, true)
  }

  tab.click("Play")
  wait(3m)
  expect age(tab) == 180 and harm(tab) == noted and panel(tab) == at_three
}

test "a later tree starts over in the weather that it was planted in, and N still plants the next" {
  set_time_limit(5m)
  tab = open_page()
  set_dials(tab, "720", "40")
  tab.press("n")
  wait(200ms)
  expect harm(tab) == "0 of 3,892|0 of 927"
  set_dials(tab, "0", "100")
  wait(30s)
  expect figure(tab, ".line-air dd") > 0

  tab.click("Start over")
  wait(200ms)
  expect harm(tab) == "0 of 3,892|0 of 927" and figure(tab, ".line-air dd") == 0
  expect dials(tab) == ("40%|12:00", false, false) and figure(tab, ".line-dryness dd") == 40
  expect (tab.value("Drought"), tab.value("Sun")) == ("40", "720")
  tab.press("n")
  wait(200ms)
  expect harm(tab) == "0 of 3,992|0 of 955"
}

test "a tree dies at the same second, however long its run takes to set up" {
  set_time_limit(10m)
  tab = open_page()
  stories = [0s, 1m].map(delay => {
    start_over(tab)
    expect dials(tab) == ("15%|8:20", true, true)
    wait(delay)
    set_dials(tab, "720", "100")
    tab.click("Play")
    wait(94s)
    expect not is_dead(tab)
    wait(21s)
    expect is_dead(tab)
    text_of(tab, ".story")
  })

  expect stories[0] == stories[1]
}

test "a tree that's long dead starts over as itself, though that ticks Seasons" {
  set_time_limit(10m)
  tab = open_page()
  set_dials(tab, "720", "100")
  wait(3m)
  expect is_dead(tab)
  start_over(tab)
  expect tab.is_checked("Seasons") and not is_dead(tab) and harm(tab) == "0 of 4,077|0 of 949"
  tab.click("Play")
  wait(10s)
  expect tree_number(tab) == 1
}

test "starting over keeps the zoom and the tool, and a paused page stays paused" {
  set_time_limit(3m)
  tab = open_page()
  at_planting = panel(tab)
  wait(2s)
  for control in ["Zoom in", "Zoom in", "Nick", "Pause"] { tab.click(control) }
  for _ in 0..2 {
    start_over(tab)
    expect tab.is_visible("Play") and tree_number(tab) == 1 and panel(tab) == at_planting
  }

  expect text_of(tab, ".tools [aria-pressed=true]") == "Nick"
  for _ in 0..2 {
    expect tab.is_enabled("Zoom out")
    tab.click("Zoom out")
  }

  expect tab.is_disabled("Zoom out")
}

test "starting over loses someone's work only after a yes, and leaves none to ask about" {
  set_time_limit(3m)
  tab = open_page()
  at_planting = panel(tab)
  tab.type("Drought", "30")
  nick_one(tab)
  tab.press("r")
  expect tab.is_visible("Start this tree over?") and tab.is_focused("Keep it")
  tab.press("escape")
  wait(200ms)
  expect figure(tab, ".line-air dd") == 1 and tab.is_visible("Pause")
  expect tab.value("Drought") == "30"

  tab.click("Start over")
  tab.click("Start it over")
  wait(200ms)
  expect panel(tab) == at_planting and tab.is_visible("Play")
  tab.press("n")
  expect not is_asking(tab) and tree_number(tab) == 2
}

test "runs that are set up alike agree, whatever came before and wherever the frames fall" {
  set_time_limit(10m)
  tab = open_page()
  runs = [(5, 0s), (20, 2s), (4, 250ms)].map(((frame_rate, delay)) => {
    tab.set_frame_rate(frame_rate)
    wait(1s)
    tab.press("r")
    if tab.is_visible("Start it over") { tab.click("Start it over") }

    // With no delay, all of this comes before the frame that plants the tree.
    if delay > 0s { wait(delay) }
    set_dials(tab, "720", "80")
    for (tool, from, to) in [
      ("Cut links", vec2(-10, -17), vec2(0, -17)),
      ("Nick", vec2(0, -10), vec2(5, -10)),
      ("Water soil", vec2(-30, 5), vec2(-30, 10)),
    ] {
      tab.click(tool)
      drag(tab, from, to)
    }

    tab.click("Play")
    wait(20_500ms)
    expect dials(tab) == ("80%|12:00", false, false) and figure(tab, ".line-air dd") > 100
    chart(tab)
  })

  expect runs[1] == runs[0] and runs[2] == runs[0]
}

test "a tree that was planted partway through a drought goes back to that place in the seasons" {
  set_time_limit(5m)
  tab = open_page()
  wait(10s)
  tab.press("p")
  tab.press("n")
  wait(200ms)
  at_planting = (panel(tab), dials(tab))
  runs = [1, 2].map(_ => {
    tab.press("p")
    wait(10_400ms)
    run = chart(tab)
    expect dials(tab) != at_planting.1
    start_over(tab)
    expect (panel(tab), dials(tab)) == at_planting
    run
  })

  expect runs[0] == runs[1]
}

test "N and R take their turns, even with no frame between them" {
  set_time_limit(3m)
  tab = open_page()
  tab.type("Drought", "40")
  tab.press("n")
  tab.type("Drought", "90")
  tab.press("r")
  expect tree_number(tab) == 2 and tab.value("Drought") == "40"
  expect figure(tab, ".line-dryness dd") == 40

  tab.type("Drought", "90")
  for key in ["r", "n"] { tab.press(key) }
  expect tree_number(tab) == 3 and figure(tab, ".line-dryness dd") == 40
}

test "R works from a dial or the picture, and takes the lens off what was pointed at" {
  set_time_limit(3m)
  tab = open_page()
  at_planting = panel(tab)
  for target in ["#stage", "#drought"] {
    driving.point_at(tab, vec2(3, -10))
    wait(200ms)
    expect not at_planting.0.contains(text_of(tab, ".lens b"))

    // This one is the browser's.
    tab.press_in(css(target), "ctrl+r")
    wait(200ms)
    expect panel(tab) != at_planting
    tab.press_in(css(target), "r")
    wait(200ms)
    expect panel(tab) == at_planting
  }
}

test "after starting over, a short drought is survived, and a long one leaves scars" {
  set_time_limit(10m)
  tab = open_page()
  [short, long] = [("100", 20s), ("75", 2m)].map(((drought, lasting)) => {
    start_over(tab)
    set_dials(tab, "720", drought)
    tab.click("Play")
    wait(lasting)
    set_dials(tab, "0", "0")
    wait(2m)
    expect not is_dead(tab)
    (figure(tab, ".count-plugged dd"), figure(tab, ".count-dead dd"))
  }) else panic("there are two runs")

  expect short == (0, 0) and long.0 > 0 and 650 <= long.1 <= 800
}

// ## What the dials read

fn play_and_read_panel(tab: BrowserTab, playing: Duration) -> (Text, List<Text>) {
  tab.click("Play")
  wait(playing)
  panel(tab)
}

test "a sun that's dragged to 12:00 gives the same run as one that's dialed there" {
  set_time_limit(10m)
  tab = open_laptop()
  start_over(tab)
  set_dials(tab, "720", "65")
  noted = play_and_read_panel(tab, 2m)
  for across in [850.0, 852.0] {
    start_over(tab)
    tab.type("Drought", "65")
    driving.point_at(tab, vec2(-59, -56))
    tab.pointer_down()
    point_in_window(tab, across, 43.0)
    tab.pointer_up()
    expect dials(tab) == ("65%|12:00", false, false)
    expect play_and_read_panel(tab, 2m) == noted
  }
}

test "unticking Days gives the same run as moving the Sun dial a notch and back" {
  set_time_limit(10m)
  tab = open_page()
  runs = [false, true].map(is_by_dial => {
    start_over(tab)
    if is_by_dial {
      for minutes in ["510", "500"] { tab.type("Sun", minutes) }
    } else {
      tab.click("Days")
    }

    tab.type("Drought", "65")
    expect dials(tab) == ("65%|8:20", false, false)
    play_and_read_panel(tab, 2m)
  })

  expect runs[0] == runs[1]
}

test "unticking a box and ticking it again at 0:00 changes nothing, for a later tree too" {
  set_time_limit(10m)
  tab = open_page()
  if each(false, true) {
    wait(13s)
    tab.press("n")
  }

  start_over(tab)
  left_alone = play_and_read_panel(tab, 40s)
  for box in ["Days", "Seasons"] {
    start_over(tab)
    for _ in 0..2 { tab.click(box) }
    expect play_and_read_panel(tab, 40s) == left_alone
  }
}
