// What R brings back and what it keeps, and that runs which are set up alike agree.
import shading { vec2 }
import test_tabs { BrowserTab, css, wait }
import ../helpers/driving {
  age, chart, dials, drag, figure, is_asking, is_dead, nick_one, open_page, panel, point_at,
  set_dials, start_over, text_of, tree_number,
}

with test_tabs

fn harm(tab: BrowserTab) -> Text { text_of(tab, ".count-plugged dd, .count-dead dd") }

test "R brings back the page as it opened, and waits, and the same run then follows" {
  set_time_limit(10m)
  tab = open_page()
  at_planting = panel(tab)
  wait(3m)
  (noted, at_three) = (harm(tab), panel(tab))
  expect figure(tab, ".count-plugged dd") > 0 and figure(tab, ".count-dead dd") > 0

  tab.press("r")
  for pause in [200ms, 10s] {
    wait(pause)
    expect tab.is_visible("Play") and panel(tab) == at_planting
    expect text_of(tab, ".line-air dd, .line-lost dd") == "0 of 4,077|0%"
    expect harm(tab) == "0 of 4,077|0 of 949"
    expect text_of(tab, ".accounts b") == "168.1 L|161.1 L|7.0 L"
    expect dials(tab) == ("15%|8:20", true, true)
  }

  tab.click("Play")
  wait(3m)
  expect age(tab) == 180 and harm(tab) == noted and panel(tab) == at_three
}

test "a later tree starts over in the weather that it was planted in, and N still plants the next" {
  set_time_limit(5m)
  tab = open_page()
  set_dials(tab, "720", "40")
  tab.press("n")
  wait(200ms)
  expect harm(tab) == "0 of 3,892|0 of 927"
  set_dials(tab, "0", "100")
  wait(30s)
  expect figure(tab, ".line-air dd") > 0

  tab.click("Start over")
  wait(200ms)
  expect harm(tab) == "0 of 3,892|0 of 927" and figure(tab, ".line-air dd") == 0
  expect dials(tab) == ("40%|12:00", false, false) and figure(tab, ".line-dryness dd") == 40
  expect (tab.value("Drought"), tab.value("Sun")) == ("40", "720")
  tab.press("n")
  wait(200ms)
  expect harm(tab) == "0 of 3,992|0 of 955"
}

test "a tree dies at the same second, however long its run takes to set up" {
  set_time_limit(10m)
  tab = open_page()
  stories = [0s, 1m].map(delay => {
    start_over(tab)
    expect dials(tab) == ("15%|8:20", true, true)
    wait(delay)
    set_dials(tab, "720", "100")
    tab.click("Play")
    wait(94s)
    expect not is_dead(tab)
    wait(21s)
    expect is_dead(tab)
    text_of(tab, ".story")
  })

  expect stories[0] == stories[1]
}

test "a tree that's long dead starts over as itself, though that ticks Seasons" {
  set_time_limit(10m)
  tab = open_page()
  set_dials(tab, "720", "100")
  wait(3m)
  expect is_dead(tab)
  start_over(tab)
  expect tab.is_checked("Seasons") and not is_dead(tab) and harm(tab) == "0 of 4,077|0 of 949"
  tab.click("Play")
  wait(10s)
  expect tree_number(tab) == 1
}

test "starting over keeps the zoom and the tool, and a paused page stays paused" {
  set_time_limit(3m)
  tab = open_page()
  at_planting = panel(tab)
  wait(2s)
  for control in ["Zoom in", "Zoom in", "Nick", "Pause"] { tab.click(control) }
  for _ in 0..2 {
    start_over(tab)
    expect tab.is_visible("Play") and tree_number(tab) == 1 and panel(tab) == at_planting
  }

  expect text_of(tab, ".tools [aria-pressed=true]") == "Nick"
  for _ in 0..2 {
    expect tab.is_enabled("Zoom out")
    tab.click("Zoom out")
  }

  expect tab.is_disabled("Zoom out")
}

test "starting over loses someone's work only after a yes, and leaves none to ask about" {
  set_time_limit(3m)
  tab = open_page()
  at_planting = panel(tab)
  tab.type("Drought", "30")
  nick_one(tab)
  tab.press("r")
  expect tab.is_visible("Start this tree over?") and tab.is_focused("Keep it")
  tab.press("escape")
  wait(200ms)
  expect figure(tab, ".line-air dd") == 1 and tab.is_visible("Pause")
  expect tab.value("Drought") == "30"

  tab.click("Start over")
  tab.click("Start it over")
  wait(200ms)
  expect panel(tab) == at_planting and tab.is_visible("Play")
  tab.press("n")
  expect not is_asking(tab) and tree_number(tab) == 2
}

test "runs that are set up alike agree, whatever came before and wherever the frames fall" {
  set_time_limit(10m)
  tab = open_page()
  runs = [(5, 0s), (20, 2s), (4, 250ms)].map(((frame_rate, delay)) => {
    tab.set_frame_rate(frame_rate)
    wait(1s)
    tab.press("r")
    if tab.is_visible("Start it over") { tab.click("Start it over") }

    // With no delay, all of this comes before the frame that plants the tree.
    if delay > 0s { wait(delay) }
    set_dials(tab, "720", "80")
    for (tool, from, to) in [
      ("Cut links", vec2(-10, -17), vec2(0, -17)),
      ("Nick", vec2(0, -10), vec2(5, -10)),
      ("Water soil", vec2(-30, 5), vec2(-30, 10)),
    ] {
      tab.click(tool)
      drag(tab, from, to)
    }

    tab.click("Play")
    wait(20_500ms)
    expect dials(tab) == ("80%|12:00", false, false) and figure(tab, ".line-air dd") > 100
    chart(tab)
  })

  expect runs[1] == runs[0] and runs[2] == runs[0]
}

test "a tree that was planted partway through a drought goes back to that place in the seasons" {
  set_time_limit(5m)
  tab = open_page()
  wait(10s)
  tab.press("p")
  tab.press("n")
  wait(200ms)
  at_planting = (panel(tab), dials(tab))
  runs = [1, 2].map(_ => {
    tab.press("p")
    wait(10_400ms)
    run = chart(tab)
    expect dials(tab) != at_planting.1
    start_over(tab)
    expect (panel(tab), dials(tab)) == at_planting
    run
  })

  expect runs[0] == runs[1]
}

test "N and R take their turns, even with no frame between them" {
  set_time_limit(3m)
  tab = open_page()
  tab.type("Drought", "40")
  tab.press("n")
  tab.type("Drought", "90")
  tab.press("r")
  expect tree_number(tab) == 2 and tab.value("Drought") == "40"
  expect figure(tab, ".line-dryness dd") == 40

  tab.type("Drought", "90")
  for key in ["r", "n"] { tab.press(key) }
  expect tree_number(tab) == 3 and figure(tab, ".line-dryness dd") == 40
}

test "R works from a dial or the picture, and takes the lens off what was pointed at" {
  set_time_limit(3m)
  tab = open_page()
  at_planting = panel(tab)
  for target in ["#stage", "#drought"] {
    point_at(tab, vec2(3, -10))
    wait(200ms)
    expect not at_planting.0.contains(text_of(tab, ".lens b"))

    // This one is the browser's.
    tab.press_in(css(target), "ctrl+r")
    wait(200ms)
    expect panel(tab) != at_planting
    tab.press_in(css(target), "r")
    wait(200ms)
    expect panel(tab) == at_planting
  }
}

test "after starting over, a short drought is survived, and a long one leaves scars" {
  set_time_limit(10m)
  tab = open_page()
  [short, long] = [("100", 20s), ("75", 2m)].map(((drought, lasting)) => {
    start_over(tab)
    set_dials(tab, "720", drought)
    tab.click("Play")
    wait(lasting)
    set_dials(tab, "0", "0")
    wait(2m)
    expect not is_dead(tab)
    (figure(tab, ".count-plugged dd"), figure(tab, ".count-dead dd"))
  }) else panic("there are two runs")

  expect short == (0, 0) and long.0 > 0 and 650 <= long.1 <= 800
}
