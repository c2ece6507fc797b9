import shading { vec2 }
import test_tabs { BrowserTab, css, open_blank_tab, wait }
import ../helpers/counting { breath_in_ml_a_second }
import ../helpers/driving { drag, drag_across_trunk, figure, open_page, text_of }
import ../helpers/growing { grow, held_at }
import ../world { World }

with test_tabs

// Whether the drought and the sun move in the next three seconds.
fn moving(tab: BrowserTab) -> (Bool, Bool) {
  (drought, sun) = (text_of(tab, ".drought .number"), text_of(tab, ".sun .number"))
  wait(3s)
  (text_of(tab, ".drought .number") != drought, text_of(tab, ".sun .number") != sun)
}

fn boxes(tab: BrowserTab) -> (Bool, Bool) { (tab.is_checked("Seasons"), tab.is_checked("Days")) }

test "Seasons stops and starts the drought alone, and Days the sun alone" {
  set_time_limit(3m)
  tab = open_page()
  expect moving(tab) == (true, true) and boxes(tab) == (true, true)
  for (box, expected) in [
    ("Seasons", (false, true)),
    ("Days", (false, false)),
    ("Seasons", (true, false)),
    ("Days", (true, true)),
  ] {
    tab.click(box)
    expect moving(tab) == expected and boxes(tab) == expected
  }
}

test "each dial holds its own part of the weather, and a new tree grows in that weather" {
  set_time_limit(3m)
  tab = open_page()
  tab.type("Drought", "40")
  expect moving(tab) == (false, true) and boxes(tab) == (false, true)
  tab.type("Sun", "930")
  expect moving(tab) == (false, false) and boxes(tab) == (false, false)
  expect text_of(tab, ".dial .number") == "40%|15:30"
  expect (tab.value("Drought"), tab.value("Sun")) == ("40", "930")

  tab.press("n")
  wait(2s)
  var twin = World.new(2, held_at(15.5, 0.4))
  grow(edit twin, 2)
  expect text_of(tab, ".line-shut dd").ends_with(" of {twin.lives.size.with_commas()}")
  expect figure(tab, ".line-breath dd") == breath_in_ml_a_second(twin)
}

test "each tool has its button and its key, and only the link tools can act on the whole tree" {
  tab = open_page()
  for (key, label, for_all) in [
    ("2", "Dry soil", ""),
    ("3", "Water soil", ""),
    ("4", "Cut links", "Cut them all"),
    ("5", "Add links", "Add them all"),
    ("6", "Nick", ""),
    ("1", "Look", ""),
  ] {
    tab.press(key)
    expect text_of(tab, ".tools [aria-pressed=true]") == label
    expect text_of(tab, ".hint button") == for_all
  }
}

test "holding P pauses the world, and leaves it paused" {
  tab = open_page()
  tab.key_down("p")
  tab.key_repeat("p")
  tab.key_up("p")
  expect tab.is_visible("Play")
}

fn screen_after_holding(key: Str, repeats: Int) -> Text {
  tab = open_page()
  tab.key_down(key)
  for _ in 0..repeats { tab.key_repeat(key) }
  tab.key_up(key)
  wait(400ms)
  screen = tab.screen()
  tab.close()
  screen
}

test "holding any shortcut does just what one press does" {
  set_time_limit(3m)
  key = each("1", "2", "3", "4", "5", "6", "p", "r", "n", "?")
  expect screen_after_holding(key, 3) == screen_after_holding(key, 0)
}

// The dryness at the roots, after rubbing the soil among them with a tool.
fn dryness_after(tool: Str) -> Int {
  tab = open_page()
  tab.type("Drought", "15")
  tab.click(tool)
  for x in [F32(-45), -30, 30, 45] { drag(tab, vec2(x, 5), vec2(x, 10)) }
  wait(2s)
  percent = figure(tab, ".line-dryness dd")
  tab.close()
  percent
}

test "Dry soil dries the roots, and Water soil wets them" {
  set_time_limit(3m)
  untouched = dryness_after("Look")
  expect dryness_after("Dry soil") > untouched + 10
  expect dryness_after("Water soil") < untouched - 2
}

// With no links at all, nicking the left of the trunk cuts off the leaves on that side.
test "Cut them all leaves no way round a nick, and Add them all then mends that" {
  set_time_limit(3m)
  tab = open_page()
  tab.click("Nick")
  drag(tab, vec2(-20, -10), vec2(-2, -10))
  for (tool, button, is_cut_off) in [
    ("Cut links", "Cut them all", true),
    ("Add links", "Add them all", false),
    ("Cut links", "Cut them all", true),
  ] {
    tab.click(tool)
    tab.click(button)
    wait(1s)
    expect tab.has_text(css(".story"), "Air has broken every route") == is_cut_off
  }
}

test "a nick shows in the figures at once, even while the world is paused" {
  set_time_limit(2m)
  tab = open_page()
  tab.click("Pause")
  tab.click("Nick")
  wait(1s)
  accounts = text_of(tab, ".accounts b")
  expect figure(tab, ".line-air dd") == 0
  drag_across_trunk(tab)
  wait(1s)
  expect figure(tab, ".line-air dd") == 28 and text_of(tab, ".accounts b") == accounts
}

// The figures are read every four steps while the world runs, so this stops at each of the four.
test "whichever step a pause comes at, the panel is up to date" {
  set_time_limit(3m)
  tab = open_page()
  tab.set_frame_rate(20)
  tab.click("Nick")
  for _ in 0..4 {
    wait(250ms)
    tab.click("Pause")
    wait(200ms)
    panel = text_of(tab, "aside")

    // Any stroke has the figures read afresh, and one in the sky changes nothing.
    drag(tab, vec2(40, -10), vec2(40, -10))
    wait(200ms)
    expect text_of(tab, "aside") == panel
    tab.click("Play")
  }
}

test "no run of clicks and keys breaks the page" {
  set_time_limit(5m)
  tab = open_page()
  tab.run_random_steps(60)
  expect tab.count(css(".accounts b")) == 3
}

test "Start over is beside Plant a new tree, and the toolbar fits a laptop and a phone" {
  set_time_limit(3m)
  (width, height) = each((1366, 768), (360, 740))
  tab = open_blank_tab()

  // A touch screen gets larger buttons and text.
  if each(false, true) { tab.add_touch_screen() }
  tab.resize(width, height)
  tab.visit("/")
  tab.type("Drought", "100")
  tab.type("Sun", "1200")
  tab.click("Cut links")
  (again, plant) = (tab.bounding_box("Start over"), tab.bounding_box("Plant a new tree"))
  expect again.y == plant.y and 0.0 < plant.x - (again.x + again.width) < 16.0

  // They share a row with the sun's dial, so they take no room from the picture.
  sun = tab.bounding_box(css(".dial.sun"))
  expect sun.y <= plant.y and plant.y + plant.height <= sun.y + sun.height
  for part in ["html", ".dial.drought", ".dial.sun"] {
    expect not tab.overflows_horizontally(css(part))
  }

  for box in tab.bounding_boxes(css(".toolbar > *")) {
    expect box.x + box.width <= F64(width) and box.y + box.height <= F64(height)
  }
}
