// What counts as work on a tree, and how the page asks before a planting would lose it.
import shading { vec2 }
import test_tabs { css, wait }
import ../helpers/driving {
  drag, figure, is_asking, nick_one, open_page, point_at, text_of, tree_number,
}
import ../weather { Weather }

with test_tabs

test "a new tree is planted at once unless this one's been worked on, and then only after a yes" {
  set_time_limit(3m)
  tab = open_page()
  tab.type("Drought", "20")
  tab.type("Sun", "600")
  tab.press("n")
  expect not is_asking(tab) and tree_number(tab) == 2

  // No frame comes between the nick and the key.
  nick_one(tab)
  for _ in 0..2 {
    tab.press("n")
    expect tab.is_visible("Replace this tree?") and tree_number(tab) == 2
  }

  tab.press("escape")
  expect tree_number(tab) == 2 and not is_asking(tab) and figure(tab, ".line-air dd") == 1

  tab.click("Plant a new tree")
  tab.click("Replace it")
  expect tree_number(tab) == 3 and figure(tab, ".line-air dd") == 0
  tab.press("n")
  expect not is_asking(tab) and tree_number(tab) == 4
}

test "each tool but Look counts as work, and so does cutting or adding all the links" {
  set_time_limit(3m)
  tab = open_page()
  for tool in ["Dry soil", "Water soil", "Cut links", "Add links", "Nick"] {
    tab.click(tool)
    drag(tab, vec2(3, -10), vec2(3, 10))

    // Looking afterward doesn't undo that.
    tab.click("Look")
    tab.press_in(css("#stage"), "shift+down")
    tab.press("n")
    expect tab.is_visible("Replace this tree?")
    tab.click("Replace it")
  }

  for (tool, button) in [("Cut links", "Cut them all"), ("Add links", "Add them all")] {
    tab.click(tool)
    tab.click(button)
    tab.click("Plant a new tree")
    expect tab.is_visible("Replace this tree?")
    tab.click("Replace it")
  }
}

test "looking, choosing a tool, the sun, pausing and zooming aren't work" {
  set_time_limit(3m)
  tab = open_page()
  drag(tab, vec2(3, -10), vec2(3, -10))
  for key in ["enter", "shift+down"] { tab.press_in(css("#stage"), key) }
  tab.click("Nick")
  drag(tab, Weather {}.sun_place(), vec2(59, -56))
  expect not tab.is_checked("Days")
  for control in ["Seasons", "Pause", "Zoom in"] { tab.click(control) }
  tab.press("n")
  expect not is_asking(tab) and tree_number(tab) == 2
}

test "keys alone can answer, and no keeps everything as it is" {
  set_time_limit(3m)
  tab = open_page()
  tab.press("p")
  nick_one(tab)
  wait(200ms)
  before = text_of(tab, "aside, .toolbar")

  // The focus starts on no, so a stray Enter is safe.
  for key in ["enter", "escape"] {
    tab.press("n")
    expect tab.is_focused("Keep it")
    tab.press(key)
    wait(200ms)
    expect not is_asking(tab) and text_of(tab, "aside, .toolbar") == before
  }

  for key in ["n", "tab", "enter"] { tab.press(key) }
  expect tree_number(tab) == 2
}

test "a slip onto N or R in the middle of a rub doesn't leave the tool pressed" {
  set_time_limit(3m)
  tab = open_page()
  tab.press("6")
  point_at(tab, vec2(-20, -10))
  tab.pointer_down()
  point_at(tab, vec2(0, -10))
  tab.press(each("n", "r"))
  tab.point_at(css("dialog"), 5.0, 5.0)
  tab.pointer_up()
  tab.press("escape")
  point_at(tab, vec2(-20, -16))
  expect tree_number(tab) == 1 and figure(tab, ".line-air dd") == 14
}

test "a reload asks nothing and saves nothing" {
  set_time_limit(3m)
  tab = open_page()
  nick_one(tab)
  wait(200ms)
  tab.reload()
  expect tree_number(tab) == 1 and figure(tab, ".line-air dd") == 0
  tab.press("n")
  expect not is_asking(tab) and tree_number(tab) == 2
}
