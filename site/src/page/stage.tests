import shading { vec2 }
import test_tabs { BrowserTab, css, open_blank_tab, role, wait }
import ../helpers/driving {
  drag, figure, open_page, open_world, point_at, press, tab_to_stage, text_of,
}
import ../helpers/viewing
import ../tools { Tool }

with test_tabs

test "two fingers zoom, and don't use the tool in hand" {
  set_time_limit(2m)
  tab = open_blank_tab()
  tab.add_touch_screen()
  tab.set_frame_rate(5)
  tab.visit("/")
  tab.click("Nick")
  expect tab.is_disabled("Zoom out")

  // They part across the trunk, which one finger would nick.
  stage = css("#stage")
  tab.finger_down(stage, 65.0, 83.0)
  tab.finger_down(stage, 75.0, 83.0, finger: 2)
  tab.finger_move(stage, 55.0, 83.0)
  tab.finger_move(stage, 85.0, 83.0, finger: 2)
  tab.finger_up(finger: 2)
  tab.finger_up()
  wait(1s)
  expect tab.is_enabled("Zoom out") and figure(tab, ".line-air dd") == 0

  tab.click("Show all")
  tab.finger_down(stage, 50.0, 83.0)
  tab.finger_move(stage, 90.0, 83.0)
  tab.finger_up()
  wait(1s)
  expect tab.is_disabled("Zoom out") and figure(tab, ".line-air dd") == 28
}

test "scrolling up zooms in, and scrolling down zooms out" {
  set_time_limit(2m)
  tab = open_page()
  tab.scroll_by(css("#stage"), 0.0, -200.0)
  expect tab.is_enabled("Zoom out")
  tab.scroll_by(css("#stage"), 0.0, 400.0)
  expect tab.is_disabled("Zoom out")
}

test "a right click doesn't nick the tree" {
  set_time_limit(2m)
  tab = open_page()
  tab.click("Nick")
  point_at(tab, vec2(3, -10))
  tab.right_click(css("#stage"))
  wait(1s)
  expect figure(tab, ".line-air dd") == 0
}

type Press = hover | main | other

// All that the panel says, after pressing a button on the soil and the trunk with a tool in hand.
fn panel_after_pressing(tool: Str, press: Press) -> Text {
  tab = open_page()
  tab.click(tool)
  for place in [vec2(-40, 10), vec2(3, -10)] {
    point_at(tab, place)
    match press {
      :hover => {}
      :main => drag(tab, place, place)
      :other => tab.right_click(css("#stage"))
    }
  }

  wait(1s)
  panel = text_of(tab, "aside")
  tab.close()
  panel
}

test "each tool works by the main button, and by no other" {
  set_time_limit(5m)
  untouched = panel_after_pressing("Look", :hover)
  for tool in ["Dry soil", "Water soil", "Cut links", "Add links", "Nick"] {
    expect panel_after_pressing(tool, :main) != untouched
    expect panel_after_pressing(tool, :other) == untouched
  }
}

test "the lens stays on a vessel that's dragged along with the picture" {
  set_time_limit(2m)
  tab = open_page()
  tab.click("Pause")
  tab.click("Zoom in")
  stage = css("#stage")
  tab.point_at(stage, 76.0, 105.0)
  wait(400ms)
  held = text_of(tab, "figcaption")
  tab.pointer_down()
  tab.point_at(stage, 66.0, 105.0)
  tab.pointer_up()
  wait(400ms)
  expect text_of(tab, "figcaption") == held
}

// Returns what the lens says. A pointer that leaves and comes back has its place worked out afresh.
fn expect_lens_at(tab: BrowserTab, x: F64, y: F64) -> Text {
  wait(200ms)
  caption = text_of(tab, "figcaption")
  tab.hover("Play")
  tab.point_at(css("#stage"), x, y)
  wait(200ms)
  expect text_of(tab, "figcaption") == caption
  caption
}

test "however the picture is moved, the lens is then on what's under the pointer" {
  set_time_limit(5m)
  (tab, stage) = (open_world(), css("#stage"))
  tab.click("Pause")
  tab.click("Zoom in")
  tab.click("Zoom in")

  // A wheel's event gives its place in whole pixels.
  box = tab.bounding_box(stage)
  (x, y) = ((box.width / 2.0).floor(), (box.height / 2.0).floor())

  // These bring the thick of the crown to the middle, which is where a test's wheel turns.
  var seen = Set<Text>()
  for _ in 0..3 {
    tab.point_at(stage, x - 180.0, y - 120.0)
    tab.pointer_down()
    tab.point_at(stage, x, y)
    tab.pointer_up()
    _ = seen.add(expect_lens_at(tab, x, y))
  }

  // On the way out, the picture slides to stay in bounds.
  while tab.is_enabled("Zoom out") {
    tab.scroll_by(stage, 0.0, 150.0)
    _ = seen.add(expect_lens_at(tab, x, y))
  }

  // Each drag finds something new, and so does the first slide. The last ends on a gap.
  expect seen.size == 4
}

// ## The keyboard

// This is the guide's second experiment. The pointer starts at (0, -32), and moves 2 at a time.
test "half of the trunk can be nicked without a mouse" {
  set_time_limit(2m)
  tab = open_page()
  tab.press("6")
  tab_to_stage(tab)
  press(tab, "down", 11)
  press(tab, "shift+left", 6)
  wait(400ms)
  expect figure(tab, ".line-air dd") == 14
}

type Hand = mouse | keys

// All that the panel says, after a tap at (-4, -10) and a rub down into the roots at (-4, 20).
fn panel_after_work(tool: Tool, hand: Hand) -> Text {
  tab = open_page()
  tab.press("{Int(tool) + 1}")
  match hand {
    :mouse => {
      drag(tab, vec2(-4, -10), vec2(-4, -10))
      tab.pointer_down()
      for y in -2..=20 by 2 { point_at(tab, vec2(-4, F32(y))) }
      tab.pointer_up()
    }
    :keys => {
      tab_to_stage(tab)
      press(tab, "left", 2)
      press(tab, "down", 11)
      tab.press("enter")
      press(tab, "shift+down", 15)
    }
  }

  // The flow in this vessel shows what the link tools did.
  point_at(tab, vec2(-4, -10))
  wait(1s)
  panel = text_of(tab, "aside")
  tab.close()
  panel
}

test "each tool does by the keys what it does by the mouse" {
  set_time_limit(10m)
  panels = Tool.all.map(tool => panel_after_work(tool, :keys))
  expect panels == Tool.all.map(tool => panel_after_work(tool, :mouse))
  expect Set.of(panels).size == panels.size
}

test "the keys zoom, and the picture follows the pointer out to a leaf" {
  set_time_limit(2m)
  tab = open_page()
  tab_to_stage(tab)
  tab.press("down")
  tab.press("+")
  tab.press("+")
  expect tab.is_enabled("Zoom out")

  // Each press now goes a quarter as far, so this ends at (40, -30), which was out of view.
  press(tab, "right", 80)
  tab.press("p")
  wait(400ms)
  by_keys = text_of(tab, "figcaption")
  tab.press("0")
  expect tab.is_disabled("Zoom out")
  for (place, is_same) in [(vec2(3, -10), false), (vec2(40, -30), true)] {
    point_at(tab, place)
    wait(400ms)
    expect (text_of(tab, "figcaption") == by_keys) == is_same
  }

  expect by_keys.starts_with("Leaf")
}

test "a ring shows where the keys are pointing" {
  set_time_limit(10m)
  tab = open_world()
  tab_to_stage(tab)
  press(tab, "right", 20)
  press(tab, "down", 28)
  viewing.look(tab)

  // It's white, like air, and nothing else in the soil is.
  expect viewing.row(tab, 36.0, 24.0).any(viewing.is_air)
  expect not viewing.row(tab, 44.0, 24.0).any(viewing.is_air)
}

test "each tip that the mouse can see shows for the keyboard too" {
  set_time_limit(2m)
  tab = open_page()
  var tips = Set<Text>()
  for _ in 0..20 {
    tab.press("tab")
    wait(600ms)
    for tip in tab.texts(role(:tooltip)) { _ = tips.add(tip) }
  }

  for control in ["Seasons", "Days", "Plant a new tree"] {
    tab.hover(control)
    wait(1s)
    expect tips.has(tab.texts(role(:tooltip)).join("|"))
  }
}
