import shading { vec2 }
import test_tabs { BrowserTab, css, open_blank_tab, wait }
import ../counting { figure, open_page, point_at, rub, text_of }
import ../viewing

with test_tabs

test "two fingers zoom, and don't use the tool in hand" {
  set_time_limit(2m)
  tab = open_blank_tab()
  tab.add_touch_screen()
  tab.set_frame_rate(5)
  tab.visit("/")
  tab.click("Nick")
  expect tab.is_disabled("Zoom out")

  // They part across the trunk, which one finger would nick.
  stage = css("#stage")
  tab.finger_down(stage, 65.0, 83.0)
  tab.finger_down(stage, 75.0, 83.0, finger: 2)
  tab.finger_move(stage, 55.0, 83.0)
  tab.finger_move(stage, 85.0, 83.0, finger: 2)
  tab.finger_up(finger: 2)
  tab.finger_up()
  wait(1s)
  expect tab.is_enabled("Zoom out") and figure(tab, ".line-air dd") == 0

  tab.click("Show all")
  tab.finger_down(stage, 50.0, 83.0)
  tab.finger_move(stage, 90.0, 83.0)
  tab.finger_up()
  wait(1s)
  expect tab.is_disabled("Zoom out") and figure(tab, ".line-air dd") == 28
}

test "scrolling up zooms in, and scrolling down zooms out" {
  set_time_limit(2m)
  tab = open_page()
  tab.scroll_by(css("#stage"), 0.0, -200.0)
  expect tab.is_enabled("Zoom out")
  tab.scroll_by(css("#stage"), 0.0, 400.0)
  expect tab.is_disabled("Zoom out")
}

test "a right click doesn't nick the tree" {
  set_time_limit(2m)
  tab = open_page()
  tab.click("Nick")
  point_at(tab, vec2(3, -10))
  tab.right_click(css("#stage"))
  wait(1s)
  expect figure(tab, ".line-air dd") == 0
}

type Press = hover | main | other

// All that the panel says, after pressing a button on the soil and the trunk with a tool in hand.
fn panel_after(tool: Str, press: Press) -> Text {
  tab = open_page()
  tab.click(tool)
  for place in [vec2(-40, 10), vec2(3, -10)] {
    point_at(tab, place)
    match press {
      :hover => {}
      :main => rub(tab, place, place)
      :other => tab.right_click(css("#stage"))
    }
  }

  wait(1s)
  panel = text_of(tab, "aside")
  tab.close()
  panel
}

test "each tool works by the main button, and by no other" {
  set_time_limit(5m)
  untouched = panel_after("Look", :hover)
  for tool in ["Dry soil", "Water soil", "Cut links", "Add links", "Nick"] {
    expect panel_after(tool, :main) != untouched
    expect panel_after(tool, :other) == untouched
  }
}

test "the lens stays on a vessel that's dragged along with the picture" {
  set_time_limit(2m)
  tab = open_page()
  tab.click("Pause")
  tab.click("Zoom in")
  stage = css("#stage")
  tab.point_at(stage, 76.0, 105.0)
  wait(400ms)
  held = text_of(tab, "figcaption")
  tab.pointer_down()
  tab.point_at(stage, 66.0, 105.0)
  tab.pointer_up()
  wait(400ms)
  expect text_of(tab, "figcaption") == held
}

// Returns what the lens says. A pointer that leaves and comes back has its place worked out afresh.
fn expect_lens_at(tab: BrowserTab, x: F64, y: F64) -> Text {
  wait(200ms)
  caption = text_of(tab, "figcaption")
  tab.hover("Play")
  tab.point_at(css("#stage"), x, y)
  wait(200ms)
  expect text_of(tab, "figcaption") == caption
  caption
}

test "however the picture is moved, the lens is then on what's under the pointer" {
  set_time_limit(5m)
  (tab, stage) = (viewing.open_world(), css("#stage"))
  tab.click("Pause")
  tab.click("Zoom in")
  tab.click("Zoom in")

  // A wheel's event gives its place in whole pixels.
  box = tab.bounding_box(stage)
  (x, y) = ((box.width / 2.0).floor(), (box.height / 2.0).floor())

  // These bring the thick of the crown to the middle, which is where a test's wheel turns.
  var seen = Set<Text>()
  for _ in 0..3 {
    tab.point_at(stage, x - 180.0, y - 120.0)
    tab.pointer_down()
    tab.point_at(stage, x, y)
    tab.pointer_up()
    _ = seen.add(expect_lens_at(tab, x, y))
  }

  // On the way out, the picture slides to stay in bounds.
  while tab.is_enabled("Zoom out") {
    tab.scroll_by(stage, 0.0, 150.0)
    _ = seen.add(expect_lens_at(tab, x, y))
  }

  // Each drag finds something new, and so does the first slide. The last ends on a gap.
  expect seen.size == 4
}

// ## The keyboard

// Tabs to the picture, as someone without a mouse has to.
fn tab_to_stage(tab: BrowserTab) {
  for _ in 0..20 {
    if not tab.is_focused(css("#stage")) { tab.press("tab") }
  }

  expect tab.is_focused(css("#stage"))
}

fn press(tab: BrowserTab, key: Str, times: Int) {
  for _ in 0..times { tab.press(key) }
}

// This is the guide's second experiment. The pointer starts at (0, -32), and moves 2 at a time.
test "half of the trunk can be nicked without a mouse" {
  set_time_limit(2m)
  tab = open_page()
  tab.press("6")
  tab_to_stage(tab)
  press(tab, "down", 11)
  press(tab, "shift+left", 6)
  wait(400ms)
  expect figure(tab, ".line-air dd") == 14
}
