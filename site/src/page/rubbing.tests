import shading { vec2 }
import test_tabs { BrowserTab, css, open_blank_tab, wait }
import ../helpers/counting { dryness_at_roots }
import ../helpers/driving {
  drag, figure, open_laptop, open_page, open_world, point_at, point_in_window, press, start_over,
  tab_to_stage, text_of,
}
import ../helpers/growing { grow }
import ../helpers/viewing
import ../rub { Brush }
import ../world { World }

with test_tabs

test "a mouse or a finger dries the soil along the whole of a quick rub" {
  set_time_limit(2m)
  is_finger = each(false, true)
  tab = open_blank_tab()
  if is_finger { tab.add_touch_screen() }
  tab.set_frame_rate(5)
  tab.visit("/")
  wait(100ms)
  tab.click("Dry soil")
  if is_finger {
    tab.finger_down(css("#stage"), 30.0, 103.0)
    tab.finger_move(css("#stage"), 110.0, 103.0)
    tab.finger_up()
  } else {
    drag(tab, vec2(-40, 10), vec2(40, 10))
  }

  wait(3s)
  var twin = World.new(1)
  twin.soil.rub(Brush { radius: 8, drying: 0.6 }, vec2(-40, 10), vec2(40, 10))
  grow(edit twin, 3)
  expect text_of(tab, ".line-dryness dd") == "{(dryness_at_roots(twin) * 100.0).to_fixed(0)}%"
}

// Drags under the whole tree, in a laptop's window.
fn sweep(tab: BrowserTab, moves: Int) {
  point_in_window(tab, 560.0, 570.0)
  tab.pointer_down()
  for move in 1..=moves {
    point_in_window(tab, 560.0 + 580.0 * F64(move) / F64(moves), 570.0)
  }

  tab.pointer_up()
  wait(200ms)
}

// The figures now, and after ten seconds of play.
fn figures_now_and_later(tab: BrowserTab) -> (Text, Text) {
  now = text_of(tab, ".figures, .accounts")
  tab.click("Play")
  wait(10s)
  (now, text_of(tab, ".figures, .accounts"))
}

test "a sweep of the soil does the same in 1 move as in 40" {
  set_time_limit(5m)
  tab = open_laptop()
  tab.click("Dry soil")
  runs = [1, 40].map(moves => {
    start_over(tab)
    sweep(tab, moves)
    figures_now_and_later(tab)
  })

  expect runs[0] == runs[1]
}

test "a rub shows in the soil's color and its dryness during a pause, and a second adds to it" {
  set_time_limit(10m)
  tab = open_world(width: 1366, height: 768)
  start_over(tab)
  viewing.look(tab)
  (moist, aside) = (viewing.color(tab, 52.0, 15.0), viewing.color(tab, 75.0, 15.0))
  tab.click("Dry soil")
  sweep(tab, 1)
  viewing.look(tab)
  once = figure(tab, ".line-dryness dd")
  expect once > 15 and tab.is_visible("Play")
  expect viewing.color(tab, 52.0, 15.0).r > moist.r + 40 and viewing.color(tab, 75.0, 15.0) == aside
  sweep(tab, 1)
  expect figure(tab, ".line-dryness dd") > once

  start_over(tab)
  tab.click("Water soil")
  sweep(tab, 1)
  expect figure(tab, ".line-dryness dd") < 15
}

// The path begins with a jog that's short enough to pass for a tap, and crosses the trunk and the
// soil. With `does_linger`, each place is reported twice.
fn zigzag(tab: BrowserTab, moves: Int, does_linger: Bool) {
  corners = [vec2(6, 12), vec2(9, 12), vec2(-31, 17), vec2(3, -10), vec2(38, 9), vec2(6, 12)]
  point_at(tab, corners[0])
  tab.pointer_down()
  for leg in 1..corners.size {
    for move in 1..=moves {
      place = corners[leg].mix(corners[leg - 1], F32(moves - move) / F32(moves))
      for _ in 0..(if does_linger { 2 } else { 1 }) { point_at(tab, place) }
    }
  }

  tab.pointer_up()
  wait(200ms)
}

test "each tool does the same along one path, however the mouse reports it" {
  set_time_limit(10m)
  tab = open_page()
  tab.click(each("Dry soil", "Water soil", "Cut links", "Add links", "Nick"))
  runs = [(1, false), (7, false), (3, true)].map(((moves, does_linger)) => {
    start_over(tab)
    tab.type("Drought", "60")
    zigzag(tab, moves, does_linger)
    figures_now_and_later(tab)
  })

  expect runs[1] == runs[0] and runs[2] == runs[0]
}

test "a change of tool in the middle of a drag begins another rub" {
  set_time_limit(3m)
  tab = open_page()
  for key in ["r", "2"] { tab.press(key) }
  point_at(tab, vec2(-40, 10))
  tab.pointer_down()
  point_at(tab, vec2(40, 10))
  wait(200ms)
  expect figure(tab, ".line-dryness dd") > 15
  tab.press("3")
  point_at(tab, vec2(-40, 10))
  tab.pointer_up()
  wait(200ms)
  expect figure(tab, ".line-dryness dd") == 15
}

// ## By the keys

// The dryness at the roots of a fresh tree, after some keys with Dry soil in hand at (-30, 12).
fn dryness_by_keys(keys: fn(BrowserTab)) -> Int {
  tab = open_page()
  for key in ["r", "2"] { tab.press(key) }
  tab_to_stage(tab)
  press(tab, "down", 22)
  press(tab, "left", 15)
  keys(tab)
  wait(200ms)
  percent = figure(tab, ".line-dryness dd")
  tab.close()
  percent
}

fn rub_by_keys(tab: BrowserTab, arrows: [Str]) {
  tab.key_down("shift")
  for arrow in arrows { press(tab, arrow, 8) }
  tab.key_up("shift")
}

test "a rub by the keys lasts while Shift is down, and another then adds to it" {
  set_time_limit(3m)
  once = dryness_by_keys(tab => rub_by_keys(tab, ["left"]))
  expect once > 15
  expect dryness_by_keys(tab => rub_by_keys(tab, ["left", "right", "left"])) == once
  expect dryness_by_keys(tab => press(tab, "shift+left", 8)) == once
  expect dryness_by_keys(tab => for arrow in ["left", "right"] { rub_by_keys(tab, [arrow]) }) > once
}

test "a held Enter is one tap, and two presses are two" {
  set_time_limit(3m)
  once = dryness_by_keys(tab => tab.press("enter"))
  held = dryness_by_keys(tab => {
    tab.key_down("enter")
    for _ in 0..3 { tab.key_repeat("enter") }
    tab.key_up("enter")
  })

  expect once > 15 and held == once and dryness_by_keys(tab => press(tab, "enter", 2)) > once
}
