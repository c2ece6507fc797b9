import test_tabs { BrowserTab, TestColor, css, open_blank_tab, wait }

with test_tabs

const stage = "canvas"

fn open_world() -> BrowserTab {
  tab = open_blank_tab()
  tab.add_gpu()
  tab.resize(900, 610)
  tab.visit("/")
  wait(50ms)
  tab
}

// Lets time pass without drawing, which is slow on a test's GPU, and then draws again.
fn skip(tab: BrowserTab, time: Duration) {
  tab.set_gpu_drawing(false)
  tab.set_frame_rate(5)
  wait(time)
  tab.set_gpu_drawing(true)
  wait(400ms)
}

// Where a place in the world is on the canvas, before any zooming.
fn on_stage(tab: BrowserTab, x: F64, y: F64) -> (F64, F64) {
  box = tab.bounding_box(css(stage))
  scale = box.height / 122.0
  (box.width / 2.0 + x * scale, box.height / 2.0 + (y + 32.0) * scale)
}

fn color(tab: BrowserTab, x: F64, y: F64) -> TestColor {
  (across, down) = on_stage(tab, x, y)
  tab.color_at(css(stage), across, down)
}

// The colors of 60 pixels in a row, starting at a place in the world and going right.
fn row(tab: BrowserTab, x: F64, y: F64, spacing: F64 = 1.0) -> List<TestColor> {
  (across, down) = on_stage(tab, x, y)
  List.filled_by(60, k => tab.color_at(css(stage), across + F64(k) * spacing, down))
}

fn trunk(tab: BrowserTab) -> List<TestColor> { row(tab, -6.0, -10.0) }

fn is_water(color: TestColor) -> Bool { color.b > 150 and color.r < 110 }

fn crown(tab: BrowserTab) -> List<TestColor> { row(tab, -45.0, -58.0, spacing: 7.5) }

fn is_air(color: TestColor) -> Bool { color.r > 170 and color.b > 160 }

fn is_green(color: TestColor) -> Bool { color.g > color.r + 15 and color.g > color.b + 40 }

fn is_withered(color: TestColor) -> Bool { color.r > color.g + 15 and color.r > color.b + 70 }

fn is_sun(color: TestColor) -> Bool { color.r > 250 and color.g > 230 }

test "the first picture has the tree, full of water, in moist soil under a morning sun" {
  set_time_limit(3m)
  tab = open_world()
  expect trunk(tab).count(is_water) > 6  // Most of a row is wood, or the dim water between beads.
  expect not trunk(tab).any(is_air)
  expect crown(tab).count(is_green) > 30 and not crown(tab).any(is_withered)
  expect is_sun(color(tab, -59.2, -55.6)) and not is_sun(color(tab, 59.2, -55.6))
  (sky, earth, grass) = (color(tab, 40.0, -88.0), color(tab, 55.0, 24.0), color(tab, 40.0, 0.0))
  expect sky.b > sky.r + 50
  expect earth.b < earth.r < 110
  expect grass.g > grass.r
}

test "left alone, the soil dries, air breaks into the trunk and leaves wither" {
  set_time_limit(5m)
  tab = open_world()
  skip(tab, 60s)
  expect color(tab, 55.0, 24.0).r > 115
  expect trunk(tab).count(is_air) > 3
  expect crown(tab).count(is_withered) > 5
}
