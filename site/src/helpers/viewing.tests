// Helpers for tests that look for things in the picture, on a page from `driving.open_world`.
import test_tabs { BrowserTab, TestColor, css, wait }
import ./driving { canvas, on_canvas }

// A test's GPU is slow, so the page only draws when there's a picture to look at.
pub fn look(tab: BrowserTab) {
  tab.set_gpu_drawing(true)
  wait(400ms)
  tab.set_gpu_drawing(false)
}

pub fn color(tab: BrowserTab, x: F64, y: F64) -> TestColor {
  (across, down) = on_canvas(tab, x, y)
  tab.color_at(css(canvas), across, down)
}

// The colors of 60 pixels in a row, starting at a place in the world and going right.
pub fn row(tab: BrowserTab, x: F64, y: F64, spacing: F64 = 1.0) -> List<TestColor> {
  (across, down) = on_canvas(tab, x, y)
  List.filled_by(60, k => tab.color_at(css(canvas), across + F64(k) * spacing, down))
}

// This row is clear of the white frame that shows where the lens starts.
pub fn trunk(tab: BrowserTab) -> List<TestColor> { row(tab, -6.0, -17.0) }

// Cross-links lie in rows, which one row of pixels could miss.
pub fn trunk_rows(tab: BrowserTab) -> List<TestColor> {
  [-16.5, -17.0, -17.5].flat_map(y => row(tab, -6.0, y))
}

pub fn crown(tab: BrowserTab) -> List<TestColor> { row(tab, -45.0, -58.0, spacing: 7.5) }

// This stops short of the trunk, whose bark is as brown as a dead leaf.
pub fn grass(tab: BrowserTab) -> List<TestColor> { row(tab, 13.0, -1.0, spacing: 2.0) }

pub fn lens_row(tab: BrowserTab) -> List<TestColor> {
  List.filled_by(40, k => tab.color_at(css("#lens"), 70.0 + F64(k) * 4.0, 62.0))
}

// How many pixels of a row stand out as lighter than those on both sides.
fn specks(pixels: [TestColor]) -> Int {
  List
    .filled_by(pixels.size - 4, k => pixels[k + 2].r - max(pixels[k].r, pixels[k + 4].r))
    .count(gap => gap > 10)
}

pub fn sky_specks(tab: BrowserTab, x: F64, heights: [F64]) -> Int {
  heights.sum(y => specks(row(tab, x, y)))
}

pub fn is_water(color: TestColor) -> Bool { color.b > 150 and color.r < 110 }

// The glint on a fast bead is as pale, but it's as green and blue as the screen can go.
pub fn is_air(color: TestColor) -> Bool {
  is_glint = color.r < 230 and color.g > 240 and color.b == 255
  color.r > 170 and color.g >= 90 and color.b > 160 and not is_glint
}

pub fn is_plug(color: TestColor) -> Bool { color.r > 200 and color.g < 90 and color.b > 130 }

// This is for a night, when nothing else in the crown is so pale and so warm.
pub fn is_snag(color: TestColor) -> Bool { color.r > color.g > color.b > 120 }

pub fn is_green(color: TestColor) -> Bool { color.g > color.r + 15 and color.g > color.b + 40 }

pub fn is_withered(color: TestColor) -> Bool { color.r > color.g + 15 and color.r > color.b + 70 }

pub fn is_sun(color: TestColor) -> Bool { color.r > 250 and color.g > 230 }

pub fn is_link(color: TestColor) -> Bool { color.r > color.g + 25 and color.b > color.r }

pub fn is_traced(color: TestColor) -> Bool {
  color.g > 200 and color.g > color.b + 10 and color.r < 150
}

pub fn is_strained(color: TestColor) -> Bool {
  color.r > 150 and color.b < min(color.r - 70, color.g)
}

pub fn is_shut(color: TestColor) -> Bool {
  color.r < color.g < 150 and (color.b - color.r).abs() < 12 and color.g - color.r < 30
}

pub fn is_litter(color: TestColor) -> Bool {
  color.r > 70 and color.r * 3 > color.g * 4 and color.b < 60
}
