// Helpers for tests that work the page and read its words.
import shading { Vec2 }
import test_tabs { BrowserTab, css, open_blank_tab, wait }

// The page without a GPU, which is much quicker, half a frame after it starts. Its tree has then
// taken no steps, and takes four in each frame.
pub fn open_page() -> BrowserTab {
  tab = open_blank_tab()
  tab.set_frame_rate(5)
  tab.visit("/")
  wait(100ms)
  tab
}

pub fn text_of(tab: BrowserTab, selector: Str) -> Text { tab.texts(css(selector)).join("|") }

// With no GPU the frame isn't fitted to the canvas, so a pixel is one of the world's units.
pub fn point_at(tab: BrowserTab, place: Vec2) {
  tab.point_at(css("#stage"), F64(place.x) + 70.0, F64(place.y) + 93.0)
}

pub fn rub(tab: BrowserTab, from: Vec2, to: Vec2) {
  point_at(tab, from)
  tab.pointer_down()
  point_at(tab, to)
  tab.pointer_up()
}

// The number that an element's text starts with.
pub fn figure(tab: BrowserTab, selector: Str) -> Int {
  text = text_of(tab, selector)
  text.replace("%", "").replace(",", "").cut(' ').0.to_int() else panic("{text} isn't a figure")
}
