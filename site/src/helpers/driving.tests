// Helpers for tests that work the page and read its words.
import shading { Vec2, vec2 }
import test_tabs { BrowserTab, css, open_blank_tab, wait }
import ../anatomy { Anatomy }

pub const canvas = "#stage"

// ## Opening it

// The page without a GPU, which is much quicker, half a frame after it starts. Its tree has then
// taken no steps, and takes four in each frame.
pub fn open_page() -> BrowserTab {
  tab = open_blank_tab()
  tab.set_frame_rate(5)
  tab.visit("/")
  wait(100ms)
  tab
}

// The page with a GPU, which draws nothing until `viewing.look` asks it to.
pub fn open_world(width: Int = 1100, height: Int = 690) -> BrowserTab {
  tab = open_blank_tab()
  tab.add_gpu()
  tab.resize(width, height)
  tab.set_frame_rate(5)
  tab.set_gpu_drawing(false)
  tab.visit("/")
  wait(400ms)
  tab
}

// The page at 1366 by 768, for a test that reads only its figures. It takes a GPU to fit the
// picture to the window, but the tree then grows much faster without one.
pub fn open_laptop() -> BrowserTab {
  tab = open_world(width: 1366, height: 768)
  tab.lose_gpu(missing_for: 24h)
  tab
}

// ## Working it

// Where a place in the world is on the canvas, before any zooming. A page fits the picture to its
// canvas when it first draws, so without a GPU a pixel is one of the world's units.
pub fn on_canvas(tab: BrowserTab, x: F64, y: F64) -> (F64, F64) {
  if tab.attribute(css(canvas), "width") is none { return (x + 70.0, y + 93.0) }
  box = tab.bounding_box(css(canvas))
  scale = box.height / 122.0
  (box.width / 2.0 + x * scale, box.height / 2.0 + (y + 32.0) * scale)
}

// This place is in the world's units.
pub fn point_at(tab: BrowserTab, place: Vec2) {
  (across, down) = on_canvas(tab, F64(place.x), F64(place.y))
  tab.point_at(css(canvas), across, down)
}

// This place is in pixels, across and down the window.
pub fn point_in_window(tab: BrowserTab, across: F64, down: F64) {
  box = tab.bounding_box(css(canvas))
  tab.point_at(css(canvas), across - box.x, down - box.y)
}

pub fn drag(tab: BrowserTab, from: Vec2, to: Vec2) {
  point_at(tab, from)
  tab.pointer_down()
  point_at(tab, to)
  tab.pointer_up()
}

pub fn drag_across_trunk(tab: BrowserTab) { drag(tab, vec2(-20, -10), vec2(20, -10)) }

pub fn nick_one(tab: BrowserTab) {
  tab.press("6")
  drag(tab, vec2(3, -10), vec2(3, -10))
}

// The sun is in minutes since midnight, and the drought in percent.
pub fn set_dials(tab: BrowserTab, sun: Str, drought: Str) {
  tab.type("Sun", sun)
  tab.type("Drought", drought)
}

// Tabs to the picture, as someone without a mouse has to.
pub fn tab_to_stage(tab: BrowserTab) {
  for _ in 0..20 {
    if not tab.is_focused(css("#stage")) { tab.press("tab") }
  }

  expect tab.is_focused(css("#stage"))
}

pub fn press(tab: BrowserTab, key: Str, times: Int) {
  for _ in 0..times { tab.press(key) }
}

// Presses R, says yes if the page asks, and waits for the fresh tree.
pub fn start_over(tab: BrowserTab) {
  tab.press("r")
  if is_asking(tab) {
    tab.click("Start it over")

    // A press that came any sooner could pass for the rest of a double click.
    wait(800ms)
  }

  wait(200ms)
}

// ## Reading it

pub fn text_of(tab: BrowserTab, selector: Str) -> Text { tab.texts(css(selector)).join("|") }

// The number that an element's text starts with.
pub fn figure(tab: BrowserTab, selector: Str) -> Int {
  text = text_of(tab, selector)
  text.replace("%", "").replace(",", "").cut(' ').0.to_int() else panic("{text} isn't a figure")
}

pub fn is_asking(tab: BrowserTab) -> Bool { tab.count(css("dialog")) > 0 }

pub fn is_dead(tab: BrowserTab) -> Bool { text_of(tab, ".story").starts_with("The tree died at") }

// The seconds since planting, once there have been 60.
pub fn age(tab: BrowserTab) -> Int {
  [minutes, seconds] = text_of(tab, ".chart .times > :last-child")
      .split(':')
      .list()
      .filter_map(part => part.to_int())
    else panic("the chart ends with a time")
  minutes * 60 + seconds
}

pub fn dials(tab: BrowserTab) -> (Text, Bool, Bool) {
  (text_of(tab, ".dial .number"), tab.is_checked("Seasons"), tab.is_checked("Days"))
}

pub fn chart(tab: BrowserTab) -> List<Text> {
  ["dryness", "air", "shut", "breath", "lost"].map(
    name => tab.attribute(css("polyline.line-{name}"), "points") else panic("it has points")
  )
}

pub fn panel(tab: BrowserTab) -> (Text, List<Text>) { (text_of(tab, "aside"), chart(tab)) }

// Which tree is on show after the next frame. No two of the first five have as many vessels.
pub fn tree_number(tab: BrowserTab) -> Int {
  wait(200ms)
  [seed] = [1, 2, 3, 4, 5].filter(seed => {
    vessels = Anatomy.new(seed).pipes.count(pipe => pipe.kind == :vessel)
    text_of(tab, ".line-air dd").ends_with(" of {vessels.with_commas()}")
  }) else panic("it isn't just one of the first five")

  seed
}
