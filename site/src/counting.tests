// Helpers for tests that read the page's figures. The page's first tree always grows the same way,
// so a test can grow its twin and work each figure out from that, without the page's own code.
import shading { Vec2 }
import test_tabs { BrowserTab, css, open_blank_tab, wait }
import ./world { World }

// The page without a GPU, which is much quicker, half a frame after it starts. Its tree has then
// taken no steps, and takes four in each frame.
pub fn open_page() -> BrowserTab {
  tab = open_blank_tab()
  tab.set_frame_rate(5)
  tab.visit("/")
  wait(100ms)
  tab
}

pub fn grow(edit twin: World, seconds: Int) {
  for _ in 0..seconds * 20 { twin.step() }
}

pub fn count_air(twin: World) -> Int { twin.tree.pipes.count(pipe => pipe.state == :air) }

pub fn count_shut(twin: World) -> Int {
  List.filled_by(twin.lives.size, k => k).count(k => {
    leaf = twin.tree.leaves[k]
    twin.lives[k].size == 0 or twin.tree.strain(leaf.junction) > leaf.limit
  })
}

// In milliliters a second.
pub fn breath(twin: World) -> Int { twin.tree.leaves.sum(leaf => leaf.breath) / 50_000 }

pub fn dryness(twin: World) -> F64 {
  var total = 0.0
  for root in twin.tree.roots {
    total += F64(twin.soil.dryness_at(twin.anatomy.places[root.junction]))
  }

  total / F64(twin.tree.roots.size)
}

pub fn text_of(tab: BrowserTab, selector: Str) -> Text { tab.texts(css(selector)).join("|") }

// With no GPU the frame isn't fitted to the canvas, so a pixel is one of the world's units.
pub fn point_at(tab: BrowserTab, place: Vec2) {
  tab.point_at(css("#stage"), F64(place.x) + 70.0, F64(place.y) + 93.0)
}

pub fn rub(tab: BrowserTab, from: Vec2, to: Vec2) {
  point_at(tab, from)
  tab.pointer_down()
  point_at(tab, to)
  tab.pointer_up()
}

// The number that an element's text starts with.
pub fn figure(tab: BrowserTab, selector: Str) -> Int {
  text = text_of(tab, selector)
  text.replace("%", "").replace(",", "").cut(' ').0.to_int() else panic("{text} isn't a figure")
}
