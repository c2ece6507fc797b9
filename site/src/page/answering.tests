import test_tabs { BrowserTab, css, wait }
import ../counting { text_of }
import ../viewing

with test_tabs

// Clicks whatever is under the mouse.
fn click(tab: BrowserTab) {
  tab.pointer_down()
  tab.pointer_up()
}

fn click_often(tab: BrowserTab, control: Str, times: Int) {
  tab.hover(control)
  for _ in 0..times {
    click(tab)
    wait(150ms)
  }

  wait(250ms)
}

fn hold_enter(tab: BrowserTab, repeats: Int) {
  tab.key_down("enter")
  for _ in 0..repeats {
    wait(100ms)
    tab.key_repeat("enter")
  }

  tab.key_up("enter")
  wait(400ms)
}

fn air(tab: BrowserTab) -> Text { text_of(tab, ".line-air dd") }

fn is_asking(tab: BrowserTab) -> Bool { tab.count(css("dialog")) > 0 }

fn open_nicked() -> BrowserTab {
  tab = viewing.open_laptop()
  tab.click("Nick")
  viewing.drag(tab, (3.0, -10.0), (3.0, -10.0))
  tab
}

test "a double click on a yes leaves the fresh tree untouched, and a later click nicks it" {
  set_time_limit(3m)
  (key, yes, vessels) = each(("r", "Start it over", "4,077"), ("n", "Replace it", "3,892"))
  tab = open_nicked()
  tab.press(key)
  click_often(tab, yes, 2)
  expect air(tab) == "0 of {vessels}"
  tab.press("r")
  expect not is_asking(tab)

  wait(600ms)
  click(tab)
  wait(200ms)
  expect air(tab) == "1 of {vessels}"
}

test "a double click on Keep it changes no figure" {
  set_time_limit(3m)
  tab = open_nicked()
  tab.click("Pause")

  // The button is wide of the trunk, until that's made larger.
  for _ in 0..2 { tab.click("Zoom in") }
  wait(400ms)
  before = text_of(tab, ".figures, .accounts")
  tab.press("r")
  click_often(tab, "Keep it", 2)
  expect not is_asking(tab) and text_of(tab, ".figures, .accounts") == before
}

test "holding Enter on a yes leaves the fresh tree untouched" {
  set_time_limit(3m)
  tab = viewing.open_laptop()
  for key in ["r", "6"] { tab.press(key) }
  tab.focus(css(viewing.canvas))
  for _ in 0..11 { tab.press("down") }
  for key in ["+", "+", "enter"] { tab.press(key) }
  wait(200ms)
  expect air(tab) == "1 of 4,077"

  for key in ["r", "tab"] { tab.press(key) }
  hold_enter(tab, 20)
  expect air(tab) == "0 of 4,077" and tab.is_visible("Play")
  tab.press("r")
  expect not is_asking(tab)
}
