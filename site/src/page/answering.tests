import shading { vec2 }
import test_tabs { BrowserTab, css, role, wait }
import ../helpers/driving { canvas, drag, is_asking, open_laptop, open_page, point_at, text_of }

with test_tabs

// Clicks whatever is under the mouse.
fn click(tab: BrowserTab) {
  tab.pointer_down()
  tab.pointer_up()
}

fn click_often(tab: BrowserTab, control: Str, times: Int) {
  tab.hover(control)
  for _ in 0..times {
    click(tab)
    wait(150ms)
  }

  wait(250ms)
}

fn hold_enter(tab: BrowserTab, repeats: Int) {
  tab.key_down("enter")
  for _ in 0..repeats {
    wait(100ms)
    tab.key_repeat("enter")
  }

  tab.key_up("enter")
  wait(400ms)
}

fn air(tab: BrowserTab) -> Text { text_of(tab, ".line-air dd") }

fn open_nicked() -> BrowserTab {
  tab = open_laptop()
  tab.click("Nick")
  drag(tab, vec2(3, -10), vec2(3, -10))
  tab
}

test "a double click on a yes leaves the fresh tree untouched, and a later click nicks it" {
  set_time_limit(3m)
  (key, yes, vessels) = each(("r", "Start it over", "4,077"), ("n", "Replace it", "3,892"))
  tab = open_nicked()
  tab.press(key)
  click_often(tab, yes, 2)
  expect air(tab) == "0 of {vessels}"
  tab.press("r")
  expect not is_asking(tab)

  wait(600ms)
  click(tab)
  wait(200ms)
  expect air(tab) == "1 of {vessels}"
}

test "a double click on Keep it changes no figure" {
  set_time_limit(3m)
  tab = open_nicked()
  tab.click("Pause")

  // The button is wide of the trunk, until that's made larger.
  for _ in 0..2 { tab.click("Zoom in") }
  wait(400ms)
  before = text_of(tab, ".figures, .accounts")
  tab.press("r")
  click_often(tab, "Keep it", 2)
  expect not is_asking(tab) and text_of(tab, ".figures, .accounts") == before
}

test "holding Enter on a yes leaves the fresh tree untouched" {
  set_time_limit(3m)
  tab = open_laptop()
  for key in ["r", "6"] { tab.press(key) }
  tab.focus(css(canvas))
  for _ in 0..11 { tab.press("down") }
  for key in ["+", "+", "enter"] { tab.press(key) }
  wait(200ms)
  expect air(tab) == "1 of 4,077"

  for key in ["r", "tab"] { tab.press(key) }
  hold_enter(tab, 20)
  expect air(tab) == "0 of 4,077" and tab.is_visible("Play")
  tab.press("r")
  expect not is_asking(tab)
}

// ## Whatever is behind the question

table Answer | key: Str | button: Str     | is_yes: Bool {
  again      | "r"      | "Start it over" | true
  next       | "n"      | "Replace it"    | true
  keep       | "r"      | "Keep it"       | false
}

// Works on the tree so that the page will ask, and leaves a tool in hand that would undo that work.
fn work(tab: BrowserTab) {
  for control in ["Add links", "Add them all", "Nick"] { tab.click(control) }
  for key in ["enter", "shift+down", "4"] { tab.press_in(css(canvas), key) }
}

// This leaves out the tip that shows when the mouse comes to rest on a button.
fn screen(tab: BrowserTab) -> List<Text> {
  tips = tab.texts(role(:tooltip))
  tab.screen().lines().map(line => "{line}").filter(line => not tips.has(line))
}

// Expects that the rest of a gesture, which comes after it has answered, does nothing at all.
fn expect_no_more(tab: BrowserTab, answer: Answer, rest: fn()) {
  wait(200ms)
  expect not is_asking(tab)
  answered = screen(tab)
  rest()
  wait(200ms)
  expect screen(tab) == answered

  // A tool that changed no figure would still count as work.
  tab.press("r")
  expect is_asking(tab) == not answer.is_yes
  tab.press("escape")
}

// On a phone, these heights put each row of the toolbar behind the answers.
test "the rest of a double or triple click or tap does nothing, whatever it lands on" {
  set_time_limit(10m)
  (tab, is_finger) = (open_page(), each(false, true))
  tab.click("Pause")
  for (width, height) in [(1366, 768), (360, 700), (360, 830), (360, 900), (360, 1030)] {
    tab.resize(width, height)
    for answer in Answer.all {
      work(tab)
      tab.press(answer.key)
      box = tab.bounding_box(answer.button)
      if is_finger { tab.tap(answer.button) } else { tab.click(answer.button) }
      expect_no_more(tab, answer, () => {
        // A hand strays a little from one press to the next.
        for stray in [0.0, 8.0] {
          (x, y) = (box.x + box.width / 2.0 + stray, box.y + box.height / 2.0 - stray)
          if is_finger {
            tab.finger_down(css("body"), x, y)
            tab.finger_up()
          } else {
            tab.point_at(css("body"), x, y)
            click(tab)
          }

          wait(100ms)
        }
      })

      wait(1s)
    }
  }
}

test "the repeats of a key that answered do nothing, wherever the focus goes back to" {
  set_time_limit(10m)
  (tab, answer) = (open_page(), each(Answer.again, Answer.next, Answer.keep))
  tab.click("Pause")
  for control in [css(canvas), "Cut them all", "Zoom in", "Play", "Plant a new tree"] {
    work(tab)
    tab.focus(control)
    tab.press(answer.key)
    if answer.is_yes { tab.press("tab") }
    tab.key_down("enter")
    expect_no_more(tab, answer, () => {
      for _ in 0..3 { tab.key_repeat("enter") }
      tab.key_up("enter")
    })
  }
}

test "a press elsewhere, or a fresh press of the key, works at once after an answer" {
  set_time_limit(3m)
  tab = open_nicked()
  tab.press("r")
  tab.click("Start it over")
  drag(tab, vec2(3, -3), vec2(3, -3))
  wait(200ms)
  expect air(tab) == "1 of 4,077"

  for key in ["r", "enter"] { tab.press(key) }
  point_at(tab, vec2(-3, -10))
  tab.press("enter")
  wait(200ms)
  expect air(tab) == "2 of 4,077"
}

test "each kind of control works at once after a double click on an answer" {
  set_time_limit(3m)
  tab = open_nicked()
  for control in ["Zoom in", "Pause", "Days"] {
    tab.press("r")
    click_often(tab, "Keep it", 2)
    tab.click(control)
  }

  expect tab.is_enabled("Zoom out") and tab.is_visible("Play") and not tab.is_checked("Days")
  tab.press("r")
  click_often(tab, "Keep it", 2)
  tab.press_in("Play", "enter")
  expect tab.is_visible("Pause")
}
