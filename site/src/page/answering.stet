// The first click or tap on an answer closes the question, so the rest of a double one lands on
// whatever was behind it. This tells those presses from separate ones.
import browser
import ./planting

// Each press of a double click comes within this many milliseconds and pixels of the one before.
// These allow for a slow hand, and for a finger.
const longest_gap = 700.0
const farthest_stray = 40.0

// When and where in the window the pointer last came up in the course of an answer.
data Lift { time: F64, x: F64, y: F64 }

var last_lift: Lift? = none
var is_press_left_over = false

// This goes by the events' own times, since planting a tree can hold up their handlers.
pub fn is_left_over(event: PointerEvent) -> Bool {
  last = @last_lift else return false
  not planting.ask.running
    and event.time_stamp - last.time < longest_gap
    and (event.client_x - last.x).hypot(event.client_y - last.y) < farthest_stray
}

// These two hear the pointer anywhere on the page.
pub fn press(event: PointerEvent) { @is_press_left_over = is_left_over(event) }

pub fn lift(event: PointerEvent) {
  if planting.ask.running or @is_press_left_over {
    @last_lift = Lift { time: event.time_stamp, x: event.client_x, y: event.client_y }
  }
}

// Keeps a left-over press from the buttons, boxes and dials. A dial doesn't wait for the click.
pub fn guard_controls(page: HTMLElement) {
  page.on_mousedown(event => drop_if_left_over(event), capture: true)
  page.on_touchstart(event => drop_if_left_over(event), capture: true, passive: false)

  // A click that a key made has a count of 0.
  page.on_click(event => if event.detail > 0 { drop_if_left_over(event) }, capture: true)
}

fn drop_if_left_over(event: Event) {
  if not @is_press_left_over { return }
  event.stop_propagation()
  event.prevent_default()
}
