// Turns drags and keys into strokes of the tool in hand, and decides where one rub ends and the
// next begins. A rub ends at a press, a tap or a change of tool, or when the keys start afresh.
import shading { Vec2 }
import ../tools { Stroke }
import ./controls
import ./work

// The last stroke, for as long as the next may be more of the same rub.
var last_stroke: Stroke? = none

fn end_rub() { @last_stroke = none }

fn use_tool(from: Vec2, to: Vec2) {
  (tool, radius) = (controls.tool, controls.tool.radius(controls.frame.scale()))
  is_continued = @last_stroke is some(last) and last.tool == tool
  stroke = Stroke { tool, from, to, radius, is_continued }
  @last_stroke = stroke
  work.order_stroke(stroke)
}

// A tap is a whole rub by itself.
pub fn tap(at: Vec2) {
  end_rub()
  use_tool(at, at)
  end_rub()
}

// ## By a mouse or a finger

// The places that the press has been to, from the last that the tool reached. The tool falls behind
// while the press may still be a tap.
var trail: List<Vec2> = []

pub fn press_at(place: Vec2) {
  end_rub()
  @trail = [place]
}

pub fn extend_trail(place: Vec2) { @trail.push(place) }

// This is for a press that has turned out to be a drag.
pub fn follow_trail() {
  while @trail.size > 1 {
    from = @trail.remove(0)
    if from != @trail[0] { use_tool(from, @trail[0]) }
  }
}

pub fn tap_where_pressed() { tap(@trail[0]) }

// ## By the keys

// Whether Shift has stayed down since it last rubbed.
var is_shift_held = false

// Sticky Keys lets go of Shift after each arrow, so a rub that goes straight on isn't over either.
pub fn rub_by_key(from: Vec2, to: Vec2) {
  goes_straight_on =
    @last_stroke is some(last) and last.to == from and (last.to - last.from).dot(to - from) > 0
  if not @is_shift_held and not goes_straight_on { end_rub() }
  @is_shift_held = true
  use_tool(from, to)
}

pub fn let_go_of_shift() { @is_shift_held = false }
