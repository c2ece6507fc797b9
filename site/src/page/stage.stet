// The canvas, and what the pointer and the keys do on it.
import browser
import shading { Vec2, vec2 }
import extra/gestures { Motion }
import extra/zoomable/buttons { Buttons }
import ../framing
import ./answering
import ./controls
import ./lab
import ../tools { Stroke, Tool }
import ../weather

// How near to the middle of the sun a press has to be to pick it up, in the world's units.
const sun_reach: F32 = 8

// A finger and a pen's tip count as this button too. The others are the browser's.
const main_button = 0

fn place_of(event: PointerEvent) -> Vec2 {
  controls.frame.to_world(vec2(F32(event.x), F32(event.y)))
}

fn is_on_sun(place: Vec2) -> Bool {
  place.y < 0 and (place - controls.sky.sun_place()).length() < sun_reach
}

// The picture may have slid under the pointer, which is then at another place in the world.
fn move_frame(motion: Motion, event: PointerEvent) {
  controls.move_frame(motion)
  controls.point_at(place_of(event))
}

// What a drag moves. Two fingers pan and zoom, whichever tool is in hand.
type Grip = sun | frame | tool

fn grip_at(place: Vec2) -> Grip {
  if is_on_sun(place) { :sun } else if controls.tool == :look { :frame } else { :tool }
}

// The last stroke, for as long as the next may be more of the same rub.
var last_stroke: Stroke? = none

fn end_rub() { @last_stroke = none }

fn use_tool(from: Vec2, to: Vec2) {
  (tool, radius) = (controls.tool, controls.tool.radius(controls.frame.scale()))
  is_continued = @last_stroke is some(last) and last.tool == tool
  stroke = Stroke { tool, from, to, radius, is_continued }
  @last_stroke = stroke
  controls.order(:stroke(stroke))
}

fn tap(at: Vec2) {
  end_rub()
  use_tool(at, at)
  end_rub()
}

table heading_of(key: Str) -> Vec2? {
  "ArrowLeft"  => vec2(-1, 0)
  "ArrowRight" => vec2(1, 0)
  "ArrowUp"    => vec2(0, -1)
  "ArrowDown"  => vec2(0, 1)
  else         => none
}

pub const keys_hint = "Arrows point. Shift and an arrow rubs, Enter taps, and + and - zoom."

// Whether Shift has stayed down since it last rubbed.
var is_shift_held = false

// Sticky Keys lets go of Shift after each arrow, so a rub that goes straight on isn't over either.
fn rub_by_key(from: Vec2, to: Vec2) {
  goes_straight_on =
    @last_stroke is some(last) and last.to == from and (last.to - last.from).dot(to - from) > 0
  if not @is_shift_held and not goes_straight_on { end_rub() }
  @is_shift_held = true
  use_tool(from, to)
}

// A pointer that wasn't showing only appears, since nobody could tell where the tap would land.
fn tap_by_key(at: Vec2) {
  if controls.pointer is not none { tap(at) }
  controls.point_by_key(at)
}

fn press_key(event: KeyEvent) {
  if event.ctrl or event.alt or event.meta { return }
  (frame, from) = (controls.frame, controls.pointer else controls.frame.middle)
  if heading_of(event.key) is some(heading) {
    to = controls.point_by_key(from + heading * frame.stride())
    if event.shift { rub_by_key(from, to) }
  } else if event.key == "Enter" or event.key == " " {
    // A key that's held is one press, and that may have been meant for a question that has closed.
    if not event.repeat { tap_by_key(from) }
  } else {
    controls.move_frame(gestures.key(event, F64(frame.canvas.x), F64(frame.canvas.y)) else return)
    controls.point_by_key(from)
  }

  event.prevent_default()
}

pub view Stage() {
  var pointers = gestures.Pointers.new()
  var grip = Grip.tool
  var is_over_sun = false
  var pressed_id = 0

  // The places that the press has been to, from the last that the tool reached. The tool falls
  // behind while the press may still be a tap.
  var trail: List<Vec2> = []

  // A drag that's under way would go on behind the question, and change the tree that it's about.
  task let_go {
    run while controls.ask_to_plant.running

    @pointers = gestures.Pointers.new()
  }

  fn press(event: PointerEvent) {
    if event.button != main_button or answering.is_left_over(event) { return }
    @pointers.press(event)
    place = place_of(event)
    (@pressed_id, @trail) = (event.id, [place])
    @grip = if @pointers.count() > 1 { :frame } else { grip_at(place) }
    end_rub()
    controls.point_at(place)
  }

  fn move(event: PointerEvent) {
    place = place_of(event)
    @is_over_sun = is_on_sun(place)
    controls.point_at(place)
    if @grip == :tool and @pointers.count() == 1 and event.id == @pressed_id { @trail.push(place) }
    motion = @pointers.move(event) else return
    match @grip {
      :sun => controls.set_hour(weather.hour_toward(place))
      :frame => move_frame(motion, event)
      :tool => follow_trail()
    }
  }

  fn lift(event: PointerEvent) {
    is_tap = @pointers.lift(event)
    if is_tap and @grip == :tool { tap(@trail[0]) }
  }

  fn follow_trail() {
    while @trail.size > 1 {
      from = @trail.remove(0)
      if from != @trail[0] { use_tool(from, @trail[0]) }
    }
  }

  <div class="stage">
    <canvas
      id="stage"
      role="application"
      tabindex="0"
      aria-describedby="keys-hint"
      aria-label="A tree, cut open to show the vessels that carry water from its roots to its leaves."
      class.over-sun={@is_over_sun}
      on.mount={lab.set_stage(element)}
      on.keydown={press_key(event)}
      on.keyup={if not event.shift { @is_shift_held = false }}
      on.blur={@is_shift_held = false}
      on.pointerdown={press(event)}
      on.pointermove={move(event)}
      on.pointerup={lift(event)}
      on.pointerleave={if not event.touch { controls.point_at(none) }}
      on.pointercancel={@pointers.cancel(event)}
      on.wheel.prevent={move_frame(gestures.wheel(event, always_zooms: true), event)}
    ></canvas>
    <p id="keys-hint">{keys_hint}</p>
    if lab.has_gpu == false {
      <p class="alert">"This page needs a browser with WebGPU to draw the tree."</p>
    }
    <Buttons
      can_zoom_in={controls.frame.zoom < framing.closest_zoom}
      can_zoom_out={controls.frame.zoom > 1}
      on.zoom={controls.zoom_by(value)}
    />
  </div>
}
