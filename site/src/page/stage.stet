// The canvas, and what the pointer and the keys do on it.
import browser
import shading { Vec2, vec2 }
import extra/gestures { Motion }
import extra/zoomable/buttons { Buttons }
import ../framing
import ./answering
import ./controls
import ./lab
import ./planting
import ./rubbing
import ../weather

// How near to the middle of the sun a press has to be to pick it up, in the world's units.
const sun_grip_radius: F32 = 8

// A finger and a pen's tip count as this button too. The others are the browser's.
const main_button = 0

fn place_of(event: PointerEvent) -> Vec2 {
  controls.frame.to_world(vec2(F32(event.x), F32(event.y)))
}

fn is_on_sun(place: Vec2) -> Bool {
  place.y < 0 and (place - controls.sky.sun_place()).length() < sun_grip_radius
}

// The picture may have slid under the pointer, which is then at another place in the world.
fn move_frame(motion: Motion, event: PointerEvent) {
  controls.move_frame(motion)
  controls.point_at(place_of(event))
}

// What a drag moves. Two fingers pan and zoom, whichever tool is in hand.
type Grip = sun | frame | tool

fn grip_at(place: Vec2) -> Grip {
  if is_on_sun(place) { :sun } else if controls.tool == :look { :frame } else { :tool }
}

table heading_of(key: Str) -> Vec2? {
  "ArrowLeft"  => vec2(-1, 0)
  "ArrowRight" => vec2(1, 0)
  "ArrowUp"    => vec2(0, -1)
  "ArrowDown"  => vec2(0, 1)
  else         => none
}

pub const keys_hint = "Arrows point. Shift and an arrow rubs, Enter taps, and + and - zoom."

// A pointer that wasn't showing only appears, since nobody could tell where the tap would land.
fn tap_by_key(at: Vec2) {
  if controls.pointer is not none { rubbing.tap(at) }
  controls.point_by_key(at)
}

fn press_key(event: KeyEvent) {
  if event.ctrl or event.alt or event.meta { return }
  (frame, from) = (controls.frame, controls.pointer else controls.frame.middle)
  if heading_of(event.key) is some(heading) {
    to = controls.point_by_key(from + heading * frame.stride())
    if event.shift { rubbing.rub_by_key(from, to) }
  } else if event.key == "Enter" or event.key == " " {
    // A key that's held is one press, and that may have been meant for a question that has closed.
    if not event.repeat { tap_by_key(from) }
  } else {
    controls.move_frame(gestures.key(event, F64(frame.canvas.x), F64(frame.canvas.y)) else return)
    controls.point_by_key(from)
  }

  event.prevent_default()
}

pub view Stage() {
  var pointers = gestures.Pointers.new()
  var grip = Grip.tool
  var is_over_sun = false
  var pressed_id = 0

  // A drag that's under way would go on behind the question, and change the tree that it's about.
  task let_go {
    run while planting.ask.running

    @pointers = gestures.Pointers.new()
  }

  fn press(event: PointerEvent) {
    if event.button != main_button or answering.is_left_over(event) { return }
    @pointers.press(event)
    place = place_of(event)
    @pressed_id = event.id
    @grip = if @pointers.count() > 1 { :frame } else { grip_at(place) }
    rubbing.press_at(place)
    controls.point_at(place)
  }

  fn move(event: PointerEvent) {
    place = place_of(event)
    @is_over_sun = is_on_sun(place)
    controls.point_at(place)
    if @grip == :tool and @pointers.count() == 1 and event.id == @pressed_id {
      rubbing.extend_trail(place)
    }

    motion = @pointers.move(event) else return
    match @grip {
      :sun => controls.set_hour(weather.hour_toward(place))
      :frame => move_frame(motion, event)
      :tool => rubbing.follow_trail()
    }
  }

  fn lift(event: PointerEvent) {
    is_tap = @pointers.lift(event)
    if is_tap and @grip == :tool { rubbing.tap_where_pressed() }
  }

  <div class="stage">
    <canvas
      id="stage"
      role="application"
      tabindex="0"
      aria-describedby="keys-hint"
      aria-label="A tree, cut open to show the vessels that carry water from its roots to its leaves."
      class.over-sun={@is_over_sun}
      on.mount={lab.set_stage(element)}
      on.keydown={press_key(event)}
      on.keyup={if not event.shift { rubbing.let_go_of_shift() }}
      on.blur={rubbing.let_go_of_shift()}
      on.pointerdown={press(event)}
      on.pointermove={move(event)}
      on.pointerup={lift(event)}
      on.pointerleave={if not event.touch { controls.point_at(none) }}
      on.pointercancel={@pointers.cancel(event)}
      on.wheel.prevent={move_frame(gestures.wheel(event, always_zooms: true), event)}
    ></canvas>
    <p id="keys-hint">{keys_hint}</p>
    if lab.has_gpu == false {
      <p class="alert">"This page needs a browser with WebGPU to draw the tree."</p>
    }
    <Buttons
      can_zoom_in={controls.frame.zoom < framing.closest_zoom}
      can_zoom_out={controls.frame.zoom > 1}
      on.zoom={controls.zoom_by(value)}
    />
  </div>
}
