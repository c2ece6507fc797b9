// The canvas, and what the pointer does on it.
import browser
import shading { Vec2, vec2 }
import extra/gestures
import extra/zoomable/buttons { Buttons }
import ./framing
import ./lab
import ./weather

// How near to the middle of the sun a press has to be to pick it up, in the world's units.
const sun_grip: F32 = 8

fn place_of(event: PointerEvent) -> Vec2 { lab.frame.to_world(vec2(F32(event.x), F32(event.y))) }

fn is_on_sun(place: Vec2) -> Bool {
  place.y < 0 and (place - lab.sky.sun_place()).length() < sun_grip
}

pub view Stage() {
  var pointers = gestures.Pointers.new()
  var is_holding_sun = false
  var is_over_sun = false

  fn press(event: PointerEvent) {
    @pointers.press(event)
    @is_holding_sun = @pointers.count() == 1 and is_on_sun(place_of(event))
  }

  fn move(event: PointerEvent) {
    @is_over_sun = is_on_sun(place_of(event))
    motion = @pointers.move(event) else return
    if @is_holding_sun {
      lab.set_hour(weather.hour_toward(place_of(event)))
    } else {
      lab.move_frame(motion)
    }
  }

  <div class="stage">
    <canvas
      id="stage"
      role="img"
      aria-label="A tree, cut open to show the vessels that carry water from its roots to its leaves."
      class.over-sun={@is_over_sun}
      on.mount={lab.set_stage(element)}
      on.pointerdown={press(event)}
      on.pointermove={move(event)}
      on.pointerup={@pointers.lift(event)}
      on.pointercancel={@pointers.cancel(event)}
      on.wheel.prevent={lab.move_frame(gestures.wheel(event, always_zooms: true))}
    ></canvas>
    if lab.has_gpu == false {
      <p class="alert">"This page needs a browser with WebGPU to draw the tree."</p>
    }
    <Buttons
      can_zoom_in={lab.frame.zoom < framing.closest_zoom}
      can_zoom_out={lab.frame.zoom > 1}
      on.zoom={lab.zoom_by(value)}
    />
  </div>
}
