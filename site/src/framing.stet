// Which part of the world the canvas shows. Places on the canvas are in CSS pixels.
import shading { Camera2d, Vec2, vec2 }
import extra/gestures { Motion }

pub const closest_zoom: F32 = 16

// When zoomed out, this much is always in view: the tree, its roots and the path of the sun.
const whole_middle = vec2(0, -32)
const whole_size = vec2(140, 122)

// `canvas` is the canvas's size, and `middle` the place in the world that's at its middle.
pub type Framing {
  pub readonly canvas: Vec2 = whole_size,
  pub readonly middle: Vec2 = whole_middle,
  pub readonly zoom: F32 = 1,
}

pub fn Framing.new() -> Framing { Framing {} }

// The width of a pixel, in the world's units.
pub fn Framing.scale(self) -> F32 { (whole_size / @canvas).max_abs_component() / @zoom }

pub fn Framing.camera(self) -> Camera2d {
  Camera2d { top_left: @to_world(Vec2.zero()), size: @canvas * @scale() }
}

pub fn Framing.to_world(self, on_canvas: Vec2) -> Vec2 {
  @middle + (on_canvas - @canvas / 2) * @scale()
}

pub fn Framing.resize(edit self, canvas: Vec2) {
  @canvas = canvas.max(vec2(1, 1))
  @stay_in_bounds()
}

// Pans and zooms, so that what was under the gesture stays under it.
pub fn Framing.follow(edit self, motion: Motion) {
  at = vec2(F32(motion.x), F32(motion.y))
  held = @to_world(at - vec2(F32(motion.dx), F32(motion.dy)))
  @zoom = (@zoom * F32(motion.scale)).clamp(1, closest_zoom)
  @middle += held - @to_world(at)
  @stay_in_bounds()
}

pub fn Framing.zoom_by(edit self, scale: F64) {
  @follow(Motion { x: F64(@canvas.x / 2), y: F64(@canvas.y / 2), scale })
}

// How far an arrow key moves the pointer. It's finer up close, so that any vessel can be reached.
pub fn Framing.stride(self) -> F32 { 2 / @zoom }

// Brings a place as near to the middle as it can go, and returns the nearest that's then in view.
pub fn Framing.center_on(edit self, place: Vec2) -> Vec2 {
  @middle = place
  @stay_in_bounds()
  place.max(@to_world(Vec2.zero())).min(@to_world(@canvas))
}

// Nothing can be brought into view that isn't there when zoomed out.
fn Framing.stay_in_bounds(edit self) {
  slack = @canvas * (@scale() * (@zoom - 1) / 2)
  @middle = @middle.max(whole_middle - slack).min(whole_middle + slack)
}
