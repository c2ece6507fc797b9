// What a person has set: the view, the weather, the pause, the tool in hand and the pointer.
import shading { Vec2 }
import extra/gestures { Motion }
import ../framing { Framing }
import ../tools { Tool }
import ../weather { Weather }

pub var frame = Framing()
pub var sky = Weather {}
pub var is_paused = false
pub var tool = Tool.look

// Where the pointer is in the world, if it's over the picture.
pub var pointer: Vec2? = none
pub var is_pointing_by_key = false

pub fn choose(chosen: Tool) { @tool = chosen }
pub fn pause() { @is_paused = true }
pub fn toggle_pause() { @is_paused = not @is_paused }
pub fn point_at(place: Vec2?) { (@pointer, @is_pointing_by_key) = (place, false) }

// Keys have no other way to pan, so the picture follows them. Returns where the pointer got to.
pub fn point_by_key(place: Vec2) -> ignorable Vec2 {
  reached = @frame.center_on(place)
  (@pointer, @is_pointing_by_key) = (reached, true)
  reached
}

pub fn move_frame(motion: Motion) { @frame.follow(motion) }
pub fn zoom_by(scale: F64) { @frame.zoom_by(scale) }
pub fn resize_frame(canvas: Vec2) { @frame.resize(canvas) }

pub fn set_hour(hour: F32) { @sky.set_hour(hour) }
pub fn set_drought(drought: F32) { @sky.set_drought(drought) }
pub fn let_sun_move(is_moving: Bool) { @sky.let_sun_move(is_moving) }
pub fn let_seasons_turn(are_turning: Bool) { @sky.let_seasons_turn(are_turning) }

// The dials follow the weather as it moves by itself, and as a planting sets it.
pub fn set_weather(now: Weather) { @sky = now }
