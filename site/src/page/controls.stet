// What a person has set, and the changes that they've asked for.
import shading { Vec2 }
import extra/gestures { Motion }
import widgets/dialog
import ../framing { Framing }
import ../tools { Stroke, Tool }
import ../weather { Dialed, Weather }

// Which tree to plant, and how to ask if that would lose someone's work.
pub table Planting | question: Str           | accept: Str {
  next             | "Replace this tree?"    | "Replace it"
  same             | "Start this tree over?" | "Start it over"
}

// A change to the world, which waits for the next frame.
pub type Order = stroke(Stroke) | set_all_links(is_open: Bool) | plant(Planting)

pub var frame = Framing()
pub var sky = Weather {}
pub var is_paused = false
pub var tool = Tool.look

// The weather in which this tree was first planted, which also gave it its soil.
pub var first_sky: Dialed = Weather {}

// Where the pointer is in the world, if it's over the picture.
pub var pointer: Vec2? = none
pub var is_pointing_by_key = false
var orders: List<Order> = []

// This goes by the orders as they're given, since N can come before the frame that carries one out.
var has_used_tool = false

pub fn choose(chosen: Tool) { @tool = chosen }
pub fn toggle_pause() { @is_paused = not @is_paused }
pub fn point_at(place: Vec2?) { (@pointer, @is_pointing_by_key) = (place, false) }

// Keys have no other way to pan, so the picture follows them. Returns where the pointer got to.
pub fn point_by_key(place: Vec2) -> ignorable Vec2 {
  reached = @frame.center_on(place)
  (@pointer, @is_pointing_by_key) = (reached, true)
  reached
}

pub fn order(change: Order) {
  // A tree is planted in the weather that's on the dials, and goes on from there.
  claim if change is :plant(_) { identical(@sky, @first_sky) }

  @has_used_tool = match change {
    :stroke(stroke) => @has_used_tool or stroke.tool != :look
    :set_all_links(_) => true
    :plant(_) => false
  }

  // These don't wait for the frame, or they'd undo whatever had been set by then.
  if change is :plant(:next) {
    @first_sky = @sky.as_read()
    @sky = @first_sky
  }

  if change is :plant(:same) {
    (@sky, @is_paused) = (@first_sky, true)

    // A finger or a key leaves the pointer where it was, which would pull the lens back there.
    point_at(none)
  }

  @orders.push(change)
}

pub fn take_orders() -> List<Order> { replace(edit @orders, []) }

// Whether any tool but Look has been used since this tree was planted.
pub fn is_worked_on() -> Bool { @has_used_tool }

pub action ask_to_plant(which: Planting) {
  skip if running

  if is_worked_on() {
    is_sure = await dialog.confirm(
      which.question,
      detail: "All that you've done to it and its soil will be lost.",
      accept: which.accept,
      decline: "Keep it",
      is_destructive: true,
    )
    if not is_sure { return }
  }

  order(:plant(which))
}

// A spent tree makes way by itself while the seasons turn. An order that's waiting may be to
// plant one already, so that comes first.
pub fn replace_spent_tree() {
  // app.stet's claim alone would be met by a check in some earlier frame.
  claim before order(_) { is_worked_on returned false }

  if @sky.are_seasons_turning and @orders.is_empty() and not is_worked_on() { order(:plant(:next)) }
}

pub fn move_frame(motion: Motion) { @frame.follow(motion) }
pub fn zoom_by(scale: F64) { @frame.zoom_by(scale) }
pub fn resize_frame(canvas: Vec2) { @frame.resize(canvas) }

pub fn set_hour(hour: F32) { @sky.set_hour(hour) }
pub fn set_drought(drought: F32) { @sky.set_drought(drought) }
pub fn let_sun_move(is_moving: Bool) { @sky.let_sun_move(is_moving) }
pub fn let_seasons_turn(are_turning: Bool) { @sky.let_seasons_turn(are_turning) }

// The dials follow the weather as it moves by itself.
pub fn follow_weather(now: Weather) { @sky = now }
