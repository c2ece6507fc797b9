// What the page knows, and the loop that steps the world and draws it.
import browser
import gpu
import graphics
import shading { Vec2, vec2 }
import extra/gestures { Motion }
import ./draw/light { Light }
import ./draw/marks { Marks, Ring }
import ./draw/scene { Scene }
import ./flow { steps_per_second }
import ./framing { Framing }
import ./report { Report }
import ./tools { Stroke, Tool }
import ./weather { Weather }
import ./world { World, step_seconds }

pub const history_seconds = 180

// A change to the world, which waits for the next frame.
pub type Order = stroke(Stroke) | set_all_links(is_open: Bool) | plant

pub var has_gpu: Bool? = none
pub var frame = Framing()
pub var sky = Weather {}
pub var is_paused = false
pub var tool = Tool.look
pub var latest: Report? = none
pub var history: List<Report> = []
var orders: List<Order> = []
var pointer: Vec2? = none
var stage: HTMLCanvasElement? = none

pub fn set_stage(canvas: HTMLCanvasElement) { @stage = canvas }
pub fn choose(chosen: Tool) { @tool = chosen }
pub fn order(change: Order) { @orders.push(change) }
pub fn point_at(place: Vec2?) { @pointer = place }
pub fn move_frame(motion: Motion) { @frame.follow(motion) }
pub fn zoom_by(scale: F64) { @frame.zoom_by(scale) }
pub fn toggle_pause() { @is_paused = not @is_paused }
pub fn set_hour(hour: F32) { @sky.set_hour(hour) }
pub fn set_drought(drought: F32) { @sky.set_drought(drought) }
pub fn let_sun_move(is_moving: Bool) { @sky.is_sun_moving = is_moving }
pub fn let_seasons_turn(are_turning: Bool) { @sky.are_seasons_turning = are_turning }

// A browser may take its GPU away, as after a long sleep, and then have none for a while.
task find_gpu {
  loop {
    @has_gpu = await gpu.start()
    if @has_gpu == true {
      await gpu.lost()
      @has_gpu = none
    }

    await sleep(2s)
  }
}

// The world has nothing on the GPU, so it outlives the loss of one.
task play {
  var shown = World.new(1), picture: Scene? = none
  @latest = Report.new(shown)
  var last_frame = await Window.next_frame(), unspent: F32 = 0
  loop {
    now = await Window.next_frame()

    // Steps are all the same length. A hidden tab gets no frames, so the gap is limited.
    if not @is_paused { unspent += F32(min(now - last_frame, 250.0) / 1000.0) }
    last_frame = now
    shown.weather = @sky
    for change in replace(edit @orders, []) {
      carry_out(change, edit shown)
      @latest = Report.new(shown)
      picture = none
    }

    while unspent >= step_seconds {
      shown.step()
      take_readings(shown)
      unspent -= step_seconds
      picture = none
    }

    @sky = shown.weather
    if @has_gpu != true {
      picture = none
      continue
    }

    if picture is none { picture = Scene.new(shown) }
    if picture is some(drawn) { draw(drawn, shown, unspent) }
  }
}

// The figures change five times a second, which is as fast as anyone can read them.
fn take_readings(shown: World) {
  if shown.steps % (steps_per_second / 5) != 0 { return }
  now = Report.new(shown)
  @latest = now
  if shown.steps % steps_per_second != 0 { return }
  @history.push(now)
  if @history.size > history_seconds { _ = @history.remove(0) }
}

fn carry_out(change: Order, edit shown: World) {
  match change {
    :stroke(stroke) => stroke.apply(edit shown)
    :set_all_links(is_open) => tools.set_all_links(edit shown, is_open)
    :plant => {
      shown = World.new(shown.seed + 1, shown.weather)
      @history.clear()
    }
  }
}

fn draw(picture: Scene, shown: World, since_step: F32) {
  canvas = @stage else return
  graphics.resize_to_display(canvas)
  @frame.resize(vec2(F32(canvas.client_width), F32(canvas.client_height)))
  var over = Marks { link_emphasis: if @tool.edits_links() { 1 } else { 0 } }
  if @tool != :look and @pointer is some(at) { over.rings.push(Ring { at, radius: @tool.radius(@frame.scale()) }) }
  picture.draw(canvas, over, Light.new(shown, @frame.camera(), canvas.height, since_step))
}
