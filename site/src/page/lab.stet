// The loop that steps the world and draws it.
import browser
import gpu
import graphics
import shading { vec2 }
import ../draw/light { Light }
import ../draw/marks { Marks, Ring }
import ../draw/scene { Scene }
import ../tools
import ../world { World, step_seconds }
import ./controls { Order }
import ./readings

pub var has_gpu: Bool? = none
var stage: HTMLCanvasElement? = none

pub fn set_stage(canvas: HTMLCanvasElement) { @stage = canvas }

// A browser may take its GPU away, as after a long sleep, and then have none for a while.
task find_gpu {
  loop {
    @has_gpu = await gpu.start()
    if @has_gpu == true {
      await gpu.lost()
      @has_gpu = none
    }

    await sleep(2s)
  }
}

// The world has nothing on the GPU, so it outlives the loss of one.
task play {
  var shown = World.new(1), picture: Scene? = none
  readings.refresh(shown)
  var last_frame = await Window.next_frame(), unspent: F32 = 0
  loop {
    now = await Window.next_frame()

    // A hidden tab gets no frames, so the gap is limited.
    if not controls.is_paused { unspent += F32(min(now - last_frame, 250.0) / 1000.0) }
    last_frame = now
    has_changed = catch_up(edit shown, edit unspent)
    if has_changed or @has_gpu != true { picture = none }
    if picture is none and @has_gpu == true { picture = Scene.new(shown) }
    if picture is some(drawn) { draw_stage(drawn, shown, unspent) }
  }
}

// Carries out any orders, and spends the time in whole steps. Returns whether it did anything.
fn catch_up(edit shown: World, edit unspent: F32) -> Bool {
  orders = controls.take_orders()
  has_work = not orders.is_empty() or unspent >= step_seconds
  shown.weather = controls.sky
  for change in orders { carry_out(change, edit shown) }
  if not orders.is_empty() { readings.refresh(shown) }

  while unspent >= step_seconds {
    shown.step()
    readings.after_step(shown)
    unspent -= step_seconds
  }

  controls.follow_weather(shown.weather)
  has_work
}

fn carry_out(change: Order, edit shown: World) {
  match change {
    :stroke(stroke) => stroke.apply(edit shown)
    :set_all_links(is_open) => tools.set_all_links(edit shown, is_open)
    :plant => {
      shown = World.new(shown.seed + 1, shown.weather)
      readings.start_over()
    }
  }
}

fn draw_stage(picture: Scene, shown: World, since_step: F32) {
  canvas = @stage else return
  graphics.resize_to_display(canvas)
  controls.resize_frame(vec2(F32(canvas.client_width), F32(canvas.client_height)))
  (frame, tool) = (controls.frame, controls.tool)
  var over = Marks { link_emphasis: if tool.edits_links() { 1 } else { 0 } }
  if tool != :look and controls.pointer is some(at) { over.rings.push(Ring { at, radius: tool.radius(frame.scale()) }) }
  picture.draw(canvas, over, Light.new(shown, frame.camera(), canvas.height, since_step))
}
