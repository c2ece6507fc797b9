// The loop that steps the world and draws it.
import browser
import gpu
import graphics
import shading { Camera2d, vec2 }
import ../draw/light { Light }
import ../draw/marks { Marks, Outline }
import ../draw/scene { Scene }
import ../timing { step_seconds }
import ../tools
import ../world { World }
import ./controls
import ./orders { Order }
import ./planting
import ./readings

// The lens shows this much of the world, from side to side.
const lens_width: F32 = 7

pub var has_gpu: Bool? = none
var stage: HTMLCanvasElement? = none
var lens: HTMLCanvasElement? = none
var lens_place = vec2(0, -13)
var lens_size = vec2(lens_width, lens_width)

// The leaf under the pointer, whose routes are picked out.
var traced_leaf: Size? = none

// All that the page keeps on the GPU. It's none until it's next needed.
var scene: Scene? = none

pub fn set_stage(canvas: HTMLCanvasElement) { @stage = canvas }
pub fn set_lens(canvas: HTMLCanvasElement) { @lens = canvas }

// A browser may take its GPU away, as after a long sleep, and then have none for a while.
task find_gpu {
  loop {
    @has_gpu = await gpu.start()
    if @has_gpu == true {
      await gpu.lost()

      // This can't wait for a frame, since a hidden tab may have none until the GPU is back.
      (@has_gpu, @scene) = (none, none)
    }

    await sleep(2s)
  }
}

// The world has nothing on the GPU, so it outlives the loss of one.
task play {
  var shown = World.new(1)
  readings.reset(shown)
  var last_frame = await Window.next_frame(), unspent: F32 = 0
  loop {
    now = await Window.next_frame()

    // A hidden tab gets no frames, so the gap is limited.
    seconds = F32(min(now - last_frame, 250.0) / 1000.0)
    if not controls.is_paused { unspent += seconds }
    last_frame = now
    has_changed = catch_up(edit shown, edit unspent)
    traced_before = @traced_leaf
    aim_lens(shown, seconds)
    if has_changed or @traced_leaf != traced_before { @scene = none }
    if @scene is none and @has_gpu == true { @scene = Scene.new(shown, @traced_leaf) }
    drawn = @scene else continue
    draw_stage(drawn, shown, unspent)
    draw_lens(drawn, shown, unspent)
  }
}

// Carries out any orders, and spends the time in whole steps. Returns whether it did anything.
fn catch_up(edit shown: World, edit unspent: F32) -> Bool {
  // This comes just before the orders are taken, so that no tool can be used between the two.
  planting.make_way_if_due(shown)
  changes = orders.take_all()
  has_work = not changes.is_empty() or unspent >= step_seconds
  for change in changes { carry_out(change, edit shown, edit unspent) }
  shown.weather = controls.sky

  // A pause may come between two readings, and that's just when someone writes the figures down.
  if not changes.is_empty() or controls.is_paused { readings.refresh(shown) }

  while unspent >= step_seconds {
    shown.step()
    readings.after_step(shown)
    unspent -= step_seconds
  }

  controls.set_weather(shown.weather)
  has_work
}

fn carry_out(change: Order, edit shown: World, edit unspent: F32) {
  // Starting over gives the same tree, and doesn't change which one comes next.
  claim change is :plant(:next) or identical(shown.anatomy, old shown.anatomy)
  claim shown.seed == old shown.seed + (if change is :plant(:next) { 1 } else { 0 })

  // Nothing that the last run did is carried into this one.
  claim if change is :plant(:same) {
    identical(shown, World.new(old shown.seed, old planting.first_sky)) and shown.steps == 0
  }

  match change {
    :stroke(stroke) => stroke.apply(edit shown)
    :set_all_links(is_open) => tools.set_all_links(edit shown, is_open)
    :plant(which) => planting.finish(which, edit shown, edit unspent)
  }
}

// The lens glides to its subject, since jumping from vessel to vessel is hard on the eye.
fn aim_lens(shown: World, seconds: F32) {
  found = if controls.pointer is some(at) { readings.study(shown, at) } else { none }
  @traced_leaf = if controls.tool == :look and found is some(:leaf(index)) { index } else { none }
  @lens_place = @lens_place.mix(readings.studied.place(shown), min(seconds * 9, 1))
}

fn draw_lens(picture: Scene, shown: World, since_step: F32) {
  canvas = @lens else return
  graphics.resize_to_display(canvas)
  @lens_size = vec2(1, F32(canvas.height) / F32(max(canvas.width, 1))) * lens_width
  camera = Camera2d { top_left: @lens_place - @lens_size / 2, size: @lens_size }
  ring = Outline { at: readings.studied.place(shown), radius: readings.studied.radius() }
  picture.draw(
    canvas,
    Marks { outlines: [ring] },
    Light.new(shown, camera, canvas.height, since_step),
  )
}

fn draw_stage(picture: Scene, shown: World, since_step: F32) {
  canvas = @stage else return
  graphics.resize_to_display(canvas)
  controls.resize_frame(vec2(F32(canvas.client_width), F32(canvas.client_height)))
  picture.draw(
    canvas,
    stage_marks(),
    Light.new(shown, controls.frame.camera(), canvas.height, since_step),
  )
}

// The stage shows what the lens covers, or else how far the tool in hand reaches. The keys have no
// cursor, so they always get that ring.
fn stage_marks() -> Marks {
  tool = controls.tool
  var marks = Marks { link_emphasis: if tool.edits_links() { 1 } else { 0 } }
  if tool == :look {
    marks.outlines.push(Outline { at: @lens_place, radius: 0.5, size: @lens_size - 1 })
  }

  if controls.pointer is some(at) and (tool != :look or controls.is_pointing_by_key) {
    marks.outlines.push(Outline { at, radius: tool.radius(controls.frame.scale()) })
  }

  marks
}
