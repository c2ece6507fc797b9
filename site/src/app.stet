// The page: it steps the world, and draws it on each frame.
import browser
import gpu
import graphics
import shading { Camera2d, vec2 }
import ./draw/light { Light }
import ./draw/scene { Scene }
import ./world { World, step_seconds }

var screen: HTMLCanvasElement? = none
var has_gpu: Bool? = none

// A browser may take its GPU away, as after a long sleep, and then have none for a while.
task find_gpu {
  loop {
    @has_gpu = await gpu.start()
    if @has_gpu == true {
      await gpu.lost()
      @has_gpu = none
    }

    await sleep(2s)
  }
}

task play {
  run while @has_gpu == true and @screen is some(canvas)

  var shown = World.new(1), picture = Scene.new(shown)
  var last_frame = await Window.next_frame(), unspent: F32 = 0
  loop {
    now = await Window.next_frame()

    // Steps are all the same length. A hidden tab gets no frames, so the gap is limited.
    unspent += F32(min(now - last_frame, 250.0) / 1000.0)
    last_frame = now
    is_stale = unspent >= step_seconds
    while unspent >= step_seconds {
      shown.step()
      unspent -= step_seconds
    }

    if is_stale { picture = Scene.new(shown) }
    graphics.resize_to_display(canvas)
    size = vec2(F32(canvas.width) / F32(max(canvas.height, 1)), 1) * 122
    camera = Camera2d { top_left: vec2(0, -32) - size / 2, size }
    picture.draw(canvas, Light.new(shown, camera, canvas.height, unspent))
  }
}

view Page() {
  <main>
    <canvas
      role="img"
      aria-label="A tree, cut open to show the vessels that carry its water."
      on.mount={@screen = element}
    ></canvas>
    if @has_gpu == false { <p>"This page needs WebGPU."</p> }
  </main>
}
