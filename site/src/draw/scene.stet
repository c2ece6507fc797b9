// Draws the whole picture, from far to near.
import browser
import gpu
import graphics { Frame, Grid, RenderPass }
import shading { black }
import ../world { World }
import ./ground
import ./leaves { Sprite }
import ./light { Light }
import ./sky
import ./vessels { Vessel }
import ./wood { Sleeve }

// What the GPU needs to know of the world. It's good until the world next changes.
pub type Scene {
  dryness: Grid<F32>,
  sleeves: gpu.Buffer<Sleeve>,
  vessels: gpu.Buffer<Vessel>,
  leaves: gpu.Buffer<Sprite>,
  litter: gpu.Buffer<Sprite>,
}

pub fn Scene.new(shown: World) -> Scene {
  Scene {
    dryness: ground.dryness_map(shown.soil),
    sleeves: gpu.Buffer.of(wood.all(shown.anatomy)),
    vessels: gpu.Buffer.of(vessels.all(shown)),
    leaves: gpu.Buffer.of(leaves.attached(shown)),
    litter: gpu.Buffer.of(leaves.fallen(shown)),
  }
}

pub fn Scene.draw(self, canvas: HTMLCanvasElement, light: Light) {
  Frame.new(canvas).render_to_screen(black, (edit pass) => {
    pass.camera = light.camera
    pass.fill(pixel => {
      at = pixel.position_2d()
      ground.over(if at.y < 1 { sky.color_at(at, light) } else { black }, at, @dryness, light)
    })

    draw_leaves(edit pass, @leaves, light)
    draw_leaves(edit pass, @litter, light)
    @draw_wood(edit pass, light)
  })
}

fn draw_leaves(edit pass: RenderPass, sprites: gpu.Buffer<Sprite>, light: Light) {
  pass.draw_quads(
    sprites,
    :alpha,
    leaf => leaf.quad(light),
    (pixel, leaf) => leaf.color_at(pixel.uv, light),
  )
}

fn Scene.draw_wood(self, edit pass: RenderPass, light: Light) {
  pass.draw_quads(
    @sleeves,
    :alpha,
    sleeve => sleeve.quad(light),
    (pixel, sleeve) => sleeve.bark_at(pixel.position_2d(), light),
  )
  pass.draw_quads(
    @sleeves,
    :alpha,
    sleeve => sleeve.quad(light),
    (pixel, sleeve) => sleeve.sapwood_at(pixel.position_2d(), light),
  )
  pass.draw_quads(
    @vessels,
    :alpha,
    vessel => vessel.quad(light),
    (pixel, vessel) => vessel.color_at(pixel.position_2d(), light),
  )
}
