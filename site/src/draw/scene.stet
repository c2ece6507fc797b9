// Draws the whole picture, from far to near.
import browser
import gpu
import graphics { Frame, Grid, RenderPass }
import shading { black }
import ../world { World }
import ./effects { Burst, Wisp }
import ./ground
import ./leaves { Sprite }
import ./light { Light }
import ./links { Link }
import ./marks { Marks }
import ./sky
import ./twigs { Snag }
import ./vessels { Vessel }
import ./wood { Sleeve }

// What the GPU needs to know of the world. It's good until the world next changes.
pub type Scene {
  dryness: Grid<F32>,
  sleeves: gpu.Buffer<Sleeve>,
  vessels: gpu.Buffer<Vessel>,
  leaves: gpu.Buffer<Sprite>,
  litter: gpu.Buffer<Sprite>,
  snags: gpu.Buffer<Snag>,
  links: gpu.Buffer<Link>,
  bursts: gpu.Buffer<Burst>,
  wisps: gpu.Buffer<Wisp>,
}

pub fn Scene.new(shown: World, traced_leaf: Size?) -> Scene {
  Scene {
    dryness: ground.dryness_map(shown.soil),
    sleeves: gpu.Buffer.of(wood.all(shown.anatomy)),
    vessels: gpu.Buffer.of(vessels.all(shown, traced_leaf)),
    leaves: gpu.Buffer.of(leaves.attached(shown)),
    litter: gpu.Buffer.of(leaves.fallen(shown)),
    snags: gpu.Buffer.of(twigs.snags(shown)),
    links: gpu.Buffer.of(links.all(shown)),
    bursts: gpu.Buffer.of(effects.bursts(shown)),
    wisps: gpu.Buffer.of(effects.wisps(shown)),
  }
}

pub fn Scene.draw(self, canvas: HTMLCanvasElement, over: Marks, light: Light) {
  Frame.new(canvas).render_to_screen(black, (edit pass) => {
    pass.camera = light.camera
    pass.fill(pixel => {
      at = pixel.position_2d()
      ground.over(if at.y < 1 { sky.color_at(at, light) } else { black }, at, @dryness, light)
    })

    draw_leaves(edit pass, @leaves, light)
    draw_leaves(edit pass, @litter, light)
    @draw_vapor_and_rain(edit pass, light)
    @draw_wood(edit pass, light)
    @draw_plumbing(edit pass, over.link_emphasis, light)
    pass.draw_quads(
      gpu.Buffer.of(over.outlines),
      :alpha,
      outline => outline.quad(light),
      (pixel, outline) => outline.color_at(pixel.position_2d(), light),
    )
  })
}

fn draw_leaves(edit pass: RenderPass, sprites: gpu.Buffer<Sprite>, light: Light) {
  pass.draw_quads(
    sprites,
    :alpha,
    leaf => leaf.quad(light),
    (pixel, leaf) => leaf.color_at(pixel.uv, light),
  )
}

fn Scene.draw_vapor_and_rain(self, edit pass: RenderPass, light: Light) {
  pass.draw_quads(
    @wisps,
    :alpha,
    wisp => wisp.quad(light),
    (pixel, wisp) => wisp.color_at(pixel.uv, light),
  )
  if light.rain > 0.01 {
    pass.fill_with_alpha(:alpha, pixel => effects.rain_at(pixel.position_2d(), light))
  }
}

fn Scene.draw_wood(self, edit pass: RenderPass, light: Light) {
  pass.draw_quads(
    @snags,
    :alpha,
    snag => snag.quad(light),
    (pixel, snag) => snag.color_at(pixel.position_2d(), light),
  )
  pass.draw_quads(
    @sleeves,
    :alpha,
    sleeve => sleeve.quad(light),
    (pixel, sleeve) => sleeve.bark_at(pixel.position_2d(), light),
  )
  pass.draw_quads(
    @sleeves,
    :alpha,
    sleeve => sleeve.quad(light),
    (pixel, sleeve) => sleeve.sapwood_at(pixel.position_2d(), light),
  )
}

fn Scene.draw_plumbing(self, edit pass: RenderPass, link_emphasis: F32, light: Light) {
  pass.draw_quads(
    @vessels,
    :alpha,
    vessel => vessel.quad(light),
    (pixel, vessel) => vessel.color_at(pixel.position_2d(), light),
  )
  pass.draw_quads(
    @links,
    :alpha,
    link => link.quad(light),
    (pixel, link) => link.color_at(pixel.position_2d(), link_emphasis, light),
  )
  pass.draw_quads(
    @bursts,
    :alpha,
    burst => burst.quad(light),
    (pixel, burst) => burst.color_at(pixel.position_2d(), light),
  )
}
