// The soil in cross-section, and the grass on top of it.
import gpu
import graphics { Grid }
import shading { Rgb, Vec2, floor, fract, mix, noise, random, rgb, saturate, sin, smoothstep, vec2 }
import ../soil { Soil }
import ./light { Light, rough_noise }

pub fn dryness_map(ground: Soil) -> Grid<F32> {
  var map = Grid.filled(soil.columns, soil.rows, F32(0))
  map.cells = gpu.Buffer.of(ground.patches.map(patch => patch.dryness()))
  map
}

// Draws the ground over the color that's behind it.
pub fn over(behind: Rgb, at: Vec2, map: Grid<F32>, light: Light) -> Rgb {
  if at.y < -3 { return behind }
  ragged = vec2(noise(at * 0.5), noise(at * 0.5 + 20)) * 2 - 1
  dryness = map.sample(soil.grid_position(at + ragged), mix)
  depth = at.y + noise(vec2(at.x * 0.15, 0)) * 0.5
  earth = earth_at(at, depth, dryness, light) * light.ambient().mix(rgb(1, 1, 1), 0.07)
  grass_over(behind.mix(earth, light.coverage(-depth)), at, depth, dryness, light)
}

fn earth_at(at: Vec2, depth: F32, dryness: F32, light: Light) -> Rgb {
  layers = rough_noise(vec2(at.x * 0.025, at.y * 0.3 + noise(at * 0.05) * 1.5))
  grit = (noise(at * 3.5) - 0.5) * 0.25 + (noise(at * 13) - 0.5) * 0.3 * light.clarity(0.08)
  parched = smoothstep(0.15, 0.85, dryness)
  color = rgb(0.062, 0.034, 0.022).mix(rgb(0.44, 0.25, 0.1), parched)
    * ((0.65 + layers * 0.7 + grit) * mix(1.1, 0.55, saturate(depth / 40)))

  pebble = speck(at * vec2(1, 1.5), 4.5, 0.25)
  stone =
    rgb(0.11, 0.095, 0.085).mix(rgb(0.42, 0.32, 0.22), parched) * (0.8 - pebble.y * 0.45 + grit)
  droplet = speck(at + 50, 1.3, smoothstep(0.7, 0, dryness) * 0.55)
  glimmer = 0.6 + 0.4 * sin(light.time * 1.3 + noise(at) * 20)
  color
      .mix(stone, light.coverage((pebble.length() - 1) * 0.6))
      .mix(rgb(0.06, 0.3, 0.6) * glimmer, light.coverage((droplet.length() - 0.5) * 0.2) * 0.8)
    * (1 - cracks(at, depth, dryness, light) * 0.75)
}

// Scatters round specks, at most one to each square of this size. It returns where a place is
// from the middle of its square's speck, in that speck's radii.
fn speck(at: Vec2, spacing: F32, chance: F32) -> Vec2 {
  cell = (at / spacing).map(floor)
  seed = (cell.x * 613 + cell.y * 17).to_int_clamped(-1_000_000, 1_000_000)
  if random(seed) >= chance { return vec2(9, 9) }
  middle = vec2(random(seed + 1), random(seed + 2)) * 0.5 + 0.25
  ((at / spacing).map(fract) - middle) / (0.08 + random(seed + 3) * 0.14)
}

// Cracks open from the surface, and reach deeper as the soil dries.
fn cracks(at: Vec2, depth: F32, dryness: F32, light: Light) -> F32 {
  column = (at.x + noise(at * 0.35) * 2.4 + noise(at * 1.6) * 0.5) / 6
  reach = smoothstep(0.35, 0.95, dryness) * (4 + random(floor(column).to_int_clamped()) * 15)
  light.coverage((fract(column) - 0.5).abs() * 6 - (reach - depth) * 0.028)
    * saturate(reach - depth)
}

fn grass_over(behind: Rgb, at: Vec2, depth: F32, dryness: F32, light: Light) -> Rgb {
  if depth > 0.8 { return behind }
  green =
    rgb(0.1, 0.3, 0.03).mix(rgb(0.58, 0.4, 0.1), smoothstep(0.25, 0.7, dryness)) * light.ambient()
  var color =
    behind.mix(green * 0.4, light.coverage(max(-depth, depth - 0.3 - noise(at * 3) * 0.5)))
  for row in 0..3 {
    lean = sin(light.time * 1.1 + at.x * 0.2) * 0.06 + (F32(row) - 1) * (0.1 + dryness * 0.25)
    column = (at.x + lean * depth * depth) * 2.3 + F32(row) * 17.37
    height = 0.6 + random(floor(column).to_int_clamped()) * mix(1.7, 0.9, dryness)
    edge = ((fract(column) - 0.5).abs() - 0.36 * (1 + depth / height)) / 2.3
    blade = light.coverage(max(edge, depth - 0.2)) * saturate((height + depth) * 4)
    color = color.mix(green * (0.55 + F32(row) * 0.25 - depth * 0.2), blade)
  }

  color
}
