// Everything above the ground and behind the tree: the sky, the sun, the moon and the hills.
import shading {
  Rgb, Vec2, exp, floor, fract, mix, noise, random, rgb, saturate, sin, smoothstep, vec2,
}
import ../weather
import ./light { Light, rough_noise }

pub fn color_at(at: Vec2, light: Light) -> Rgb {
  clear = with_sun(air_color(at, light) + stars(at, light) + moon(at, light), at, light)
  hills(at, clouds(at, clear, light), light)
}

fn air_color(at: Vec2, light: Light) -> Rgb {
  height = 1 - exp(min(at.y, 0) / 42)
  fresh = rgb(0.62, 0.8, 0.86).mix(rgb(0.05, 0.25, 0.66), height)
  dusty = rgb(1, 0.74, 0.42).mix(rgb(0.2, 0.36, 0.56), height)
  day = fresh.mix(dusty, smoothstep(0.25, 0.75, light.dryness))
  night = rgb(0.02, 0.04, 0.09).mix(rgb(0.002, 0.005, 0.025), height)
  sunset = rgb(1, 0.34, 0.1).mix(rgb(0.07, 0.07, 0.24), height.sqrt())
  sun_side = saturate(0.7 + at.x * light.sunward.x / 220)
  night
    .mix(day, light.daylight)
    .mix(sunset, light.dusk * sun_side)
    .mix(overcast(light), light.rain * 0.75)
}

fn overcast(light: Light) -> Rgb { rgb(0.3, 0.37, 0.46) * light.ambient() }

fn with_sun(behind: Rgb, at: Vec2, light: Light) -> Rgb {
  offset = at - weather.on_sun_path(light.sunward)
  distance = offset.length()
  rays = noise(offset / max(distance, 0.1) * 5 + light.time * 0.12)
  halo = exp(-distance / 18) * (0.35 + rays * 0.3) + exp(-distance / 5) * 0.9
  tint = rgb(1.1, 0.92, 0.42).mix(rgb(1.3, 0.5, 0.1), light.dusk)
  glare = behind.mix(tint, saturate(halo)).mix(rgb(1, 1, 0.85), light.coverage(distance - 3.6))
  behind.mix(glare, smoothstep(0.35, 0.05, light.sunward.y) * mix(1, 0.45, light.rain))
}

// The moon is always opposite the sun.
fn moon(at: Vec2, light: Light) -> Rgb {
  offset = at + weather.on_sun_path(light.sunward)
  seas = mix(0.55, 0.95, smoothstep(0.3, 0.6, noise(offset * 0.7 + 4)))
  glow = light.coverage(offset.length() - 2.8) * seas + exp(-offset.length() / 7) * 0.14
  rgb(0.8, 0.88, 1) * (glow * (1 - light.daylight))
}

fn stars(at: Vec2, light: Light) -> Rgb {
  cell = (at / 3).map(floor)
  seed = (cell.x * 977 + cell.y * 13).to_int_clamped(-1_000_000, 1_000_000)
  offset = ((at / 3).map(fract) - vec2(random(seed), random(seed + 5)) * 0.8 - 0.1) * 3
  brightness = random(seed + 9).powi(6) * (0.75 + 0.25 * sin(light.time * 2 + random(seed) * 40))
  rgb(0.9, 0.95, 1)
    * (light.coverage(offset.length() - 0.1) * brightness * (1 - light.daylight).powi(3))
}

// Clouds burn off in a drought, and close in when it rains.
fn clouds(at: Vec2, behind: Rgb, light: Light) -> Rgb {
  drifted = vec2(at.x - light.time * 0.5, at.y * 2.8) / 34
  threshold = 0.54 + light.dryness * 0.25 - light.rain * 0.45
  body = rough_noise(drifted)
  cover = smoothstep(threshold, threshold + 0.16, body) * smoothstep(-12, -36, at.y)
  lit_side = saturate(0.65 + (body - rough_noise(drifted + light.sunward * 0.12)) * 4)
  color = rgb(0.56, 0.65, 0.8).mix(rgb(1.05, 1, 0.95), lit_side) * light.ambient()
    * mix(0.3, 1, light.daylight)
  behind.mix(color.mix(color * rgb(0.26, 0.34, 0.46), light.rain), cover * 0.8)
}

// Three wooded ridges, each less hazy than the one behind it.
fn hills(at: Vec2, behind: Rgb, light: Light) -> Rgb {
  if at.y < -26 { return behind }
  haze = air_color(vec2(at.x, -12), light)
  forest = rgb(0.03, 0.13, 0.06).mix(rgb(0.24, 0.15, 0.045), smoothstep(0.3, 0.8, light.dryness))
  var color = behind
  for ridge in 0..3 {
    nearness = F32(ridge) / 2
    along = at.x + F32(ridge) * 310
    treetops = (
      1 - sin(along * mix(3.4, 1.5, nearness) + noise(vec2(along * 0.7, 0)) * 3).abs().sqrt()
    ) * noise(vec2(along * 0.4, 3))
    top = mix(-8, -0.5, nearness)
      - noise(vec2(along / 30, 0.5)) * mix(15, 6, nearness)
      - treetops * mix(0.7, 2.4, nearness)
    mist = mix(0.62, 0.1, nearness.sqrt()) + smoothstep(0, 12, at.y - top) * 0.14
    color = color.mix((forest * light.ambient()).mix(haze, mist), light.coverage(top - at.y))
  }

  color
}
