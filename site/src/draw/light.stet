// What every shader knows about the moment that's being drawn.
import shading { Camera2d, Rgb, Vec2, mix, noise, rgb, saturate, smoothstep, vec2 }
import ../timing { step_seconds }
import ../world { World }

// `pixel` is a pixel's width in the world's units. `since_step` is the time since the world last
// moved, by which shaders carry its motion on smoothly. `dusk` is 1.0 as the sun rises or sets.
pub data Light {
  camera: Camera2d,
  pixel: F32,
  time: F32,
  since_step: F32,
  sunward: Vec2,
  daylight: F32,
  dusk: F32,
  dryness: F32,
  rain: F32,
}

pub fn Light.new(shown: World, camera: Camera2d, height_in_pixels: Int, since_step: F32) -> Light {
  sunward = shown.weather.sunward()
  Light {
    camera,
    pixel: camera.size.y / F32(height_in_pixels),
    // The clock starts over every hour, before an F32 gets too coarse for smooth motion.
    time: F32(shown.steps % 72_000) * step_seconds + since_step,
    since_step,
    sunward,
    daylight: smoothstep(0.3, -0.3, sunward.y),
    dusk: smoothstep(0.45, 0, (sunward.y + 0.05).abs()),
    dryness: shown.soil.level,
    rain: shown.soil.rain,
  }
}

// The light that falls on everything out of doors.
pub fn Light.ambient(self) -> Rgb {
  rgb(0.13, 0.18, 0.34).mix(rgb(1, 1, 1), @daylight).mix(rgb(0.95, 0.6, 0.45), @dusk * 0.5)
    * mix(1, 0.62, @rain)
}

// How much of a pixel a shape covers, given the distance to its edge, which is negative inside it.
pub fn Light.coverage(self, distance: F32) -> F32 { saturate(0.5 - distance / @pixel) }

// From 0.0 where a detail of this size is too small to draw, to 1.0 where it's plain.
pub fn Light.clarity(self, size: F32) -> F32 { smoothstep(0.7, 2.5, size / @pixel) }

// Noise at three scales, each turned against the last so that no grid shows.
pub fn rough_noise(at: Vec2) -> F32 {
  noise(at) * 0.58
    + noise(at.rotate(vec2(1.9, 1.1))) * 0.28
    + noise(at.rotate(vec2(2.2, 4.6))) * 0.14
}
