// What passes through the air: the flash of a failing vessel, the leaves' breath and the rain.
import shading {
  Quad, Rgba, Vec2, exp, floor, fract, mix, random, rgb, saturate, sin, smoothstep, vec2,
}
import ../world { World }
import ./light { Light }

const burst_seconds: F32 = 1.1

// A ring that spreads from a vessel as air breaks into it.
pub data Burst { at: Vec2, age: F32 }

pub fn bursts(shown: World) -> List<Burst> {
  var found = List<Burst>()
  for index, pipe in shown.tree.pipes {
    age = shown.seconds_since_change(index)
    if pipe.state == :air and age < burst_seconds {
      found.push(Burst { at: shown.anatomy.middle_of(pipe), age })
    }
  }

  found
}

// It's smaller up close, where it would otherwise hide the bubble.
fn burst_radius(light: Light) -> F32 { min(3, 0.6 + light.pixel * 22) }

pub fn Burst.quad(self, light: Light) -> Quad { Quad.square(@at, burst_radius(light) * 1.1) }

pub fn Burst.color_at(self, at: Vec2, light: Light) -> Rgba {
  progress = saturate((@age + light.since_step) / burst_seconds)
  distance = (at - @at).length()
  ring =
    light.coverage((distance - progress.sqrt() * burst_radius(light)).abs() - light.pixel * 0.7)
  flash = exp(-distance / burst_radius(light) * 6 - progress * 6) * 3
  rgb(1, 0.92, 0.8).with_alpha(
    saturate(ring * (1 - progress).powi(2) + flash)
      * smoothstep(1.1, 0.9, distance / burst_radius(light))
  )
}

// A wisp of vapor that rises from a leaf over and over, as thick as the leaf's breath.
pub data Wisp { source: Vec2, thickness: F32, phase: F32 }

pub fn wisps(shown: World) -> List<Wisp> {
  var found = List<Wisp>()
  for k, leaf in shown.tree.leaves {
    if leaf.breath == 0 { continue }
    thickness = saturate(F32(leaf.breath) / 80_000)
    found.push(Wisp {
      source: shown.anatomy.blades[k].middle(),
      thickness,
      phase: random(k + 9000),
    })
  }

  found
}

fn Wisp.progress(self, light: Light) -> F32 { fract(light.time * 0.22 + @phase) }

pub fn Wisp.quad(self, light: Light) -> Quad {
  progress = @progress(light)
  drift = vec2(progress * progress * 4 + sin(progress * 7 + @phase * 90) * 0.7, progress * -13)
  Quad.square(@source + drift, mix(0.7, 2.4, progress))
}

// It's a soft puff around a bright droplet.
pub fn Wisp.color_at(self, uv: Vec2, light: Light) -> Rgba {
  (progress, distance) = (@progress(light), (uv * 2 - 1).length())
  droplet = light.coverage(distance * mix(0.7, 2.4, progress) - mix(0.2, 0.09, progress))
  density = smoothstep(1, 0, distance) * 0.2 + droplet * 1.2
  rgb(0.8, 0.95, 1).with_alpha(
    saturate(density * @thickness) * smoothstep(0, 0.1, progress) * smoothstep(1, 0.5, progress)
  )
}

pub fn rain_at(at: Vec2, light: Light) -> Rgba {
  column = (at.x - at.y * 0.16) / 0.9
  chance = random(floor(column).to_int_clamped())
  along = fract((at.y - light.time * (60 + chance * 30)) / 34 + chance * 57)
  streak = light.coverage((fract(column) - 0.5).abs() * 0.9 - 0.03) * smoothstep(0.86, 1, along)
  is_falling = smoothstep(0, 0.1, light.rain - fract(chance * 31)) * light.coverage(at.y)
  (rgb(0.75, 0.86, 1) * mix(0.4, 1, light.daylight)).with_alpha(streak * is_falling * 0.7)
}
