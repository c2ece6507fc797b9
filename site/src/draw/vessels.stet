// The vessels, with their beads of water, their bubbles of air and their plugs.
import shading { Quad, Rgb, Rgba, Vec2, exp, fract, rgb, saturate, smoothstep, vec2 }
import ../air
import ../beads
import ../geometry { distance_to_line }
import ../parts { State }
import ../supply
import ../world { World }
import ./light { Light }

const bead_spacing: F32 = 0.75

const calm_water = rgb(0.02, 0.42, 1)
const taut_water = rgb(1, 0.55, 0.03)
const breaking_water = rgb(1, 0.08, 0.03)
const traced_color = rgb(0.1, 1.3, 0.75)
const air_color = rgb(0.82, 0.8, 0.74)
const plug_color = rgb(1, 0.03, 0.45)

// `danger` is the strain as a share of what the vessel can bear. `glow` is how much it's lit up as
// one of a leaf's routes.
pub data Vessel {
  from: Vec2,
  to: Vec2,
  radius: F32,
  travel: F32,
  pace: F32,
  danger: F32,
  state: State,
  since_change: F32,
  glow: F32,
}

// If a leaf is `traced`, the vessels that feed it stand out from the rest.
pub fn all(shown: World, traced: Size?) -> List<Vessel> {
  shares = traced.map(leaf => supply.shares_of(shown.tree, shown.tree.leaves[leaf].junction))
  exposed = air.exposed_junctions(shown.tree)
  var vessels = List<Vessel>()
  for index, pipe in shown.tree.pipes {
    if pipe.kind != :vessel { continue }
    vessels.push(Vessel {
      from: shown.anatomy.places[pipe.from],
      to: shown.anatomy.places[pipe.to],
      radius: F32(pipe.bore) * 0.00185,
      travel: shown.travels[index],
      pace: beads.pace(pipe),
      danger: F32(shown.tree.strain_on(pipe)) / F32(air.limit_of(pipe, exposed)),
      state: pipe.state,
      since_change: shown.seconds_since_change(index),
      glow: if shares is some(share) { saturate(share[index] * 7) } else { 0 },
    })
  }

  vessels
}

pub fn Vessel.quad(self, light: Light) -> Quad { Quad.stroke(@from, @to, @radius + light.pixel) }

pub fn Vessel.color_at(self, at: Vec2, light: Light) -> Rgba? {
  length = max((@to - @from).length(), 0.001)
  heading = (@to - @from) / length
  (along, across) = ((at - @from).dot(heading), heading.cross(at - @from))

  // It stops just short of its junctions, so that one vessel can be told from the next.
  inset = heading * min(@radius * 0.75 * light.clarity(0.08), length * 0.4)
  inside = light.coverage(distance_to_line(at, @from + inset, @to - inset) - @radius)
  if inside == 0 { return none }
  if @state == :plugged { return @plug_at(along, across, light).with_alpha(inside) }

  water = @water_at(along / length, across, length, light).mix(traced_color, @glow * 0.75)
  @with_bubble(water, vec2(along - length / 2, across), length, light).with_alpha(inside)
}

// Up close it's hatched, so that its color isn't all that tells it from a vessel under strain.
fn Vessel.plug_at(self, along: F32, across: F32, light: Light) -> Rgb {
  stripe = smoothstep(0.25, 0.15, (fract((along + across) / 0.3) - 0.5).abs())
  plug_color * (1 - stripe * light.clarity(0.08) * 0.7)
}

// `along` runs from 0.0 to 1.0 up the vessel. The harder it works, the brighter it is.
fn Vessel.water_at(self, along: F32, across: F32, length: F32, light: Light) -> Rgb {
  // Blue turns to amber all at once, since the gray between them would pass for air.
  tautness = smoothstep(0.755, 0.765, @danger)
  hue = calm_water.mix(taut_water, tautness).mix(breaking_water, smoothstep(0.86, 1.02, @danger))
  effort = saturate(@pace.abs() / 2.2)

  // Strain draws the beads out, until they're about to part.
  bead_count = max((length / bead_spacing).round(), 1)
  offset =
    (fract((along - @travel - @pace * light.since_step) * bead_count) - 0.5) * length / bead_count
  stretch = 1 + smoothstep(0.6, 1, @danger) * 0.5
  bead_radius = @radius * 0.86
  on_bead = vec2(offset / stretch, across) / bead_radius

  glint = exp(-(on_bead - vec2(0.3, -0.3)).length_squared() * 5) * (0.1 + effort * 0.5)
  pale = rgb(0.25, 0.95, 1).mix(rgb(1, 0.8, 0.4), tautness)
  bead = hue.mix(pale, effort * 0.55) * (0.55 + effort * 1.1) + glint
  thread = hue * (0.12 + effort * effort * 0.5)
  thread.mix(bead, light.coverage((on_bead.length() - 1) * bead_radius))
}

// A bubble swells from the middle when the vessel fails, and shrinks away as it refills. Up close,
// it's a bright skin around a dim hollow. `at` is measured from the vessel's middle, with x along
// it.
fn Vessel.with_bubble(self, water: Rgb, at: Vec2, length: F32, light: Light) -> Rgb {
  age = @since_change + light.since_step
  swelling = if @state == :air { smoothstep(0, 0.45, age) } else { smoothstep(1.2, 0, age) }
  if swelling == 0 { return water }

  reach = vec2(length / 2 * swelling, 0)
  edge = distance_to_line(at, reach * -1, reach) - @radius * 1.05 * min(swelling * 5, 1)
  hollow = smoothstep(-0.1, -0.55, edge / @radius) * light.clarity(@radius * 0.5)
  streak = exp(-(at.y / @radius + 0.4).powi(2) * 40) * hollow
  water.mix(air_color * (1 - hollow * 0.42 + streak * 0.6), light.coverage(edge))
}
