// Where a leaf has died, its twig ends in a bleached and broken snag. One that may yet bud is
// smooth.
import shading { Quad, Rgba, Vec2, mix, random, rgb }
import ../geometry { distance_to_line }
import ../world { World }
import ./light { Light }

const radius: F32 = 0.25
const bleached = rgb(0.5, 0.45, 0.38)
const shadow = rgb(0.02, 0.018, 0.016)

// `span` reaches from the twig to the snag's tip, and `bend` from halfway along that to its fork.
pub data Snag { base: Vec2, span: Vec2, bend: Vec2 }

pub fn snags(shown: World) -> List<Snag> {
  var found = List<Snag>()
  for k, life in shown.lives {
    if not life.is_dead() { continue }
    blade = shown.anatomy.blades[k]
    span = blade.span * 0.8
    side: F32 = if random(k + 11_000) < 0.5 { -1 } else { 1 }
    found.push(Snag { base: blade.stalk, span, bend: span.perpendicular() * (side * 0.14) })
  }

  found
}

pub fn Snag.quad(self, light: Light) -> Quad {
  Quad.square(@base + @span / 2, @span.length() / 2 + radius + light.pixel)
}

// It's pale with a dark edge, to show against the sky both by day and by night.
pub fn Snag.color_at(self, at: Vec2, light: Light) -> Rgba {
  fork = @base + @span / 2 + @bend
  stem = min(distance_to_line(at, @base, fork), distance_to_line(at, fork, @base + @span))
  distance = min(stem, distance_to_line(at, fork, fork + @span * 0.2 + @bend * 1.5))
  taper = mix(1, 0.55, (at - @base).length() / @span.length())
  core = light.coverage(distance - radius * taper * 0.6)
  shadow.mix(bleached, core).with_alpha(light.coverage(distance - radius * taper * 1.3))
}
