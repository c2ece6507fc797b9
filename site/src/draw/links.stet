// The cross-links, as violet rungs between the vessels.
import shading { Quad, Rgba, Vec2, fract, mix, rgb, saturate }
import ../beads
import ../geometry { distance_to_line }
import ../world { World }
import ./light { Light }

const radius: F32 = 0.05

pub data Link { from: Vec2, to: Vec2, travel: F32, pace: F32 }

pub fn all(shown: World) -> List<Link> {
  var links = List<Link>()
  for index, pipe in shown.tree.pipes {
    if pipe.kind != :cross_link or pipe.state == :cut { continue }
    links.push(Link {
      from: shown.anatomy.places[pipe.from],
      to: shown.anatomy.places[pipe.to],
      travel: shown.travels[index],
      pace: beads.pace(pipe),
    })
  }

  links
}

pub fn Link.quad(self, light: Light) -> Quad {
  Quad.stroke(@from, @to, radius * 2 + light.pixel * 2)
}

// From far off, only the busy links show, unless `emphasis` is 1.0 because someone is editing them.
pub fn Link.color_at(self, at: Vec2, emphasis: F32, light: Light) -> Rgba {
  effort = saturate(@pace.abs() / 2.5)
  rung =
    light.coverage(distance_to_line(at, @from, @to) - max(radius, light.pixel * 0.7 * emphasis))
  bead_place = @from.mix(@to, fract(@travel + @pace * light.since_step))
  bead = light.coverage((at - bead_place).length() - radius * 1.7) * saturate(effort * 6)
    * light.clarity(0.1)
  visibility = max(max(emphasis, light.clarity(0.08)), mix(0.1, 0.9, effort * effort))
  color = rgb(0.5, 0.2, 0.95).mix(rgb(1, 0.62, 1), max(bead, max(effort, emphasis) * 0.45))
  color.with_alpha(max(rung, bead) * visibility)
}
