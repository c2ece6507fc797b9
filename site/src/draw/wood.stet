// The wood. It's drawn as a sleeve around each pipe, and the sleeves run together into limbs.
import shading { Quad, Rgba, Vec2, noise, rgb, vec2 }
import ../anatomy { Anatomy }
import ../geometry { distance_to_line }
import ./light { Light }

// `radius` is that of the sapwood, and the bark lies outside it.
pub data Sleeve { from: Vec2, to: Vec2, radius: F32 }

pub fn all(tree: Anatomy) -> List<Sleeve> {
  tree.pipes.map(pipe => {
    (from, to) = (tree.places[pipe.from], tree.places[pipe.to])

    // Wood is thickest near the foot of the trunk, and has to fill the gaps between its threads.
    girth = 1 / (1 + ((from - vec2(0, -8)).length() / 26).powi(4))
    Sleeve { from, to, radius: 0.17 + girth * 0.42 }
  })
}

fn Sleeve.bark_radius(self) -> F32 { @radius * 2.2 - 0.1 }

pub fn Sleeve.quad(self, light: Light) -> Quad {
  Quad.stroke(@from, @to, @bark_radius() + light.pixel)
}

pub fn Sleeve.bark_at(self, at: Vec2, light: Light) -> Rgba {
  furrows = noise(at * vec2(5, 0.9)) * 0.7 + noise(at * vec2(15, 5)) * 0.3
  edge = distance_to_line(at, @from, @to) - @bark_radius() * (0.8 + furrows * 0.2)
  (rgb(0.17, 0.085, 0.038) * (0.3 + furrows * 1.2) * light.ambient()).with_alpha(
    light.coverage(edge)
  )
}

pub fn Sleeve.sapwood_at(self, at: Vec2, light: Light) -> Rgba {
  edge = distance_to_line(at, @from, @to) - @radius
  grain = (noise(at * vec2(14, 3)) - 0.5) * light.clarity(0.08)
  (rgb(0.022, 0.012, 0.01) * (1 + grain * 0.8)).with_alpha(light.coverage(edge))
}
