// Marks that are drawn over the world, to show where a person is working.
import shading { Quad, Rgba, Vec2, rgb }
import ./light { Light }

pub data Ring { at: Vec2, radius: F32 }

pub fn Ring.quad(self, light: Light) -> Quad { Quad.square(@at, @radius + light.pixel * 4) }

// It's white with a dark edge, to show against both the sky and the wood.
pub fn Ring.color_at(self, at: Vec2, light: Light) -> Rgba {
  distance = ((at - @at).length() - @radius).abs()
  line = light.coverage(distance - light.pixel * 0.8)
  (rgb(1, 1, 1) * line).with_alpha(max(line, light.coverage(distance - light.pixel * 2) * 0.5))
}

// What the page wants drawn over the world. `link_emphasis` is 1.0 to make the cross-links plain.
pub data Marks { rings: List<Ring> = [], link_emphasis: F32 = 0 }
