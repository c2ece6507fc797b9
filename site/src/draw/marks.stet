// Marks that are drawn over the world, to show where a person is working.
import shading { Quad, Rgba, Vec2, rgb }
import ./light { Light }

// A line that runs `radius` outside a rectangle. With no size, it's a circle.
pub data Outline { at: Vec2, radius: F32, size: Vec2 = Vec2.zero() }

pub fn Outline.quad(self, light: Light) -> Quad {
  Quad.rectangle(@at, @size + (@radius + light.pixel * 4) * 2, 0)
}

// It's white with a dark edge, to show against both the sky and the wood.
pub fn Outline.color_at(self, at: Vec2, light: Light) -> Rgba {
  outside = ((at - @at).abs() - @size / 2).max(Vec2.zero()).length()
  distance = (outside - @radius).abs()
  line = light.coverage(distance - light.pixel * 0.8)
  (rgb(1, 1, 1) * line).with_alpha(max(line, light.coverage(distance - light.pixel * 2) * 0.5))
}

// What the page wants drawn over the world. `link_emphasis` is 1.0 to make the cross-links plain.
pub data Marks { outlines: List<Outline> = [], link_emphasis: F32 = 0 }
