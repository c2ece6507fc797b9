import shading { Camera2d, transparent }

test "up close, a pore is a pale gap while it's open, and a dark line once it's shut" {
  shown = World.new(1)
  light = Light.new(shown, Camera2d { top_left: Vec2.zero(), size: vec2(5, 5) }, 500, 0)
  (leaf, pore) = (sprite_of(shown, 0, shown.lives[0]), vec2(0.425, 0.7))
  open = Sprite { ..leaf, openness: 1 }.color_at(pore, light) else transparent
  shut = Sprite { ..leaf, openness: 0 }.color_at(pore, light) else transparent
  expect open.b > 0.9 and shut.g < 0.15 and shut.a == 1
}
