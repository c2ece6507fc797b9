import shading { Camera2d, transparent }
import ../helpers/growing { grow }
import ../weather { Weather }

test "up close, a pore is a pale gap while it's open, and a dark line once it's shut" {
  shown = World.new(1)
  light = Light.new(shown, Camera2d { top_left: Vec2.zero(), size: vec2(5, 5) }, 500, 0)
  (leaf, pore) = (sprite_of(shown, 0, shown.lives[0]), vec2(0.425, 0.7))
  open = Sprite { ..leaf, openness: 1 }.color_at(pore, light) else transparent
  shut = Sprite { ..leaf, openness: 0 }.color_at(pore, light) else transparent
  expect open.b > 0.9 and shut.g < 0.15 and shut.a == 1
}

test "each leaf is drawn with its own pores, and only an overstrained one folds" {
  set_time_limit(2m)
  var shown = World.new(1, Weather { hour: 12, drought: 0.6, are_seasons_turning: false })
  grow(edit shown, 6)
  var folded = 0, flat = 0
  for k, leaf in shown.tree.leaves {
    (sprite, strain) = (sprite_of(shown, k, shown.lives[k]), shown.tree.strain(leaf.junction))
    expect sprite.openness == F32(leaf.opening) / 1000
    if strain > leaf.limit {
      expect sprite.distress == 1
      folded += 1
    } else if strain < leaf.limit * 3 / 4 {
      expect sprite.distress == 0
      flat += 1
    }
  }

  expect folded > 0 and flat > 0
}
