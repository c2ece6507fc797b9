// The leaves. One with open pores is flat and bright, and one that's shut against the strain folds
// up and turns its gray underside out.
import shading {
  Quad, Rgb, Rgba, Vec2, direction, fract, mix, random, rgb, saturate, sin, smoothstep, vec2,
}
import ../anatomy { Blade }
import ../foliage { Life }
import ../timing { step_seconds }
import ../world { World }
import ./light { Light }

const falling_speed: F32 = 9
const litter_seconds: F32 = 45

// `openness` is how far its pores are open, and `distress` how far the strain has closed them.
// `shade` dims the copies that fill out the crown. `since_fall` is 0.0 while it's on the tree.
pub data Sprite {
  blade: Blade,
  color: Rgb,
  sunlight: F32,
  openness: F32,
  distress: F32,
  phase: F32,
  shade: F32 = 1,
  since_fall: F32 = 0,
}

// The leaves on the tree, from far to near. Each has a darker copy on either side, behind it.
pub fn attached(shown: World) -> List<Sprite> {
  var far = List<Sprite>(), near = List<Sprite>()
  for k, life in shown.lives {
    if life.size == 0 { continue }
    sprite = sprite_of(shown, k, life)
    near.push(sprite)
    for side in [F32(-1), 1] {
      span = sprite.blade.span.rotate(direction(side * (0.8 + random(k + 7000) * 1.2))) * 1.15
      blade = Blade { stalk: sprite.blade.stalk + span * 0.25, span }
      far.push(Sprite { ..sprite, blade, phase: sprite.phase + side, shade: 0.42 + side * 0.12 })
    }
  }

  far + near
}

fn sprite_of(shown: World, k: Int, life: Life) -> Sprite {
  (blade, leaf) = (shown.anatomy.blades[k], shown.tree.leaves[k])
  openness = F32(leaf.opening) / 1000
  nearness_to_limit = F32(shown.tree.strain(leaf.junction)) / F32(leaf.limit)
  distress = smoothstep(0.8, 0.97, nearness_to_limit) * smoothstep(0.45, 0, openness)
  green = rgb(0.06, 0.3, 0.025)
    .mix(rgb(0.22, 0.42, 0.02), random(k))
    .mix(rgb(0.4, 0.7, 0.1), 1 - life.size)
  vigor = life.vigor + (random(k + 3000) - 0.5) * 0.2
  color = green
    .mix(rgb(0.2, 0.29, 0.24), distress * 0.85)
    .mix(rgb(0.72, 0.46, 0.04), smoothstep(0.75, 0.45, vigor) * life.size)
    .mix(rgb(0.42, 0.11, 0.025), smoothstep(0.4, 0.1, vigor) * life.size)
  drooping = blade.span.mix(vec2(0, 3), distress * 0.25 + (1 - life.vigor) * 0.3)
  span = drooping.normalize_or_zero() * (blade.span.length() * life.size)
  Sprite {
    blade: Blade { ..blade, span },
    color,
    sunlight: life.sunlight,
    openness,
    distress,
    phase: random(k + 5000) * 60,
  }
}

// The fallen leaves that are in the air or on the ground.
pub fn fallen(shown: World) -> List<Sprite> {
  var sprites = List<Sprite>()
  for k, life in shown.lives {
    seconds = F32(life.since_fall) * step_seconds
    if seconds > litter_seconds { continue }
    sprites.push(Sprite {
      blade: shown.anatomy.blades[k],
      color: rgb(0.36, 0.09, 0.02).mix(rgb(0.55, 0.24, 0.04), random(k)),
      sunlight: life.sunlight * 0.5,
      openness: 0,
      distress: 0.7,
      phase: random(k + 5000) * 60,
      since_fall: seconds + 0.001,
    })
  }

  sprites
}

pub fn Sprite.quad(self, light: Light) -> Quad {
  blade = if @since_fall > 0 { @tumbling(light) } else { @fluttering(light) }
  half = blade.span / 2
  Quad {
    center: blade.middle(),
    across: half,
    down: half.perpendicular() * mix(0.56, 0.28, @distress),
  }
}

fn Sprite.fluttering(self, light: Light) -> Blade {
  gust = sin(light.time * 0.8 - @blade.stalk.x * 0.07) * 0.08
  Blade {
    ..@blade,
    span: @blade.span.rotate(direction(gust + sin(light.time * 2.1 + @phase) * 0.07)),
  }
}

// It rocks from side to side on its way down, then lies on the grass and crumbles.
fn Sprite.tumbling(self, light: Light) -> Blade {
  (age, speed) = (@since_fall + light.since_step, falling_speed * (0.6 + fract(@phase) * 0.6))
  landing = (-fract(@phase * 7) * 1.2 - @blade.stalk.y) / speed
  time = min(age, landing)
  rocking = sin(time * 2.4 + @phase) * saturate(time)
  resting = direction(fract(@phase * 3) - 0.5) * @blade.span.length()
  span =
    @blade.span.rotate(direction(rocking)).mix(resting, smoothstep(landing - 1.5, landing, time))
  Blade {
    stalk: @blade.stalk + vec2(rocking * 2 + time * (fract(@phase * 5) * 3 - 1), time * speed),
    span: span * (0.85 * smoothstep(litter_seconds, litter_seconds - 12, age)),
  }
}

pub fn Sprite.color_at(self, uv: Vec2, light: Light) -> Rgba? {
  (along, across) = (uv.x, uv.y * 2 - 1)
  size = @blade.span.length()
  outline = max(sin(saturate(along * 1.1 - 0.11).pow(0.8) * 3.1415) * 0.9, 0.06 - along * 0.1)
  inside = light.coverage((across.abs() - outline) * size * 0.2)
  if inside == 0 { return none }

  detail = light.clarity(0.12)
  midrib = smoothstep(0.09, 0.02, across.abs())
  ribs = smoothstep(0.1, 0, (fract(along * 6 - across.abs() * 1.3) - 0.5).abs()) * detail
  surface = @color * (0.88 + across.sign() * 0.13 + along * 0.25 + max(midrib, ribs * 0.6) * 0.45)
  sunshine = rgb(1.25, 1.1, 0.7).mix(rgb(1.6, 0.8, 0.3), light.dusk) * @sunlight
  lit = surface * (light.ambient() * 0.5 + sunshine) * @shade
  @with_pores(lit, along, across, outline, light).with_alpha(inside)
}

// Up close, a pore shows between each two ribs, as a pair of lips that part.
fn Sprite.with_pores(self, color: Rgb, along: F32, across: F32, outline: F32, light: Light) -> Rgb {
  offset = vec2((fract(along * 6 - 0.05) - 0.5) / 0.27, (across.abs() - 0.4) / 0.15)
  shown = light.clarity(0.06) * smoothstep(0.6, 0.68, outline) * smoothstep(0.9, 1, @shade)
  lips = smoothstep(1, 0.85, offset.length())
  gap = smoothstep(1, 0.8, (offset / vec2(0.72, 0.07 + @openness * 0.55)).length())
  inner = (color * 0.15).mix(rgb(0.5, 0.9, 1), smoothstep(0, 0.15, @openness))
  color.mix(color * 0.55, lips * shown).mix(inner, gap * shown)
}
