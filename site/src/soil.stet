// The soil, as a grid of patches that each hold on to their water more tightly as they dry.
// Dryness runs from 0.0, which is soaked, to 1.0, which is parched.
import shading { Vec2, mix, saturate, smoothstep, vec2 }
import ./rub { Brush, Rub, million }

pub const columns = 80
pub const rows = 12
pub const patch_size: F32 = 3
const left_edge: F32 = -120

const middles: List<Vec2> = List.filled_by(columns * rows, index => {
  vec2(F32(index % columns) + 0.5, F32(index / columns) + 0.5) * patch_size + vec2(left_edge, 0)
})

// However much was done by hand, no more than this many millionths outlast a step.
const most_meddling = 1_200_000

// Someone has made a patch `meddling` millionths drier than the weather has, which slowly wears
// off.
pub data Patch { weathered: F32, meddling: Int = 0 }

pub fn Patch.dryness(self) -> F32 { saturate(@weathered + F32(@meddling) / million) }

// `level` is the dryness of ground that's been left alone, and `rain` runs from 0.0 to 1.0.
// `under_way` is the rub that the next stroke may carry on.
pub type Soil {
  pub readonly patches: List<Patch>,
  pub readonly level: F32,
  pub readonly rain: F32 = 0,
  under_way: Rub? = none,
}

pub fn Soil.new(level: F32) -> Soil {
  Soil { patches: List.filled(columns * rows, Patch { weathered: level }), level }
}

// The soil follows `drought` from the top down, and it rains while the soil is the drier of the
// two.
pub fn Soil.step(edit self, drought: F32, seconds: F32) {
  @rain = mix(@rain, smoothstep(0.02, 0.2, @level - drought), seconds)
  @level = mix(@level, drought, seconds / 6)
  for index, edit patch in @patches {
    depth = F32(index / columns) / F32(rows)
    pace = 1 / (2 + depth * 10.8)
    patch.weathered = mix(patch.weathered, drought * (1 - depth * 0.18), seconds * pace)
    patch.meddling =
      (F32(patch.meddling) * (1 - seconds / 60)).to_int_clamped(-most_meddling, most_meddling)
  }
}

// Carries on the rub that's under way with this brush, or else begins one. The patches at the sides
// and the bottom stand for all the ground beyond them, so they're left alone.
pub fn Soil.rub(edit self, brush: Brush, from: Vec2, to: Vec2) {
  var current = match @under_way.take() {
    some(last) if last.brush == brush => last
    else => Rub.new(brush, middles.size)
  }

  changes = current.extend(from, to, middles)
  @under_way = current
  for index, edit patch in @patches {
    (column, row) = (index % columns, index / columns)
    if column == 0 or column == columns - 1 or row == rows - 1 { continue }
    patch.meddling += changes[index]
  }
}

// Whatever is rubbed next adds to what this rub did.
pub fn Soil.end_rub(edit self) { @under_way = none }

// Where a place is in the grid, from (0, 0) at its top left to (1, 1).
pub fn grid_position(at: Vec2) -> Vec2 {
  (at - vec2(left_edge, 0)) / (vec2(F32(columns), F32(rows)) * patch_size)
}

pub fn Soil.dryness_at(self, at: Vec2) -> F32 {
  position = grid_position(at)
  column = (position.x * F32(columns)).to_int_clamped(0, columns - 1)
  row = (position.y * F32(rows)).to_int_clamped(0, rows - 1)
  @patches[row * columns + column].dryness()
}

// How hard a root here has to pull before it gets any water, in pascals.
pub fn Soil.strain_at(self, at: Vec2) -> F64 {
  50_000.0 + 3_000_000.0 * F64(@dryness_at(at)).powi(2)
}
