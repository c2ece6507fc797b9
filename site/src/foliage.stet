// The life of the leaves: how they shade each other, work their pores, wither, and grow back or
// die.
import shading { Vec2, mix, saturate, smoothstep }
import ./anatomy { Blade }
import ./parts { Leaf, Opening }
import ./rules
import ./timing { step_seconds, steps_per_second }

// Sunbeams are this wide, and each leaf in a beam lets this much of it through.
const beam_width: F32 = 2
const beam_count = 120
const translucency: F32 = 0.87

// A leaf starts to narrow its pores when the strain is this many pascals short of its limit.
const warning_strain: F32 = 450_000

// What a wide-open leaf in full sun loses in a step, in nanoliters.
const greatest_thirst: F32 = 85_000

// A leaf is dead once it has lain fallen for this long.
const dying_steps = 60 * steps_per_second

// How one leaf is doing. `sunlight`, `vigor` and `size` run from 0.0 to 1.0. It falls when its
// vigor is gone, and its size is then 0.0 until it buds again. `since_fall` is in steps, and starts
// as long ago.
pub data Life {
  sunlight: F32 = 0,
  vigor: F32 = 1,
  size: F32 = 1,
  since_fall: Int = 1_000_000,
  is_cut_off: Bool = false,
} where 0 <= size <= 1

pub fn Life.is_dead(self) -> Bool {
  claim result == (@size == 0 and @since_fall >= rules.fall_before_death)

  @size == 0 and @since_fall >= dying_steps
}

// For each blade, the share of the sun's light that gets past those in front of it.
pub fn exposures(blades: [Blade], lives: [Life], sunward: Vec2) -> List<F32> {
  depths = blades.map(blade => -blade.middle().dot(sunward))
  var beams = List.filled(beam_count, F32(1)), shares = List.filled(blades.size, F32(0))
  for k in List.filled_by(blades.size, k => k).sorted_by(k => depths[k]) {
    offset = blades[k].middle().cross(sunward) / beam_width
    beam = (offset + F32(beam_count / 2)).to_int_clamped(0, beam_count - 1)
    shares[k] = beams[beam]
    beams[beam] *= mix(1, translucency, lives[k].size)
  }

  shares
}

// Pores open slowly for light, and narrow as the strain nears the leaf's limit.
pub fn Life.wanted_opening(self, leaf: Leaf, strain: Int, seconds: F32) -> Opening {
  if @size == 0 { return 0 }
  ease = mix(0.3, 1, saturate(F32(leaf.limit - strain) / warning_strain))
  goal = smoothstep(0.02, 0.3, @sunlight) * ease * @size * 1000
  now = F32(leaf.opening)
  goal.clamp(now - 800 * seconds, now + 250 * seconds).round().to_int_clamped(0, 1000)
}

// The sun warms a leaf, which then loses more. In the rain, the air is too damp to take much.
pub fn Life.thirst(self, rain: F32) -> F64 {
  F64(greatest_thirst * mix(0.3, 1, @sunlight) * mix(1, 0.25, rain))
}

// A leaf that's cut off withers quickly. One that's only shut against the strain lasts far longer.
pub fn Life.age(edit self, is_overstrained: Bool) {
  claim if old @is_dead() { @is_dead() }
  claim if @size == 0 {
    @since_fall == if old @size == 0 { old @since_fall + 1 } else { 0 }
  }

  @since_fall += 1
  if @is_dead() { return }
  if not @is_cut_off and not is_overstrained {
    @vigor = min(@vigor + step_seconds / 15, 1)
    if @vigor > 0.4 { @size = min(@size + step_seconds / 8, 1) }
    return
  }

  @vigor = max(@vigor - step_seconds / (if @is_cut_off { 30 } else { 170 }), 0)
  if @vigor == 0 and @size > 0 { (@size, @since_fall) = (0, 0) }
}
