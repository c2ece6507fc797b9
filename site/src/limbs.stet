// The shape of a tree. Tips are scattered through the crown and the soil, and each limb heads for
// its share of them and then forks. The trunk stands on (0, 0), and y runs down.
import math { tau }
import random { Rng }
import shading { Vec2, direction, mix, sin, smoothstep, vec2 }

pub const trunk_threads = 28
const collar_width: F32 = 17.5
const trunk_top = vec2(0.8, -21)

// A limb is a bundle of threads, each of which is a chain of vessels. It follows a Bézier curve.
// Its threads go on from `parent_threads` of its parent's, starting with `first_parent_thread`.
pub data Limb {
  curve: [Vec2; 4],
  start_width: F32,
  end_width: F32,
  threads: Int,
  parent: Int? = none,
  first_parent_thread: Int = 0,
  parent_threads: Int = trunk_threads,
}

// The usual bore of a vessel in a bundle of this size. Twigs have the narrowest.
pub fn typical_bore(threads: Int) -> F32 { 52 + 40 * (F32(threads) / F32(trunk_threads)).sqrt() }

fn width_for(threads: Int) -> F32 { F32(threads) * typical_bore(threads) * 0.0054 }

// `along` runs from 0.0 at the limb's start to 1.0 at its end.
pub fn Limb.middle(self, along: F32) -> Vec2 {
  [a, b, c, d] = @curve
  between = b.mix(c, along)
  a.mix(b, along).mix(between, along).mix(between.mix(c.mix(d, along), along), along)
}

pub fn Limb.heading(self, along: F32) -> Vec2 {
  (@middle(along + 0.01) - @middle(along - 0.01)).normalize_or_zero()
}

pub fn Limb.width(self, along: F32) -> F32 {
  mix(@start_width, @end_width, smoothstep(-0.3, 0.9, along))
}

pub fn Limb.length(self) -> F32 { (@curve[3] - @curve[0]).length() }

// `across` runs from 0.0 at one side of the limb to 1.0 at the other.
pub fn Limb.place(self, along: F32, across: F32) -> Vec2 {
  @middle(along) + @heading(along).perpendicular() * ((across - 0.5) * @width(along))
}

// The trunk and its branches. Each limb comes after its parent.
pub fn crown(edit rng: Rng) -> List<Limb> {
  lobes = F32(rng.float()) * tau
  tips = scatter(edit rng, 215, vec2(0, -49), vec2(53, 31), lobes)
    .filter(tip => (tip - trunk_top).length() > 19 and tip.y < -26)
  curve = [vec2(0, 0), vec2(0, -7), trunk_top + vec2(-0.5, 7), trunk_top]
  trunk = Limb {
    curve,
    start_width: collar_width,
    end_width: width_for(trunk_threads),
    threads: trunk_threads,
  }

  spread(trunk, tips, edit rng)
}

// The roots, which start from a stump just under the trunk.
pub fn roots(edit rng: Rng) -> List<Limb> {
  lobes = F32(rng.float()) * tau
  tips = scatter(edit rng, 250, vec2(0, 3), vec2(58, 26), lobes)
    .filter(tip => tip.y > 5 and tip.length() > 20)
  curve = [vec2(0, 0), vec2(0, 0.7), vec2(0, 1.4), vec2(0, 2.1)]
  stump = Limb { curve, start_width: collar_width, end_width: 22, threads: trunk_threads }
  spread(stump, tips, edit rng)
}

// Points that cover a lobed oval evenly, as the seeds of a sunflower do, and are then jostled.
fn scatter(edit rng: Rng, count: Size, center: Vec2, radii: Vec2, lobes: F32) -> List<Vec2> {
  List.filled_by(count, k => {
    angle = F32(k) * 2.39996 + lobes
    outline = 0.94 + 0.05 * sin(angle * 7 + lobes) + 0.04 * sin(angle * 3 - lobes * 2)
    jostle = vec2(F32(rng.float()) - 0.5, F32(rng.float()) - 0.5) * 2
    center + direction(angle) * radii * ((F32(k) / F32(count)).sqrt() * outline) + jostle
  })
}

fn spread(stem: Limb, tips: [Vec2], edit rng: Rng) -> List<Limb> {
  // A limb that feeds n tips has n to this power of threads, from one at a tip to all in the stem.
  thinning = F32(trunk_threads).ln() / F32(tips.size).ln()
  var limbs: List<Limb> = [stem]
  fork(edit limbs, 0, tips, thinning, edit rng)
  limbs
}

// Shares a limb's tips and threads between two new limbs, and so on out to the tips.
fn fork(edit limbs: List<Limb>, index: Int, tips: [Vec2], thinning: F32, edit rng: Rng) {
  if tips.size < 2 { return }
  parent = limbs[index]
  end = parent.middle(1)
  ahead = middle_of(tips) - end
  fan = tips.sorted_by(tip => ahead.cross(tip - end).atan2(ahead.dot(tip - end)))
  split = (F32(fan.size) * (0.33 + F32(rng.float()) * 0.34)).round().to_int_clamped(1, fan.size - 1)
  (left, right) = (threads_for(split, thinning), threads_for(fan.size - split, thinning))
  seam = (parent.threads * left / (left + right)).clamp(1, parent.threads - 1)

  limbs.push(parent.child(index, 0, seam, left, fan[..split], edit rng))
  fork(edit limbs, limbs.size - 1, fan[..split], thinning, edit rng)
  limbs.push(parent.child(index, seam, parent.threads, right, fan[split..], edit rng))
  fork(edit limbs, limbs.size - 1, fan[split..], thinning, edit rng)
}

fn middle_of(points: [Vec2]) -> Vec2 {
  var sum = Vec2.zero()
  for point in points { sum += point }
  sum / F32(points.size)
}

fn threads_for(tips: Int, thinning: F32) -> Int { F32(tips).pow(thinning).ceil().to_int_clamped() }

// A limb that takes over the threads `from..to`, and bends toward the middle of its tips.
fn Limb.child(
  self,
  index: Int,
  from: Int,
  to: Int,
  threads: Int,
  tips: [Vec2],
  edit rng: Rng,
) -> Limb {
  start = @place(1, F32(from + to) / F32(2 * @threads))
  reach = (middle_of(tips) - start) * (if tips.size == 1 { 1 } else { 0.4 })
  last_stretch = reach.rotate(direction((F32(rng.float()) - 0.5) * 1.1)) * 0.36
  curve = [
    start,
    start + @heading(1) * (reach.length() * 0.3),
    start + reach - last_stretch,
    start + reach,
  ]

  Limb {
    curve,
    start_width: @width(1) * F32(to - from) / F32(@threads),
    end_width: width_for(threads),
    threads,
    parent: index,
    first_parent_thread: from,
    parent_threads: to - from,
  }
}
