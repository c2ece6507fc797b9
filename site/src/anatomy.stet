// Fills a tree's limbs with junctions, vessels and cross-links, and puts roots and leaves on them.
import random { Rng }
import shading { Vec2, direction }
import ./bore { megapascal }
import ./limbs { Limb, trunk_threads }
import ./parts { Leaf, Pipe, Root }
import ./sap { Sap }

const vessel_length: F32 = 1.55
const longest_link: F32 = 1.25
const share_of_links_open = 0.3

// Where a leaf is drawn. `span` reaches from its stalk to its tip.
pub data Blade { stalk: Vec2, span: Vec2 }

pub fn Blade.middle(self) -> Vec2 { @stalk + @span * 0.5 }

// `places` has an item for each junction, and `blades` for each leaf. A junction always has a
// higher number than those between it and the foot of the trunk.
pub data Anatomy {
  places: List<Vec2> = [],
  pipes: List<Pipe> = [],
  roots: List<Root> = [],
  leaves: List<Leaf> = [],
  blades: List<Blade> = [],
}

pub fn Anatomy.new(seed: Int) -> Anatomy {
  var rng = random.new(seed), tree = Anatomy {}
  (crown, roots) = (limbs.crown(edit rng), limbs.roots(edit rng))
  collar = tree.add_ring(crown[0], 0, 0, edit rng)
  tree.add_limbs(crown, collar, false, edit rng)

  // The roots head down, so their threads are counted from the other side.
  tree.add_limbs(roots, collar.reversed(), true, edit rng)
  for _ in 0..5 { tree.smooth() }

  // Threads that have drawn apart at a fork can't be linked.
  tree.pipes = tree.pipes.filter(
    pipe => pipe.kind == :vessel
      or (tree.places[pipe.from] - tree.places[pipe.to]).length() < longest_link
  )
  for k, edit blade in tree.blades { blade.stalk = tree.places[tree.leaves[k].junction] }
  tree
}

pub fn Anatomy.filled_with_sap(self) -> Sap { Sap.new(@places.size, @pipes, @roots, @leaves) }

fn Anatomy.add_limbs(edit self, all: [Limb], collar: [Size], is_root: Bool, edit rng: Rng) {
  var last_rings = List<List<Size>>()
  for limb in all {
    below = if limb.parent is some(parent) { last_rings[parent][..] } else { collar }
    starts = List.filled_by(
      limb.threads,
      thread => below[limb.first_parent_thread + thread * limb.parent_threads / limb.threads],
    )
    last_rings.push(@add_limb(limb, starts, is_root, edit rng))
  }
}

// Runs a thread along the limb from each of `starts`, and returns the junctions where they end.
fn Anatomy.add_limb(
  edit self,
  limb: Limb,
  starts: [Size],
  is_root: Bool,
  edit rng: Rng,
) -> List<Size> {
  // Each thread keeps about the same bore all along a limb. Thick limbs have more variety.
  variety = 0.2 + 0.55 * min(F32(limb.threads) / 6, 1)
  bores = starts.map(_ => limbs.typical_bore(limb.threads) * around_one(variety, edit rng))
  rings = (limb.length() / vessel_length).round().to_int_clamped(1, 100)
  var inner: List<Size> = starts
  for ring in 1..=rings {
    along = F32(ring) / F32(rings)
    outer = @add_ring(
      limb,
      along,
      if ring < rings { 0.55 / F32(rings) } else { 0.15 / F32(rings) },
      edit rng,
    )
    for thread, typical in bores {
      (from, to) = if is_root {
        (outer[thread], inner[thread])
      } else {
        (inner[thread], outer[thread])
      }

      bore = (typical * around_one(0.14, edit rng)).to_int_clamped(20, 140)
      @pipes.push(Pipe { kind: :vessel, from, to, bore, state: :water })
    }

    if limb.threads == 1 and is_root { @roots.push(Root { junction: outer[0] }) }
    if limb.threads == 1 and not is_root {
      @add_leaves(outer[0], limb.heading(along), if ring == rings { 3 } else { 1 }, edit rng)
    }

    inner = outer
  }

  inner
}

// Adds a row of junctions across a limb, with a place for a cross-link between each two. They're
// staggered, since the vessels in real wood don't all end together.
fn Anatomy.add_ring(edit self, limb: Limb, along: F32, stagger: F32, edit rng: Rng) -> List<Size> {
  var ring = List<Size>()
  for thread in 0..limb.threads {
    to = @places.size
    across = (F32(thread) + 0.5) / F32(limb.threads)
    @places.push(limb.place(along + (F32(rng.float()) - 0.5) * stagger, across))
    if ring.last() is some(from) {
      state: parts.State = if rng.chance(share_of_links_open) { :water } else { :cut }
      @pipes.push(Pipe { kind: :cross_link, from, to, bore: 70, state })
    }

    ring.push(to)
  }

  ring
}

fn Anatomy.add_leaves(edit self, junction: Size, heading: Vec2, count: Int, edit rng: Rng) {
  for k in 0..count {
    // Three leaves fan out from a tip, and single ones take turns to lean left and right.
    side = if count == 1 { F32(junction % 2) * 2 - 1 } else { F32(k) - 1 }
    turn = direction(side * around_one(0.6, edit rng) + around_one(0.5, edit rng) - 1)
    span = heading.rotate(turn) * (3.3 * around_one(0.4, edit rng))
    @blades.push(Blade { stalk: @places[junction], span })
    @leaves.push(Leaf { junction, limit: rng.between(19 * megapascal / 10, 24 * megapascal / 10) })
  }
}

// Eases each junction toward the junctions before and after it, which rounds off the forks.
fn Anatomy.smooth(edit self) {
  var before: List<Vec2?> = @places.map(_ => none), after: List<Vec2?> = @places.map(_ => none)
  for pipe in @pipes {
    if pipe.kind != :vessel { continue }
    before[pipe.to] = @places[pipe.from].mix(before[pipe.to] else @places[pipe.from], 0.5)
    after[pipe.from] = @places[pipe.to].mix(after[pipe.from] else @places[pipe.to], 0.5)
  }

  for junction, edit place in @places {
    (some(a), some(b)) = (before[junction], after[junction]) else continue

    // It only moves sideways, so that the junctions stay staggered.
    sideways = (b - a).normalize_or_zero().perpendicular()
    place += sideways * (sideways.dot(a - place) * 0.5)
  }
}

fn around_one(range: F32, edit rng: Rng) -> F32 { 1 + (F32(rng.float()) - 0.5) * range }
