// Fills a tree's limbs with junctions, vessels and cross-links, and puts roots and leaves on them.
import random { Rng }
import shading { Vec2, direction }
import ./bore { Bore, megapascal }
import ./geometry { distance_to_line }
import ./limbs { Limb }
import ./parts { Leaf, Pipe, Root }
import ./sap { Sap }

const vessel_length: F32 = 1.55
const longest_link: F32 = 1.25
const share_of_links_open = 0.3

// Where a leaf is drawn. `span` reaches from its stalk to its tip.
pub data Blade { stalk: Vec2, span: Vec2 }

pub fn Blade.middle(self) -> Vec2 { @stalk + @span * 0.5 }

// `places` has an item for each junction, and `blades` for each leaf. A junction always has a
// higher number than those between it and the foot of the trunk.
pub data Anatomy {
  places: List<Vec2> = [],
  pipes: List<Pipe> = [],
  roots: List<Root> = [],
  leaves: List<Leaf> = [],
  blades: List<Blade> = [],
}

pub fn Anatomy.new(seed: Int) -> Anatomy {
  var rng = random.new(seed), tree = Anatomy {}
  (crown, roots) = (limbs.crown(edit rng), limbs.roots(edit rng))
  collar = tree.add_ring(crown[0], 0, 0.03, edit rng)
    .map(junction => Tip { junction, gauge: random_gauge(edit rng) })
  tree.add_limbs(crown, collar, false, edit rng)

  // The roots head down, so their threads are counted from the other side.
  tree.add_limbs(roots, collar.reversed(), true, edit rng)
  for _ in 0..5 { tree.smooth() }

  // Threads that have drawn apart at a fork can't be linked.
  tree.pipes = tree.pipes.filter(
    pipe => pipe.kind == :vessel
      or (tree.places[pipe.from] - tree.places[pipe.to]).length() < longest_link
  )
  for k, edit blade in tree.blades { blade.stalk = tree.places[tree.leaves[k].junction] }
  tree
}

pub fn Anatomy.filled_with_sap(self) -> Sap { Sap.new(@places.size, @pipes, @roots, @leaves) }

// ## Finding things

pub fn Anatomy.middle_of(self, pipe: Pipe) -> Vec2 { @places[pipe.from].mix(@places[pipe.to], 0.5) }

// The nearest vessel to a place, if any is within reach.
pub fn Anatomy.vessel_near(self, at: Vec2, reach: F32) -> Size? {
  var nearest: Size? = none, least = reach
  for index, pipe in @pipes {
    if pipe.kind != :vessel { continue }
    distance = distance_to_line(at, @places[pipe.from], @places[pipe.to])
    if distance < least { (nearest, least) = (index, distance) }
  }

  nearest
}

// ## Growing

// The growing end of a thread. `gauge` runs from -0.5 for a narrow thread to 0.5 for a wide one.
data Tip { junction: Size, gauge: F32 }

fn Anatomy.add_limbs(edit self, all: [Limb], collar: [Tip], is_root: Bool, edit rng: Rng) {
  var ends = List<List<Tip>>()
  for limb in all {
    below = if limb.parent is some(parent) { ends[parent][..] } else { collar }
    var tips = List.filled_by(
      limb.threads,
      thread => below[limb.first_parent_thread + thread * limb.parent_threads / limb.threads],
    )
    @add_limb(limb, edit tips, is_root, edit rng)
    ends.push(tips)
  }
}

// Runs each thread on to the end of the limb.
fn Anatomy.add_limb(edit self, limb: Limb, edit tips: [Tip], is_root: Bool, edit rng: Rng) {
  rings = (limb.length() / vessel_length).round().to_int_clamped(1, 100)
  for ring in 1..=rings {
    along = F32(ring) / F32(rings)
    stagger = (if ring < rings { 0.55 } else { 0.15 }) / F32(rings)
    junctions = @add_ring(limb, along, stagger, edit rng)
    for thread, edit tip in tips {
      next = junctions[thread]
      (from, to) = if is_root { (next, tip.junction) } else { (tip.junction, next) }
      @pipes.push(Pipe {
        kind: :vessel,
        from,
        to,
        bore: tip.next_bore(limb, edit rng),
        state: :water,
      })

      tip.junction = next
    }

    if limb.threads > 1 { continue }
    if is_root {
      @roots.push(Root { junction: junctions[0] })
    } else {
      @add_leaves(junctions[0], limb.heading(along), if ring == rings { 3 } else { 1 }, edit rng)
    }
  }
}

// A thread keeps about the same bore for a dozen vessels or so. Thick limbs have the most variety.
fn Tip.next_bore(edit self, limb: Limb, edit rng: Rng) -> Bore {
  if rng.chance(0.08) { @gauge = random_gauge(edit rng) }
  variety = 0.2 + 0.6 * min(F32(limb.threads) / 6, 1)
  typical = limbs.typical_bore(limb.threads) * (1 + @gauge * variety)
  (typical * around_one(0.1, edit rng)).to_int_clamped(20, 140)
}

fn random_gauge(edit rng: Rng) -> F32 { F32(rng.float()) - 0.5 }

// Adds a row of junctions across a limb, with a place for a cross-link between each two. They're
// staggered, since the vessels in real wood don't all end together.
fn Anatomy.add_ring(edit self, limb: Limb, along: F32, stagger: F32, edit rng: Rng) -> List<Size> {
  var ring = List<Size>()
  for thread in 0..limb.threads {
    to = @places.size
    across = (F32(thread) + 0.5) / F32(limb.threads)
    @places.push(limb.place(along + (F32(rng.float()) - 0.5) * stagger, across))
    if ring.last() is some(from) {
      state: parts.State = if rng.chance(share_of_links_open) { :water } else { :cut }
      @pipes.push(Pipe { kind: :cross_link, from, to, bore: 70, state })
    }

    ring.push(to)
  }

  ring
}

fn Anatomy.add_leaves(edit self, junction: Size, heading: Vec2, count: Int, edit rng: Rng) {
  for k in 0..count {
    // Three leaves fan out from a tip, and single ones take turns to lean left and right.
    side = if count == 1 { F32(junction % 2) * 2 - 1 } else { F32(k) - 1 }
    turn = direction(side * around_one(0.6, edit rng) + around_one(0.5, edit rng) - 1)
    span = heading.rotate(turn) * (3.3 * around_one(0.4, edit rng))
    @blades.push(Blade { stalk: @places[junction], span })
    @leaves.push(Leaf { junction, limit: rng.between(19 * megapascal / 10, 24 * megapascal / 10) })
  }
}

// Eases each junction toward the junctions before and after it, which rounds off the forks.
fn Anatomy.smooth(edit self) {
  var before: List<Vec2?> = @places.map(_ => none), after: List<Vec2?> = @places.map(_ => none)
  for pipe in @pipes {
    if pipe.kind != :vessel { continue }
    before[pipe.to] = @places[pipe.from].mix(before[pipe.to] else @places[pipe.from], 0.5)
    after[pipe.from] = @places[pipe.to].mix(after[pipe.from] else @places[pipe.to], 0.5)
  }

  for junction, edit place in @places {
    (some(a), some(b)) = (before[junction], after[junction]) else continue

    // It only moves sideways, so that the junctions stay staggered.
    sideways = (b - a).normalize_or_zero().perpendicular()
    place += sideways * (sideways.dot(a - place) * 0.5)
  }
}

fn around_one(range: F32, edit rng: Rng) -> F32 { 1 + (F32(rng.float()) - 0.5) * range }
