import shading
import ./helpers/counting { air_filled, breath_in_nl_a_step, count_dead, count_plugs }
import ./helpers/growing { dry_and_soak, grow, held_at, nick_across, scarred_tree, take_steps }
import ./parts { Leaf }
import ./rub { Brush }
import ./subject
import ./tools

test "in moist soil no vessel fails, even at noon" {
  set_time_limit(2m)
  var world = World.new(each(1, 2, 3), held_at(12, 0.15))
  grow(edit world, 12)
  expect air_filled(world).is_empty()

  // The odd leaf at the end of a narrow thread reaches its limit even so.
  expect world.tree.leaves.count(leaf => leaf.opening == 0) <= 2
}

test "the tree breathes by day, and not at night" {
  expect breath_in_nl_a_step(World.new(1, held_at(12, 0.15))) > 30_000_000
  expect breath_in_nl_a_step(World.new(1, held_at(0, 0.15))) == 0
}

test "rain dims the sun, and leaves a lit leaf little to lose" {
  var world = World.new(1, held_at(12, 0.3))
  world.weather = held_at(12, 0)
  grow(edit world, 3)
  expect world.soil.rain > 0.75

  // In fine weather these come to 1.0 and 85,000.
  expect world.lives.all(life => life.sunlight < 0.65)
  expect 0 < breath_in_nl_a_step(world) and world.tree.leaves.all(leaf => leaf.breath < 28_000)
}

test "a leaf that's shut against the strain withers slowly, though it isn't cut off" {
  var world = World.new(1, held_at(0, 0.15))
  body = world.anatomy
  leaves = List.filled_by(body.leaves.size, k => Leaf {
    ..body.leaves[k],
    limit: if k == 0 { -1 } else { 2_000_000 },
  })

  world.tree = Sap.new(body.places.size, body.pipes, body.roots, leaves)
  grow(edit world, 17)
  expect not world.lives[0].is_cut_off and world.lives[0].vigor.is_near(0.9, 0.001)
  expect world.lives[1..].all(life => life.vigor == 1)
}

// Cut off in the dark, a leaf keeps its water. So its pores are wide open when it falls at noon.
test "a leaf that has fallen breathes nothing" {
  set_time_limit(2m)
  var world = World.new(1, held_at(0, 0.5))

  // By now the crown is under too much strain to refill the nicks.
  grow(edit world, 5)
  nick_across(edit world)
  grow(edit world, 28)
  world.weather = held_at(12, 0.5)
  while world.lives.any(life => life.size > 0) and world.steps < 720 { world.step() }
  expect world.lives.all(life => life.size == 0) and breath_in_nl_a_step(world) > 10_000_000
  world.step()
  expect breath_in_nl_a_step(world) == 0
}

test "a drought breaks the wide vessels and bares the crown, and a wet night mends most of it" {
  set_time_limit(3m)
  var world = World.new(1, held_at(12, 0.75))
  grow(edit world, 51)
  (broken, vessels) = (air_filled(world), world.tree.pipes.filter(pipe => pipe.kind == :vessel))
  expect broken.size > 300
  expect broken.sum(pipe => Int(pipe.bore)) / broken.size
    > vessels.sum(pipe => Int(pipe.bore)) / vessels.size + 10
  expect world.lives.count(life => life.size == 0) > 50

  // Limbs that are cut off stay strained, so the last vessel fails some way into the night.
  world.weather = held_at(0, 0.1)
  grow(edit world, 120)
  expect air_filled(world).is_empty() and 0 < count_plugs(world) < broken.size / 2
  expect world.lives.all(life => life.size == 1 or life.is_cut_off)
}

// What's left at each junction once all that the last step recorded is undone.
fn unwound(world: World) -> List<Int> {
  var water = copy world.tree.water
  for root in world.tree.roots { water[root.junction] -= root.drawn }
  for leaf in world.tree.leaves { water[leaf.junction] += leaf.breath }
  for spill in world.spills { water[spill.junction] -= spill.amount }
  for pipe in world.tree.pipes {
    water[pipe.from] += pipe.carried
    water[pipe.to] -= pipe.carried
  }

  water
}

test "every junction is accounted for in the step where the first vessel fails" {
  var world = World.new(1)
  take_steps(edit world, 375)
  before = copy world.tree.water
  world.step()
  [failed] = air_filled(world) else panic("one vessel fails in step 376")
  expect world.spills.map(spill => (spill.junction, spill.amount))
    == [(failed.to, 10 * failed.bore * failed.bore)]
  expect unwound(world) == before
}

test "on a wet night, nicked vessels stay empty for 15 seconds, and then refill" {
  set_time_limit(2m)
  var world = World.new(1, held_at(0, 0))
  for index in 0..world.tree.pipes.size by 20 {
    if world.tree.pipes[index].kind == :vessel { world.nick(index) }
  }

  nicked = air_filled(world)
  grow(edit world, 15)
  expect nicked.size > 100 and air_filled(world) == nicked

  before = copy world.tree.water
  world.step()
  expect air_filled(world).size < nicked.size
  expect world.spills.size == nicked.size - air_filled(world).size and unwound(world) == before
  grow(edit world, 8)
  expect air_filled(world).is_empty()
}

// The first tree on a wet night, just after it's nicked right across the trunk at four heights.
fn severed_four_times() -> World {
  var world = World.new(1)
  world.weather = held_at(0, 0)
  grow(edit world, 20)
  for height in [F32(4), 9, 14, 19] { nick_across(edit world, height: height) }
  expect air_filled(world).size == 112
  world
}

test "a severed tree doesn't mend in a drought" {
  set_time_limit(3m)
  var world = severed_four_times()
  world.weather.set_drought(1)
  for _ in 0..40 * steps_per_second {
    world.step()
    expect world.spills.count(spill => spill.amount < 0) == 0
    expect world.lives.count(life => life.is_cut_off) == 949
  }
}

test "on a wet night, a severed tree mends from the roots up" {
  set_time_limit(3m)
  var world = severed_four_times()
  grow(edit world, 15)
  expect air_filled(world).size == 112
  for _ in 0..25 * steps_per_second {
    reached = supply.reached_junctions(world.tree)
    world.step()
    expect world.spills.all(spill => reached[spill.junction])
  }

  expect air_filled(world).is_empty()
}

test "a wet minute mends a tree that was parched for 20 seconds, but not for 70" {
  set_time_limit(3m)
  (seconds, is_mended) = each((20, true), (70, false))
  var world = World.new(1)
  world.weather = held_at(12, 1)
  grow(edit world, seconds)
  expect air_filled(world).size > 1000 and world.lives.all(life => life.is_cut_off)
  world.weather = held_at(0, 0)
  grow(edit world, 60)
  if is_mended {
    expect air_filled(world).is_empty() and count_plugs(world) == 0
    expect world.lives.all(life => life.size > 0 and not life.is_cut_off)

    // A bud takes eight seconds to grow.
    grow(edit world, 8)
    expect world.lives.all(life => life.size == 1)
  } else {
    expect count_plugs(world) > 1000 and world.lives.all(life => life.is_cut_off)
  }
}

test "but for plugs, a wet night would refill every vessel of a parched tree, with links or none" {
  set_time_limit(5m)
  var world = World.new(2, held_at(12, 1))
  tools.set_all_links(edit world, each(false, true))
  grow(edit world, 10)
  for index in 0..world.tree.pipes.size {
    if world.tree.pipes[index].kind == :vessel { world.nick(index) }
  }

  world.weather = held_at(0, 0)
  for _ in 0..150 {
    grow(edit world, 1)

    // This keeps every bubble short of its 60 seconds.
    for edit steps in world.since_change { steps = min(steps, 1000) }
  }

  expect air_filled(world).size == 0 and count_plugs(world) == 0
}

// A thread that stopped short of the roots could never refill once its links were cut.
test "in any tree, vessels alone join every junction to a root" (seed: u16) {
  set_time_limit(5m)
  body = Anatomy.new(seed)
  vessels = body.pipes.filter(pipe => pipe.kind == :vessel)
  expect not supply.reached_junctions(Sap.new(body.places.size, vessels, body.roots, [])).has(false)
}

test "closing pores protect the vessels" {
  set_time_limit(3m)
  var careful = World.new(1, held_at(12, 0.5)), careless = World.new(1, held_at(12, 0.5))
  body = careless.anatomy
  leaves = body.leaves.map(leaf => Leaf { ..leaf, limit: 30_000_000 })
  careless.tree = Sap.new(body.places.size, body.pipes, body.roots, leaves)
  grow(edit careful, 30)
  grow(edit careless, 30)
  expect air_filled(careful).size * 3 < air_filled(careless).size
}

test "the side of the crown that faces the sun breathes more" {
  (hour, sunny_side) = each((F32(7.5), F32(-1)), (F32(16.5), F32(1)))
  world = World.new(1, held_at(hour, 0.15))
  var sunny = 0, shaded = 0
  for k, leaf in world.tree.leaves {
    if world.anatomy.blades[k].middle().x * sunny_side > 0 {
      sunny += leaf.breath
    } else {
      shaded += leaf.breath
    }
  }

  expect sunny > shaded * 5 / 4
}

// The ledger would cut the flows short sooner than overdraw a junction, so this shows that the
// solver stays far from asking it to.
test "through wild weather and careless hands, the strain stays within reason" {
  set_time_limit(5m)
  var world = World.new(7), rng = random.new(7)
  for _ in 0..60 {
    world.weather = held_at(F32(rng.below(24)), F32(rng.below(2)))
    at = shading.vec2(F32(rng.between(-60, 60)), 10)
    world.soil.rub(Brush { radius: 20, drying: F32(rng.between(-1, 1)) }, at, at)
    world.soil.end_rub()
    for _ in 0..30 {
      index = rng.below(world.tree.pipes.size)
      if world.tree.pipes[index].kind == :vessel {
        world.nick(index)
      } else {
        world.set_link(index, rng.chance(0.5))
      }
    }

    grow(edit world, 2)
    expect world.tree.water.all(amount => -1_000_000 < sap.brim - amount < 4_000_000)
  }
}

// When a nick mends, the parched crown pulls more through one junction in a step than it can hold.
test "a rush of water through a mended nick makes no strain of its own" {
  set_time_limit(3m)
  var world = World.new(124, held_at(12, 0))
  tools.set_all_links(edit world, true)
  nick_across(edit world, height: -1, left: -30, right: 30)
  while world.tree.pipes.all(pipe => pipe.carried <= sap.brim) {
    expect world.steps < 900
    if world.steps == 400 { world.weather = held_at(0, 0) }
    world.step()
  }

  // No leaf pulls past 2.4 MPa, and only a failing vessel pushes.
  expect world.tree.water.all(amount => -200_000 < sap.brim - amount < 2_500_000)
}

// The ledger checks a new tree as it takes it in, and would panic at one that it can't hold.
test "any seed grows a tree that works" (seed: u16) {
  set_time_limit(5m)
  var world = World.new(seed, held_at(12, 0.15))
  world.step()
  expect breath_in_nl_a_step(world) > 20_000_000 and not world.lives.any(life => life.is_cut_off)
}

// How much of a leaf's water its lit routes trace back to roots that are drawing, from 0.0 to 1.0.
fn share_from_soil(world: World, leaf: Leaf) -> F32 {
  var given = List.filled(world.tree.water.size, F32(0))
  for k, share in supply.shares_of(world.tree, leaf.junction) {
    pipe = world.tree.pipes[k]
    given[pipe.from] += share * F32(pipe.carried).sign()
    given[pipe.to] -= share * F32(pipe.carried).sign()
  }

  var total: F32 = 0
  for root in world.tree.roots {
    if root.drawn > 0 { total += given[root.junction] }
  }

  total
}

test "when the first tree is planted, each leaf is fed from the soil" {
  set_time_limit(5m)
  world = World.new(1)
  expect world.tree.leaves.all(leaf => leaf.breath > 0 and share_from_soil(world, leaf) > 0.9)
}

type Notch = Int where 0 <= it < 144
type DayNotch = Int where 48 <= it <= 96
type Percent = Int where 0 <= it <= 100
type MoistPercent = Int where 0 <= it <= 25

test "any tree that's planted by day in moist soil is already drawing on it" (
  seed: u16,
  notch: DayNotch,
  percent: MoistPercent,
) {
  set_time_limit(5m)
  world = World.new(seed, held_at(F32(notch) / 6, F32(percent) / 100))
  expect world.tree.roots.all(root => root.drawn > 0)

  // Some trees have a narrow thread whose leaves are at their limit, even in moist soil.
  expect world.tree.leaves.count(leaf => leaf.breath == 0) * 20 < world.tree.leaves.size

  // Tracing is slow, so this takes a few leaves from all over the crown.
  for k in notch % 48..world.tree.leaves.size by 96 {
    leaf = world.tree.leaves[k]
    if leaf.breath > 0 { expect share_from_soil(world, leaf) > 0.9 }
  }
}

test "in any weather, a tree is planted with no air, plugs or fallen leaves" (
  seed: u16,
  notch: Notch,
  percent: Percent,
) {
  set_time_limit(5m)
  world = World.new(seed, held_at(F32(notch) / 6, F32(percent) / 100))
  expect air_filled(world).is_empty() and count_plugs(world) == 0
  expect world.lives.all(life => life.size == 1)
}

// The first tree on a night that's too dry for any refill, and too damp for any failure.
fn on_a_still_night() -> World {
  var world = World.new(1)
  world.weather = held_at(0, 0.5)
  grow(edit world, 60)
  world
}

test "a nicked vessel is plugged after 60 seconds, and no nick or soaking changes that" {
  set_time_limit(3m)
  var world = on_a_still_night()
  tools.set_all_links(edit world, true)
  :vessel(index) = subject.first(world) else panic("the lens starts on a vessel")
  limits = limits_of(world)
  world.nick(index)
  grow(edit world, 30)

  // A second nick doesn't start the clock over.
  world.nick(index)
  grow(edit world, 30)
  expect (air_filled(world).size, count_plugs(world)) == (1, 0) and limits_of(world) < limits
  before = copy world.tree.water
  world.step()
  expect (air_filled(world).size, count_plugs(world)) == (0, 1) and limits_of(world) == limits
  expect world.spills.is_empty() and unwound(world) == before

  world.nick(index)
  world.weather = held_at(0, 0)
  grow(edit world, 60)
  expect world.tree.pipes[index].state == :plugged and world.tree.pipes[index].carried == 0
}

fn limits_of(world: World) -> List<Int> {
  exposed = air.exposed_junctions(world.tree)
  world.tree.pipes.map(pipe => air.limit_of(pipe, exposed))
}

test "the 60 seconds have to be on end" {
  set_time_limit(3m)
  var world = on_a_still_night()
  :vessel(index) = subject.first(world) else panic("the lens starts on a vessel")
  for _ in 0..2 {
    world.nick(index)
    grow(edit world, 45)
    expect air_filled(world).size == 1
    world.weather = held_at(0, 0)
    grow(edit world, 14)
    expect world.tree.pipes[index].state == :water
    world.weather = held_at(0, 0.5)
    grow(edit world, 30)
  }
}

test "a tree that's nicked right across is plugged in 60 seconds, and dead in 90" {
  set_time_limit(3m)
  var world = on_a_still_night()
  nick_across(edit world)
  grow(edit world, 61)
  expect count_plugs(world) == 28
  world.weather = held_at(0, 0)
  grow(edit world, 28)
  expect count_dead(world) == 0 and world.died_at is none
  grow(edit world, 2)
  died_at = world.died_at else panic("it's dead")
  expect count_dead(world) == 949 and 149 * 20 <= died_at <= 151 * 20

  // Its wood still lets air in, and refills.
  nick_across(edit world, height: 4)
  expect air_filled(world).size == 28
  grow(edit world, 25)
  expect air_filled(world).is_empty() and count_plugs(world) == 28 and world.died_at == died_at
}

test "a long drought leaves scars, which new links go round but don't undo" {
  set_time_limit(5m)
  scarred = scarred_tree()
  expect air_filled(scarred).is_empty() and scarred.died_at is none
  expect 550 <= count_plugs(scarred) <= 950 and 350 <= count_dead(scarred) <= 700

  var linked = copy scarred
  tools.set_all_links(edit linked, true)
  linked.weather = held_at(12, 0)
  grow(edit linked, 60)
  expect linked.lives.any(life => life.is_dead() and not life.is_cut_off)
  for k, pipe in scarred.tree.pipes {
    if pipe.state == :plugged { expect linked.tree.pipes[k] == pipe }
  }

  for k, life in scarred.lives {
    if life.is_dead() {
      expect linked.lives[k].size == 0 and linked.tree.leaves[k].breath == 0
    }
  }
}

// These two are the answers to the guide's experiments with lasting harm.
test "the tree fully recovers from 30 seconds at 100%, but not from 50" {
  set_time_limit(5m)
  seconds = each(30, 50)
  var world = World.new(1)
  dry_and_soak(edit world, 1, seconds)
  expect (count_plugs(world) > 0, count_dead(world) > 0) == (seconds == 50, seconds == 50)
}

test "a drought like the first adds little to its scars, but a worse one kills" {
  set_time_limit(5m)
  scarred = scarred_tree()
  var same = copy scarred, worse = copy scarred
  dry_and_soak(edit same, 0.65, 120)
  expect same.died_at is none and count_plugs(same) < count_plugs(scarred) + 50
  dry_and_soak(edit worse, 0.9, 120)
  expect worse.died_at is not none
}

// This tree has an even number of leaves, so that just half can be dead.
test "a living tree is spent from 15 minutes on, and only if more than half of its leaves are dead" {
  var world = World.new(5, held_at(0, 0))
  half = world.lives.size / 2
  expect half * 2 == world.lives.size
  for (steps, dead, is_spent) in [
    (18_000, half, false),
    (17_999, half + 1, false),
    (18_000, half + 1, true),
    (1_000_000, half + 1, true),
  ] {
    world.steps = steps
    for k in 0..dead { world.lives[k].size = 0 }
    expect world.is_spent() == is_spent
  }

  // A leaf that has only fallen may yet bud.
  world.lives[0].since_fall = 0
  expect not world.is_spent()
}
