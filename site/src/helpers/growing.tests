// Helpers for tests that grow a tree without the page.
import shading { vec2 }
import ../tools { Stroke }
import ../weather { Weather }
import ../world { World }

// Weather with both boxes unticked.
pub fn held_at(hour: F32, drought: F32) -> Weather {
  Weather { hour, drought, is_sun_moving: false, are_seasons_turning: false }
}

pub fn take_steps(edit world: World, steps: Int) {
  for _ in 0..steps { world.step() }
}

pub fn grow(edit world: World, seconds: Int) { take_steps(edit world, seconds * 20) }

// A level nick, which goes right across the trunk unless it's given a nearer end.
pub fn nick_across(edit world: World, height: F32 = 10, left: F32 = -20, right: F32 = 20) {
  (from, to) = (vec2(left, -height), vec2(right, -height))
  Stroke { tool: :nick, from, to, radius: 1 }.apply(edit world)
}

// Holds a drought at noon, and then soaks the tree until nothing more will mend.
pub fn dry_and_soak(edit world: World, drought: F32, seconds: Int) {
  world.weather = held_at(12, drought)
  grow(edit world, seconds)
  world.weather = held_at(0, 0)
  grow(edit world, 100)
}

// The first tree, after two minutes of a drought at noon and then a wet night.
pub fn scarred_tree() -> World {
  var world = World.new(1)
  dry_and_soak(edit world, 0.65, 120)
  world
}
