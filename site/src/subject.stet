// The vessel or the leaf that the lens is on, and what there is to say about it.
import shading { Vec2 }
import ./air
import ./bore { megapascal }
import ./timing { steps_per_second }
import ./world { World }

pub type Subject = vessel(index: Size) | leaf(index: Size)

// The wood is drawn over the leaves, so it's found first.
pub fn near(shown: World, at: Vec2) -> Subject? {
  if shown.anatomy.vessel_near(at, 0.4) is some(index) { return :vessel(index) }
  var nearest: Subject? = none, least: F32 = 2.5
  for index, blade in shown.anatomy.blades {
    distance = (blade.middle() - at).length()
    if distance < least and shown.lives[index].size > 0 {
      (nearest, least) = (:leaf(index), distance)
    }
  }

  nearest
}

// The widest vessel in the middle of the trunk, which will be among the first there to fail.
pub fn first(shown: World) -> Subject {
  var widest: Size = 0, bore = 0
  for index, pipe in shown.tree.pipes {
    place = shown.anatomy.middle_of(pipe)
    is_central = place.x.abs() < 4 and -18 < place.y < -8
    if pipe.kind == :vessel and is_central and pipe.bore > bore {
      (widest, bore) = (index, pipe.bore)
    }
  }

  :vessel(widest)
}

pub fn Subject.place(self, shown: World) -> Vec2 {
  match self {
    :vessel(index) => shown.anatomy.middle_of(shown.tree.pipes[index])
    :leaf(index) => shown.anatomy.blades[index].middle()
  }
}

pub fn Subject.radius(self) -> F32 {
  if self is :leaf(_) { 2 } else { 0.5 }
}

// These are in megapascals.
pub data Pull { strain: F64, limit: F64 }

// An air-filled or plugged vessel has no `pull`, since it has no water to be pulled, and nor has a
// dead twig.
pub data Caption { title: Text, doing: Text, pull: Pull? }

pub fn Subject.caption(self, shown: World) -> Caption {
  match self {
    :vessel(index) => describe_vessel(shown, index)
    :leaf(index) => describe_leaf(shown, index)
  }
}

fn describe_vessel(shown: World, index: Size) -> Caption {
  vessel = shown.tree.pipes[index]
  title = "Vessel, {vessel.bore} µm wide"
  if vessel.state == :air { return Caption { title, doing: "full of air", pull: none } }
  if vessel.state == :plugged {
    return Caption { title, doing: "plugged for good", pull: none }
  }

  Caption {
    title,
    doing: "carries {rate(vessel.carried)}",
    pull: Pull {
      strain: in_megapascals(shown.tree.strain_on(vessel)),
      limit: in_megapascals(air.limit_of(vessel, air.exposed_junctions(shown.tree))),
    },
  }
}

fn describe_leaf(shown: World, index: Size) -> Caption {
  (leaf, life) = (shown.tree.leaves[index], shown.lives[index])
  if life.is_dead() {
    return Caption { title: "Dead twig", doing: "will never bud", pull: none }
  }

  pores = if leaf.opening == 0 { "pores shut" } else { "pores {leaf.opening.ceil_div(10)}% open" }
  Caption {
    title: if life.size == 0 { "Bare twig" } else { "Leaf, {pores}" },
    doing: if life.is_cut_off { "cut off" } else { "breathes {rate(leaf.breath)}" },
    pull: Pull {
      strain: in_megapascals(shown.tree.strain(leaf.junction)),
      limit: in_megapascals(leaf.limit),
    },
  }
}

fn in_megapascals(strain: Int) -> F64 { F64(max(strain, 0)) / F64(megapascal) }

fn rate(nanoliters_a_step: Int) -> Text {
  "{(F64(nanoliters_a_step.abs() * steps_per_second) / 1e6).to_fixed(1)} mL/s"
}

expect rate(1_500_000) == "30.0 mL/s" and rate(-1_500_000) == "30.0 mL/s"
