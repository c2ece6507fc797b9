// What a person can do to the tree and its soil by hand.
import shading { Vec2 }
import ./geometry { do_lines_cross, distance_to_line }
import ./parts { Kind, State }
import ./rub { Brush }
import ./world { World }

// How much one rub dries or waters the soil along its path, on the scale from soaked to parched.
const rub_strength: F32 = 0.6

pub table Tool | label: Str   | hint: Str {
  look         | "Look"       | "Point at a vessel to see it up close, or at a leaf to light the routes that feed it. Drag the sun. Scroll to zoom."
  dry          | "Dry soil"   | "Rub the soil to dry it. See which side of the crown suffers."
  water        | "Water soil" | "Rub the soil to water it. One wet root can ease the whole tree."
  cut          | "Cut links"  | "Rub the wood to cut cross-links. Air can't spread there, but nor can water get round it."
  link         | "Add links"  | "Rub the wood to add cross-links. Water gets new detours, and so does air."
  nick         | "Nick"       | "Draw across some vessels to let air into them, and watch their neighbors take the load."
}

// One movement of a tool, in the world's units. A tap starts and ends at the same place. Each
// stroke of a rub but the first `is_continued` from the one before.
pub data Stroke { tool: Tool, from: Vec2, to: Vec2, radius: F32, is_continued: Bool = false }

// How far a tool reaches, given the width of a pixel. Those for the wood get finer as one zooms in.
pub fn Tool.radius(self, pixel: F32) -> F32 {
  match self {
    :dry | :water => 8
    :cut | :link => pixel * 28
    :look | :nick => pixel * 6
  }
}

pub fn Tool.edits_links(self) -> Bool { self is :cut | :link }

// All that each tool may do to a pipe.
spec fn can_make(tool: Tool, kind: Kind, state: State) -> Bool {
  match tool {
    :look | :dry | :water => false
    :cut => kind == :cross_link and state == :cut
    :link => kind == :cross_link and state == :water
    :nick => state == (if kind == :vessel { :air } else { :cut })
  }
}

pub fn Stroke.apply(self, edit target: World) {
  claim if @tool != :nick { target.tree.water == old target.tree.water }
  claim target.tree.pipes.size == old target.tree.pipes.size
  claim every k, pipe in old target.tree.pipes {
    target.tree.pipes[k].state == pipe.state
      or can_make(@tool, pipe.kind, target.tree.pipes[k].state)
  }

  match @tool {
    :look => {}
    :dry => @rub_soil(edit target, rub_strength)
    :water => @rub_soil(edit target, -rub_strength)
    :cut | :link => @set_links(edit target, @tool == :link)
    :nick => @nick(edit target)
  }
}

fn Stroke.rub_soil(self, edit target: World, drying: F32) {
  claim identical(target.tree, old target.tree)

  if not @is_continued { target.soil.end_rub() }
  target.soil.rub(Brush { radius: @radius, drying }, @from, @to)
}

fn Stroke.set_links(self, edit target: World, is_open: Bool) {
  for index in 0..target.tree.pipes.size {
    pipe = target.tree.pipes[index]
    is_touched = distance_to_line(target.anatomy.middle_of(pipe), @from, @to) < @radius
    if pipe.kind == :cross_link and is_touched { target.set_link(index, is_open) }
  }
}

// A nick lets air into each vessel that it crosses, and cuts each link. A tap takes the nearest
// vessel.
fn Stroke.nick(self, edit target: World) {
  if @from == @to {
    if target.anatomy.vessel_near(@to, @radius + 0.25) is some(index) { target.nick(index) }
    return
  }

  for index in 0..target.tree.pipes.size {
    pipe = target.tree.pipes[index]
    (bottom, top) = (target.anatomy.places[pipe.from], target.anatomy.places[pipe.to])
    if not do_lines_cross(@from, @to, bottom, top) { continue }
    if pipe.kind == :vessel { target.nick(index) } else { target.set_link(index, false) }
  }
}

pub fn set_all_links(edit target: World, is_open: Bool) {
  claim target.tree.water == old target.tree.water
  claim target.tree.pipes.size == old target.tree.pipes.size
  claim every k, pipe in old target.tree.pipes {
    if pipe.kind == :vessel {
      target.tree.pipes[k] == pipe
    } else {
      target.tree.pipes[k].state == (if is_open { :water } else { :cut })
    }
  }

  for index in 0..target.tree.pipes.size {
    if target.tree.pipes[index].kind == :cross_link { target.set_link(index, is_open) }
  }
}
