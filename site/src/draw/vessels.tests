import shading { Camera2d, transparent }
import ../helpers/growing { grow }
import ../subject

fn close_up(shown: World, since_step: F32) -> Light {
  Light.new(shown, Camera2d { top_left: Vec2.zero(), size: vec2(5, 5) }, 500, since_step)
}

// How far up the vessel the bead between these heights is, in hundredths of its length.
fn bead_height(vessel: Vessel, light: Light, from: Int, to: Int) -> Int {
  heights = List.filled_by(to - from, k => from + k)
  brightest = heights.max_by(height => {
    (vessel.color_at(vessel.from.mix(vessel.to, F32(height) / 100), light) else transparent).g
  })

  brightest else panic("there are heights to try")
}

test "beads rise between steps, and the next step takes up where they got to" {
  var shown = World.new(1)
  grow(edit shown, 3)
  middle = subject.first(shown).place(shown)
  before = all(shown, none).min_by(vessel => (vessel.from.mix(vessel.to, 0.5) - middle).length())
    else panic("it has vessels")
  expect before.to.y < before.from.y and before.pace > 1

  steady = Vessel { ..before, travel: 0, pace: 2 }
  start = bead_height(steady, close_up(shown, 0), 12, 50)
  expect bead_height(steady, close_up(shown, 0.05), 12, 50) == start + 10

  shown.step()
  after = all(shown, none)
      .first_where(vessel => vessel.from == before.from and vessel.to == before.to)
    else panic("it's still there")
  expect fract(after.travel - before.travel).is_near(before.pace * 0.05, 0.002)
}

test "each vessel is drawn with its own width, danger and air, and one with air stands still" {
  var shown = World.new(1)
  link = copy (shown.tree.pipes.first_where(
    pipe => pipe.kind == :cross_link and pipe.state == :water
  ) else panic("some links start open"))
  nicked = shown.tree.pipes.find_where(pipe => pipe.kind == :vessel and pipe.from == link.from)
    else panic("a vessel rises from the link")
  grow(edit shown, 1)
  shown.nick(nicked)
  shown.step()

  (drawn, pipes) = (all(shown, none), shown.tree.pipes.filter(pipe => pipe.kind == :vessel))
  expect drawn.size == pipes.size and drawn.count(vessel => vessel.state == :air) == 1
  for k, pipe in pipes {
    expect (drawn[k].radius / drawn[0].radius).is_near(F32(pipe.bore) / F32(pipes[0].bore), 0.001)
    expect drawn[k].state == pipe.state
    expect pipe.state == :water or drawn[k].pace == 0
  }

  // The link joins this vessel to the air, so it's in more danger than its strain alone would say.
  beside = pipes.find_where(pipe => pipe.from == link.to) else panic("one rises from the other end")
  limit = F32(175 - pipes[beside].bore) * 19_000
  expect drawn[beside].danger.is_near(F32(shown.tree.strain_on(pipes[beside])) / limit, 0.001)
}

test "water is blue, then amber, then red as it nears its limit" {
  shown = World.new(1)
  vessel = all(shown, none)[0]
  [calm, taut, breaking] = [F32(0.74), 0.78, 1].map(
    danger => Vessel { ..vessel, danger, pace: 0 }.water_at(0, 0, 1.5, close_up(shown, 0))
  ) else panic("there are three")
  expect calm.b > calm.g > calm.r
  expect taut.r > taut.g > taut.b and taut.g > taut.r * 0.4
  expect breaking.g < breaking.r * 0.2
}
