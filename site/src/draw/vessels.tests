import shading { Camera2d, transparent }
import ../subject

fn close_up(shown: World, since_step: F32) -> Light {
  Light.new(shown, Camera2d { top_left: Vec2.zero(), size: vec2(5, 5) }, 500, since_step)
}

// How far up the vessel the bead between these heights is, in hundredths of its length.
fn bead_height(vessel: Vessel, light: Light, from: Int, to: Int) -> Int {
  heights = List.filled_by(to - from, k => from + k)
  brightest = heights.max_by(height => {
    (vessel.color_at(vessel.from.mix(vessel.to, F32(height) / 100), light) else transparent).g
  })

  brightest else panic("there are heights to try")
}

test "beads rise between steps, and the next step takes up where they got to" {
  var shown = World.new(1)
  for _ in 0..60 { shown.step() }
  middle = subject.first(shown).place(shown)
  before = all(shown, none).min_by(vessel => (vessel.from.mix(vessel.to, 0.5) - middle).length())
    else panic("it has vessels")
  expect before.to.y < before.from.y and before.pace > 1

  steady = Vessel { ..before, travel: 0, pace: 2 }
  start = bead_height(steady, close_up(shown, 0), 12, 50)
  expect bead_height(steady, close_up(shown, 0.05), 12, 50) == start + 10

  shown.step()
  after = all(shown, none)
      .first_where(vessel => vessel.from == before.from and vessel.to == before.to)
    else panic("it's still there")
  expect fract(after.travel - before.travel).is_near(before.pace * 0.05, 0.002)
}
