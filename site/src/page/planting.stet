// All that happens when a tree is planted. N plants the `next` tree, and R the `same` one again.
// Making way is an N that comes by itself.
import widgets/dialog
import ../weather { Dialed, Weather }
import ../world { World }
import ./controls
import ./orders { Planting }
import ./readings
import ./work

// The weather in which this tree was first planted, which also gave it its soil.
pub var first_sky: Dialed = Weather {}

// ## Whether to plant

// What to ask if the planting would lose someone's work, and what the button for yes says.
table wording_of(which: Planting) -> (Str, Str) {
  :next => ("Replace this tree?", "Replace it")
  :same => ("Start this tree over?", "Start it over")
}

// This is what N, R and their buttons call.
pub action ask(which: Planting) {
  skip if running

  if work.is_worked_on() {
    (question, yes) = wording_of(which)
    is_sure = await dialog.confirm(
      question,
      detail: "All that you've done to it and its soil will be lost.",
      accept: yes,
      decline: "Keep it",
      is_destructive: true,
    )
    if not is_sure { return }
  }

  begin(which)
}

// A spent tree makes way by itself while the seasons turn. An order that's waiting may be to plant
// one already, so that comes first.
pub fn make_way_if_due(shown: World) {
  // app.stet's claim alone would be met by a check in some earlier frame.
  claim before orders.give(_) { work.is_worked_on returned false }

  is_due = shown.is_spent() and controls.sky.are_seasons_turning
  if is_due and not orders.are_waiting() and not work.is_worked_on() { begin(:next) }
}

// ## What a planting does

// The controls change at once. If they waited for the frame, they'd undo whatever had been set by
// then.
fn begin(which: Planting) {
  // A tree is planted in the weather that's on the dials, and goes on from there.
  claim identical(controls.sky, @first_sky)

  match which {
    :next => @first_sky = controls.sky.as_read()
    :same => {
      controls.pause()

      // A finger or a key leaves the pointer where it was, which would pull the lens back there.
      controls.point_at(none)
    }
  }

  controls.set_weather(@first_sky)
  work.forget()
  orders.give(:plant(which))
}

// The tree changes in the next frame, in its turn among the orders. `unspent` is the time that has
// passed since the last step.
pub fn finish(which: Planting, edit shown: World, edit unspent: F32) {
  match which {
    :next => shown = World.new(shown.seed + 1, @first_sky)
    :same => {
      shown = World.new(shown.seed, @first_sky)
      unspent = 0
    }
  }

  readings.reset(shown)
}
