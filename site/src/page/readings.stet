// The figures that the page shows, and their history.
import shading { Vec2 }
import ../power { Meter }
import ../report { Report }
import ../subject { Caption, Subject }
import ../timing { steps_per_second }
import ../world { World }

const history_seconds = 180

pub var latest: Report? = none

// It has a report for each second, from the planting or from three minutes ago.
pub var history: List<Report> = []

// What the lens is on, which is the last thing that was pointed at.
pub var studied = Subject.vessel(0)
pub var caption: Caption? = none

var meter = Meter()

// Brings every figure up to date, and returns them.
pub fn refresh(shown: World) -> ignorable Report {
  @meter.update(shown)
  read_all_but_power(shown)
}

fn read_all_but_power(shown: World) -> ignorable Report {
  now = Report.new(shown, @meter.share)
  (@latest, @caption) = (now, @studied.caption(shown))
  now
}

// Forgets the last tree, and starts the chart and the lens on one that's just been planted.
pub fn reset(shown: World) {
  (@studied, @meter) = (subject.first(shown), Meter())
  @history = [refresh(shown)]
}

// Turns the lens on whatever is at this place, and returns that.
pub fn study(shown: World, at: Vec2) -> Subject? {
  found = try subject.near(shown, at)
  if found != @studied { (@studied, @caption) = (found, found.caption(shown)) }
  found
}

// The figures change five times a second, which is as fast as anyone can read them. The carrying
// power is slow to measure, and changes once a second.
pub fn after_step(shown: World) {
  if shown.steps % steps_per_second == 0 {
    now = refresh(shown)
    @history.push(now)
  } else if shown.steps % (steps_per_second / 5) == 0 {
    read_all_but_power(shown)
  }

  if @history.size > history_seconds + 1 { _ = @history.remove(0) }
}
