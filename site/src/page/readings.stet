// The figures that the page shows, and their history.
import ../flow { steps_per_second }
import ../report { Report }
import ../world { World }

pub const history_seconds = 180

pub var latest: Report? = none
pub var history: List<Report> = []

pub fn refresh(shown: World) { @latest = Report.new(shown) }

pub fn start_over() { @history.clear() }

// The figures change five times a second, which is as fast as anyone can read them.
pub fn after_step(shown: World) {
  if shown.steps % (steps_per_second / 5) == 0 { refresh(shown) }
  if shown.steps % steps_per_second == 0 { @history.push(Report.new(shown)) }
  if @history.size > history_seconds { _ = @history.remove(0) }
}
