// The panel beside the picture, which says what's happening and keeps the accounts.
import ./guide
import ./lens { Lens }
import ./readings
import ../report { Ledger, Report }

// The lines of the chart.
type Measure = breath | shut | air | dryness | lost

// In milliliters a second. A big tree at noon breathes about a liter a second.
const top_breath = 1100

// How high a line is, from 0.0 to 1.0.
fn level_of(measure: Measure, at: Report) -> F32 {
  match measure {
    :breath => min(F32(at.breath) / F32(top_breath), 1)
    :shut => F32(at.shut) / F32(at.leaves)
    :air => F32(at.air_filled) / F32(at.vessels)
    :dryness => at.soil_dryness
    :lost => F32(at.percent_lost) / 100
  }
}

pub view Panel() {
  <aside>
    <header>
      <h1>"Threads of Water"</h1>
      <button class="small" on.click={guide.open()}>"Things to try"</button>
    </header>
    if readings.latest is some(now) {
      <p class="story">
        if now.died_at is some(age) {
          "The tree died at {clock(age)}, counting from its planting. "
        }
        {now.story().text}
      </p>
      <Lens/>
      <Key/>
      <Chart/>
      <Figures now={now}/>
      <Accounts ledger={now.ledger}/>
    }
  </aside>
}

// The chart starts a minute wide, and squeezes up as the history grows.
view Chart() {
  live start = readings.history.first()?.age else 0
  live end = max(readings.history.last()?.age else 0, 60)

  <div class="chart">
    <div class="shares"><span>"100%"</span><span>"0"</span></div>
    <span class="breath-top">"Breath: the top is {top_breath.with_commas()} mL/s or more"</span>
    <svg
      viewBox="0 0 180 52"
      role="img"
      aria-label="A chart of the figures below, from {clock(@start)} to {clock(@end)} since planting"
    >
      for measure in Measure.all {
        <polyline
          class="line-{measure.name}"
          points={points_of(measure, readings.history, @end - @start)}
        />
      }
    </svg>
    <div class="times">
      <span>{clock(@start)}</span><span>"Time since planting"</span><span>{clock(@end)}</span>
    </div>
  </div>
}

fn clock(seconds: Int) -> Text { "{seconds / 60}:{(seconds % 60).zero_pad(2)}" }

fn points_of(measure: Measure, history: [Report], seconds_wide: Int) -> Text {
  spacing = 180.0 / F64(seconds_wide)
  List
    .filled_by(
      history.size,
      k => "{(F64(k) * spacing).to_fixed(1)},{(51 - level_of(measure, history[k]) * 50).to_fixed(1)}",
    )
    .join(" ")
}

view Figures(now: Report) {
  <dl class="figures">
    <div class="line-dryness">
      <dt>"Dryness at the roots"</dt><dd>"{(now.soil_dryness * 100).to_fixed(0)}%"</dd>
    </div>
    <div class="line-air">
      <dt>"Vessels with air"</dt>
      <dd>"{now.air_filled.with_commas()} of {now.vessels.with_commas()}"</dd>
    </div>
    <div class="line-shut">
      <dt>"Leaves shut by strain or fallen"</dt>
      <dd>"{now.shut.with_commas()} of {now.leaves.with_commas()}"</dd>
    </div>
    <div class="line-breath">
      <dt>"Breathing out"</dt><dd>"{now.breath.with_commas()} mL/s"</dd>
    </div>
    <div class="line-lost"><dt>"Carrying power lost"</dt><dd>"{now.percent_lost}%"</dd></div>
    <div class="count-plugged">
      <dt>"Vessels plugged"</dt>
      <dd>"{now.plugged.with_commas()} of {now.vessels.with_commas()}"</dd>
    </div>
    <div class="count-dead">
      <dt>"Leaves dead"</dt><dd>"{now.dead.with_commas()} of {now.leaves.with_commas()}"</dd>
    </div>
  </dl>
}

view Accounts(ledger: Ledger) {
  <p class="accounts">
    <span><b>{liters(ledger.taken)}</b><small>"from the soil"</small></span>
    "="
    <span><b>{liters(ledger.in_tree)}</b><small>"in the tree"</small></span>
    "+"
    <span><b>{liters(ledger.breathed)}</b><small>"breathed out"</small></span>
  </p>
}

fn liters(tenths: Int) -> Text { "{(tenths / 10).with_commas()}.{tenths % 10} L" }

view Key() {
  <ul class="key">
    <li class="key-water">"Water"</li>
    <li class="key-taut">"Strained"</li>
    <li class="key-breaking">"At its limit"</li>
    <li class="key-air">"Air"</li>
    <li class="key-plugged">"Plugged"</li>
    <li class="key-link">"Cross-link"</li>
    <li class="key-shut">"Shut leaf"</li>
    <li class="key-dead">"Dead twig"</li>
  </ul>
}
