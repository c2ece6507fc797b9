// The controls under the picture.
import icons { Icon }
import ./controls
import ./planting
import ./work
import ../tools { Tool }
import ../weather

table icon_of(tool: Tool) -> icons.Drawing {
  :look  => icons.search
  :dry   => icons.flame
  :water => icons.droplets
  :cut   => icons.scissors
  :link  => icons.link
  :nick  => icons.slice
}

pub view Toolbar() {
  <div class="toolbar">
    <div class="segmented tools" role="group" aria-label="Tools">
      for tool in Tool.all {
        <button aria-pressed={controls.tool == tool} on.click={controls.choose(tool)}>
          <Icon name={icon_of(tool)}/>{tool.label}
        </button>
      }
    </div>
    <DroughtDial/>
    <SunDial/>
    <button
      class="icon"
      aria-label={if controls.is_paused { "Play" } else { "Pause" }}
      on.click={controls.toggle_pause()}
    >
      <Icon name={if controls.is_paused { icons.play } else { icons.pause }}/>
    </button>
    <div class="planting">
      <button
        class="icon"
        aria-label="Start over"
        data-tip="Start over"
        on.click={planting.ask(:same)}
      >
        <Icon name={icons.rotate_ccw}/>
      </button>
      <button
        class="icon"
        aria-label="Plant a new tree"
        data-tip="Plant a new tree"
        on.click={planting.ask(:next)}
      >
        <Icon name={icons.sprout}/>
      </button>
    </div>
    <Hint/>
  </div>
}

// The hint for the tool in hand, with a way to use a link tool on the whole tree at once.
view Hint() {
  <p class="hint">
    <span>{controls.tool.hint}</span>
    if controls.tool.edits_links() {
      <button class="small" on.click={work.order_all_links(controls.tool == :link)}>
        if controls.tool == :link { "Add them all" } else { "Cut them all" }
      </button>
    }
  </p>
}

// Each of these is on a label for the pointer, and on its box for the keyboard's focus.
const seasons_tip = "Let droughts come and go by themselves"
const days_tip = "Let the sun move by itself"

view DroughtDial() {
  percent = weather.percent_of(controls.sky.drought)

  <div class="dial drought">
    <label for="drought">"Drought"</label>
    <span class="number">"{percent}%"</span>
    <label class="auto" data-tip={seasons_tip}>
      <input
        data-tip={seasons_tip}
        type="checkbox"
        checked={controls.sky.are_seasons_turning}
        on.change={controls.let_seasons_turn(checked)}
      />
      "Seasons"
    </label>
    <input
      id="drought"
      type="range"
      min="0"
      max="100"
      value={percent}
      on.input={controls.set_drought(F32(value) / 100)}
    />
  </div>
}

view SunDial() {
  minutes = weather.minutes_of(controls.sky.hour)

  <div class="dial sun">
    <label for="sun">"Sun"</label>
    <span class="number">"{minutes / 60}:{(minutes % 60).zero_pad(2)}"</span>
    <label class="auto" data-tip={days_tip}>
      <input
        data-tip={days_tip}
        type="checkbox"
        checked={controls.sky.is_sun_moving}
        on.change={controls.let_sun_move(checked)}
      />
      "Days"
    </label>
    <input
      id="sun"
      type="range"
      min="0"
      max="1430"
      step="10"
      value={minutes}
      on.input={controls.set_hour(F32(value) / 60)}
    />
  </div>
}
