// The controls under the picture.
import icons { Icon }
import ./lab

pub view Toolbar() {
  <div class="toolbar">
    <DroughtDial/>
    <SunDial/>
    <button
      class="icon"
      aria-label={if lab.is_paused { "Play" } else { "Pause" }}
      on.click={lab.toggle_pause()}
    >
      <Icon name={if lab.is_paused { icons.play } else { icons.pause }}/>
    </button>
  </div>
}

view DroughtDial() {
  percent = (lab.sky.drought * 100).round().to_int_clamped()

  <div class="dial drought">
    <label for="drought">"Drought"</label>
    <span class="number">"{percent}%"</span>
    <label class="auto">
      <input
        type="checkbox"
        checked={lab.sky.are_seasons_turning}
        on.change={lab.let_seasons_turn(checked)}
      />
      "Seasons"
    </label>
    <input
      id="drought"
      type="range"
      min="0"
      max="100"
      value={percent}
      on.input={lab.set_drought(F32(value) / 100)}
    />
  </div>
}

view SunDial() {
  minutes = (lab.sky.hour * 6).round().to_int_clamped(0, 143) * 10

  <div class="dial sun">
    <label for="sun">"Sun"</label>
    <span class="number">"{minutes / 60}:{(minutes % 60).zero_pad(2)}"</span>
    <label class="auto">
      <input type="checkbox" checked={lab.sky.is_sun_moving} on.change={lab.let_sun_move(checked)}/>
      "Days"
    </label>
    <input
      id="sun"
      type="range"
      min="0"
      max="1430"
      step="10"
      value={minutes}
      on.input={lab.set_hour(F32(value) / 60)}
    />
  </div>
}
