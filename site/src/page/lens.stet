// A close view of one vessel or leaf, with its strain and its limit.
import browser
import ./lab
import ./readings

pub view Lens() {
  <figure class="lens">
    <canvas
      id="lens"
      role="img"
      aria-label="A close view of what was last pointed at"
      on.mount={lab.set_lens(element)}
    ></canvas>
    if readings.caption is some(about) {
      <figcaption>
        <b>{about.title}</b>
        <span>{about.doing}</span>
        if about.pull is some(pull) {
          share = min(pull.strain / pull.limit, 1.0)
          <div class="gauge" class.taut={share > 0.76} class.breaking={share > 0.94}>
            <div style.width="{(share * 100.0).to_int_clamped()}%"></div>
          </div>
          <small>"Strain {pull.strain.to_fixed(2)} MPa"</small>
          <small>"Limit {pull.limit.to_fixed(2)} MPa"</small>
        }
      </figcaption>
    }
  </figure>
}
