// A close view of one vessel or leaf, with its strain and its limit.
import browser
import ./lab
import ./readings

pub view Lens() {
  <figure class="lens">
    <canvas
      id="lens"
      role="img"
      aria-label="A close view of what was last pointed at"
      on.mount={lab.set_lens(element)}
    ></canvas>
    if readings.caption is some(about) {
      share = min(about.strain / about.limit, 1.0)
      <figcaption>
        <b>{about.title}</b>
        <span>{about.doing}</span>
        <div class="gauge" class.taut={share > 0.76} class.breaking={share > 0.94}>
          <div style.width="{(share * 100.0).to_int_clamped()}%"></div>
        </div>
        <small>"Strain {about.strain.to_fixed(2)} MPa"</small>
        <small>"Limit {about.limit.to_fixed(2)} MPa"</small>
      </figcaption>
    }
  </figure>
}
