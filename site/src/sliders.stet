// The Speed and Mix sliders, and the pull and the mix that they set.
import ./front { fastest_pull, slowest_pull, usual_pull }
import ./handover
import ./melt { Mix }

// ## Speed

pub var pull = usual_pull

// The slider runs from 0 to 100, and equal moves of it multiply the pull by equal amounts.
pub live speed = (100.0 * (@pull / slowest_pull).ln() / (fastest_pull / slowest_pull).ln()).round()
  .to_int_clamped(0, 100)

// This sends the student home, or she'd take the speed back before the stripes had settled.
pub fn set_speed(position: Int) {
  @pull = slowest_pull * (fastest_pull / slowest_pull).pow(F64(position.clamp(0, 100)) / 100.0)
  handover.send_student_home()
}

// The slider moves with the student, so the person carries on from whatever pull she was using.
pub fn follow_student(her_pull: F64) { @pull = her_pull }

// ## Mix

// The student has no say in the mix, so changing it neither disturbs her nor calls her back.
pub var mix: Mix = melt.even_mix

// The browser moves a slider that has the focus with these keys, unless a shortcut takes them.
const slider_keys: List<Text> = [
  "ArrowLeft", "ArrowRight", "ArrowUp", "ArrowDown", "PageUp", "PageDown", "Home", "End",
]

fn keep_from_shortcuts(event: KeyEvent) {
  if slider_keys.has(event.key) and not event.shift { event.stop_propagation() }
}

// ## Their view

pub view Sliders() {
  <div class="sliders">
    <label class="speed">
      "Speed"
      <input
        type="range"
        aria-label="Speed"
        min="0"
        max="100"
        value={@speed}
        on.input={set_speed(value)}
      />
      <span class="number">"{(@pull / usual_pull).to_fixed(1)}×"</span>
    </label>
    <label class="mix">
      "Mix"
      <input
        type="range"
        aria-label="Mix"
        aria-valuetext="{@mix}% copper"
        min={melt.poorest_mix}
        max={melt.richest_mix}
        value={@mix}
        on.input={@mix = value}
        on.keydown={keep_from_shortcuts(event)}
      />
      <span class="number">"{@mix}%"</span>
    </label>
  </div>
}
