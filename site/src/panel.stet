// The caption and the toolbar, which float over the picture.
import icons { Drawing, Icon }
import extra/zoomable/buttons
import ./camera
import ./casting { Casting }
import ./controls
import ./handover
import ./keepsake
import ./locator { Locator }
import ./mode
import ./sliders { Sliders }
import ./solid_shader { Look }
import ./units
import ./viewpoint

pub data Tally { stripes: Int = 0, forks: Int = 0, endings: Int = 0, copper_share: Int = 0 }

pub fn Tally.of(cast: Casting) -> Tally {
  claim result.copper_share == cast.stripes.copper_share()

  Tally {
    stripes: cast.stripes.all.size,
    forks: cast.forks,
    endings: cast.endings,
    copper_share: cast.stripes.copper_share(),
  }
}

pub view Caption(tally: Tally) {
  <header class="caption glass">
    <h1>"Stripes From a Melt"</h1>
    <p class="hint">{hint()}</p>
    if handover.student == :waiting {
      <p class="waiting">
        "The student will be back {handover.student_patience.seconds()} s after your last bend."
      </p>
    }
    <ul class="tally">
      <li>{tally.stripes.with_noun("stripe")}</li>
      <li class="forks">{tally.forks.with_noun("fork")}</li>
      <li class="endings">{tally.endings.with_noun("ending")}</li>
    </ul>
    if controls.look == :tint { <p class="tints">"Slow" <span></span> "Fast"</p> }
    if viewpoint.seen is some(seen) {
      <div class="measures">
        <ScaleBar microns_per_pixel={units.microns(F64(seen.lens.pixel))}/>
        <p class="share">"Copper share {tally.copper_share}%"</p>
      </div>
      if mode.is_measuring { <Locator seen={seen}/> }
    }
  </header>
}

const longest_bar_pixels = 150.0

view ScaleBar(microns_per_pixel: F64) {
  live rank = units.rank_below(longest_bar_pixels * microns_per_pixel)

  <p class="scale">
    <span style.width="{units.round_number(@rank) / microns_per_pixel}px"></span>
    "{units.round_text(@rank)} µm"
  </p>
}

fn hint() -> Str {
  if mode.is_measuring { return "To move, drag on the map or use Shift and an arrow." }
  if controls.is_paused { return "Paused." }
  if handover.student == :at_work { return "A student is at work. Press and drag to take over." }
  if handover.grip is some(:keys(_)) { return "Shift and an arrow moves the hand. Escape lets go." }
  "Hold in the melt to draw the front out, or in the solid to keep it back."
}

pub view Toolbar() {
  <div class="tools glass">
    <Toggle
      label="Pause"
      icon={if controls.is_paused { icons.play } else { icons.pause }}
      is_on={controls.is_paused}
      on.toggle={controls.toggle_pause()}
    />
    <Sliders/>
    <Toggle
      label="Let the student work"
      icon={icons.graduation_cap}
      is_on={handover.student == :at_work}
      on.toggle={controls.toggle_student()}
    />
    <button
      class="small measure"
      aria-pressed={mode.is_measuring}
      on.click={controls.toggle_measuring()}
    >
      <Icon name={icons.ruler}/>
      <span>"Measure"</span>
    </button>
    <div class="segmented" role="group" aria-label="Look">
      for look in Look.all {
        <button
          class="small"
          aria-pressed={look == controls.look}
          on.click={controls.choose_look(look)}
        >
          {look.label}
        </button>
      }
    </div>
    <Toggle
      label="Mark the forks and endings"
      icon={icons.scan_search}
      is_on={controls.shows_marks}
      on.toggle={controls.toggle_marks()}
    />
    <div class="zoom wide-only">
      <buttons.Buttons
        can_zoom_in={viewpoint.zoom < camera.closest_zoom}
        can_zoom_out={viewpoint.zoom > viewpoint.farthest_zoom or viewpoint.middle is not none}
        on.zoom={viewpoint.zoom_by(value)}
      />
    </div>
    <button
      class="ghost icon"
      aria-label="Save a picture of the whole strip"
      data-tip="Save a picture of the whole strip"
      on.click={keepsake.ask()}
    >
      <Icon name={icons.camera}/>
    </button>
    <Toggle
      label="How it works"
      icon={icons.info}
      is_on={controls.shows_about}
      on.toggle={controls.toggle_about()}
    />
  </div>
}

view Toggle(label: Str, icon: Drawing, is_on: Bool, on.toggle) {
  <button
    class="ghost icon"
    aria-label={label}
    data-tip={label}
    aria-pressed={is_on}
    on.click={on.toggle()}
  >
    <Icon name={icon}/>
  </button>
}
