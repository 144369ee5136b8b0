// What the person at the page has asked for.
import ./front { fastest_pull, slowest_pull }
import ./handover
import ./laying
import ./melt { Mix }
import ./mode
import ./notebook_state
import ./solid_shader { Look }
import ./viewpoint

pub var pull = front.usual_pull
pub var mix: Mix = melt.even_mix
pub var is_paused = false
pub var look = Look.metal
pub var shows_marks = false
pub var shows_about = false

// The button shows whether she's at work. So a press sends her home or calls her back at once.
pub fn toggle_student() {
  if handover.student == :at_work { return handover.send_student_home() }
  if mode.is_measuring { stop_measuring() }
  handover.call_student_back()
}

pub fn toggle_measuring() {
  if mode.is_measuring { return stop_measuring() }
  handover.send_student_home()
  handover.drop_grip()
  mode.set_measuring(true)
  notebook_state.invite()
}

fn stop_measuring() {
  mode.set_measuring(false)
  laying.drop_stroke()
  viewpoint.return_to_front()
}

pub fn toggle_pause() { @is_paused = not @is_paused }

pub fn toggle_marks() { @shows_marks = not @shows_marks }

pub fn toggle_about() { @shows_about = not @shows_about }

pub fn choose_look(chosen: Look) { @look = chosen }

// The student has no say in the mix, so this neither disturbs her nor calls her back.
pub fn choose_mix(chosen: Mix) { @mix = chosen }

// ## The pull

// The slider runs from 0 to 100, and equal moves of it multiply the pull by equal amounts.
pub live slider = (100.0 * (@pull / slowest_pull).ln() / (fastest_pull / slowest_pull).ln()).round()
  .to_int_clamped(0, 100)

// This sends the student home, or she'd take the speed back before the stripes had settled.
pub fn slide_to(position: Int) {
  @pull = slowest_pull * (fastest_pull / slowest_pull).pow(F64(position.clamp(0, 100)) / 100.0)
  handover.send_student_home()
}

// The slider moves with the student, so the person carries on from whatever pull she was using.
pub fn follow_student(her_pull: F64) { @pull = her_pull }
