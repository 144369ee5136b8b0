// The toolbar's switches, which keys can also press.
import ./handover
import ./laying
import ./mode
import ./notebook_state
import ./solid_shader { Look }
import ./viewpoint

pub var is_paused = false
pub var look = Look.metal
pub var shows_marks = false
pub var shows_about = false

// The button shows whether she's at work. So a press sends her home or calls her back at once.
pub fn toggle_student() {
  if handover.student == :at_work { return handover.send_student_home() }
  if mode.is_measuring { stop_measuring() }
  handover.call_student_back()
}

pub fn toggle_measuring() {
  if mode.is_measuring { return stop_measuring() }
  handover.send_student_home()
  handover.drop_grip()
  mode.set_measuring(true)
  notebook_state.invite()
}

fn stop_measuring() {
  mode.set_measuring(false)
  laying.drop_stroke()
  viewpoint.return_to_front()
}

pub fn toggle_pause() { @is_paused = not @is_paused }

pub fn toggle_marks() { @shows_marks = not @shows_marks }

pub fn toggle_about() { @shows_about = not @shows_about }

pub fn choose_look(chosen: Look) { @look = chosen }
