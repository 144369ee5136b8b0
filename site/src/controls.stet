// What the person at the page has asked for.
import shading { Vec2, vec2 }
import ./front { fastest_pull, slowest_pull }
import ./solid { Look }

// The student waits this long after the person's last touch before she takes over.
const student_patience = 20s

// Where the pointer is held down, from (0, 0) to (1, 1) across the window.
pub var held_at: Vec2? = none
pub var pull = front.usual_pull
pub var is_paused = false
pub var look = Look.metal
pub var shows_marks = false
pub var is_student_welcome = true

pub live is_student_working =
  @is_student_welcome and @held_at is none and not keep_student_waiting.running

action keep_student_waiting() {
  restart if running

  await sleep(student_patience)
}

// The button shows whether she's working. So a press sends her home or calls her back at once.
pub fn toggle_student() {
  @is_student_welcome = not @is_student_working
  keep_student_waiting.stop()
}

pub fn toggle_pause() { @is_paused = not @is_paused }

pub fn toggle_marks() { @shows_marks = not @shows_marks }

pub fn choose_look(chosen: Look) { @look = chosen }

// ## The pointer

pub fn hold(event: PointerEvent) {
  @held_at = vec2(F32(event.x / max(event.width, 1.0)), F32(event.y / max(event.height, 1.0)))
}

pub fn let_go() {
  @held_at = none
  keep_student_waiting()
}

// ## The pull

// The slider runs from 0 to 100, and equal moves of it multiply the pull by equal amounts.
pub live slider = (100.0 * (@pull / slowest_pull).ln() / (fastest_pull / slowest_pull).ln()).round()
  .to_int_clamped(0, 100)

pub fn slide_to(position: Int) {
  @pull = slowest_pull * (fastest_pull / slowest_pull).pow(F64(position.clamp(0, 100)) / 100.0)
  keep_student_waiting()
}

// The slider moves with the student, so the person carries on from whatever pull she was using.
pub fn follow_student(her_pull: F64) { @pull = her_pull }
