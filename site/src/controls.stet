// What the person at the page has asked for.
import shading { Vec2, vec2 }
import ./front

// The student waits this long after the person's last touch before she takes over.
const student_patience = 20s

// Where the pointer is held down, from (0, 0) to (1, 1) across the window.
pub var held_at: Vec2? = none
pub var pull = front.usual_pull

pub live is_student_working = @held_at is none and not keep_student_waiting.running

action keep_student_waiting() {
  restart if running

  await sleep(student_patience)
}

pub fn hold(event: PointerEvent) {
  @held_at = vec2(F32(event.x / max(event.width, 1.0)), F32(event.y / max(event.height, 1.0)))
}

pub fn let_go() {
  @held_at = none
  keep_student_waiting()
}

// The person carries on from whatever pull the student was using.
pub fn follow_student(her_pull: F64) { @pull = her_pull }
