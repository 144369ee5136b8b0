// Who has the front: the person while they have a grip on it, and otherwise the student, unless
// she's waiting or at home. What she does with it is in student.stet.
import shading { Vec2 }
import ./camera { Drag }
import ./front { Hand }

// ## The student

// She waits this long after the person's last bend before she takes over.
pub const student_patience = 20s

pub type Attendance = at_work | waiting | at_home

pub live student = attendance(@is_sent_home, @grip is not none, count_down.running)

var is_sent_home = false

table attendance(is_sent_home: Bool, is_held: Bool, is_counting_down: Bool) -> Attendance {
  true  | _     | _     => :at_home
  false | false | false => :at_work
  false | _     | _     => :waiting
}

action count_down() {
  restart if running

  await sleep(student_patience)
}

pub fn send_student_home() { @is_sent_home = true }

// She's back at once, unless a pointer is still down on the front.
pub fn call_student_back() {
  @is_sent_home = false
  if @grip is some(:keys(_)) { drop_grip() }
  count_down.stop()
}

// ## The person

// How the person is holding the front.
pub type Grip = pointer(Drag) | keys(Hand)

pub var grip: Grip? = none

pub fn take_hold(new_grip: Grip) { @grip = new_grip }

pub fn drag_to(uv: Vec2) {
  if edit @grip is some(:pointer(drag)) { drag.to = uv }
}

// This ends a bend, so the student's wait starts over.
pub fn let_go() {
  if @grip is not none { count_down() }
  @grip = none
}

// This ends a grip without counting it as a bend.
pub fn drop_grip() { @grip = none }
