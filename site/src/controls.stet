// What the person at the page has asked for.
import shading { Vec2, vec2 }
import extra/gestures
import ./camera { Drag }
import ./front { Hand, fastest_pull, longest_lead, slowest_pull }
import ./handover
import ./laying
import ./melt { Mix }
import ./mode
import ./mold
import ./notebook_state
import ./solid_shader { Look }
import ./viewpoint

pub var pull = front.usual_pull
pub var mix: Mix = melt.even_mix
pub var is_paused = false
pub var look = Look.metal
pub var shows_marks = false
pub var shows_about = false

// The button shows whether she's at work. So a press sends her home or calls her back at once.
pub fn toggle_student() {
  if handover.student == :at_work { return handover.send_student_home() }
  if mode.is_measuring { stop_measuring() }
  handover.call_student_back()
}

pub fn toggle_measuring() {
  if mode.is_measuring { return stop_measuring() }
  handover.send_student_home()
  handover.drop_grip()
  mode.set_measuring(true)
  notebook_state.invite()
}

fn stop_measuring() {
  mode.set_measuring(false)
  laying.drop_stroke()
  viewpoint.return_to_front()
}

pub fn toggle_pause() { @is_paused = not @is_paused }

pub fn toggle_marks() { @shows_marks = not @shows_marks }

pub fn toggle_about() { @shows_about = not @shows_about }

pub fn choose_look(chosen: Look) { @look = chosen }

// The student has no say in the mix, so this neither disturbs her nor calls her back.
pub fn choose_mix(chosen: Mix) { @mix = chosen }

// ## The pointer

// One pointer is a hand on the front, and two are a pinch.
var pointers = gestures.Pointers.new()
var last_press_ms = 0.0

// Fingers that land within this time of each other are a pinch from the start, and don't disturb
// the student.
const pinch_ms = 300.0

pub fn press(event: PointerEvent) {
  if mode.is_measuring { return press_to_measure(event) }
  if event.button != 0 { return }
  @pointers.press(event)
  is_pinch = @pointers.count() > 1 and event.time_stamp - @last_press_ms <= pinch_ms
  if is_pinch { handover.drop_grip() } else { handover.let_go() }
  @last_press_ms = event.time_stamp
  at = position_of(event)
  if @pointers.count() == 1 { handover.take_hold(:pointer(Drag { from: at, to: at })) }
}

// One pointer lays a line. Two move the view instead, and so does another button or Shift.
fn press_to_measure(event: PointerEvent) {
  @pointers.press(event)
  if @pointers.count() == 1 and event.button == 0 and not event.shift {
    laying.begin_stroke(position_of(event))
  } else {
    laying.drop_stroke()
  }
}

pub fn move(event: PointerEvent) {
  handover.drag_to(position_of(event))
  motion = @pointers.move(event) else return
  if laying.stroke is not none { return laying.extend_stroke(position_of(event, margin: 0)) }

  if mode.is_measuring {
    viewpoint.move_by(-motion.dx / event.width, -motion.dy / event.height)
  }

  viewpoint.zoom_by(motion.scale)
}

pub fn lift(event: PointerEvent) {
  laying.end_stroke(is_click: @pointers.lift(event))
  handover.let_go()
}

pub fn cancel(event: PointerEvent) {
  @pointers.cancel(event)
  laying.drop_stroke()
  handover.let_go()
}

// A drag can leave the window, but the hand stays just inside it.
fn position_of(event: PointerEvent, margin: F32 = 0.001) -> Vec2 {
  across = vec2(F32(event.x / max(event.width, 1.0)), F32(event.y / max(event.height, 1.0)))
  across.map(share => share.clamp(margin, 1 - margin))
}

// ## The keys' hand

// A key moves the hand by this many lanes or columns.
const nudge = 32.0

// The directions are the window's, and a tall window turns the mold. The hand starts at the middle
// of the furnace, and stays where it's put until it's let go. While measuring there's no hand, so
// the same keys move the view.
pub fn nudge_hand(right: F64, down: F64) {
  if mode.is_measuring { return viewpoint.move_by(right / 10.0, down / 10.0) }
  hand = match handover.grip {
    some(:pointer(_)) => return
    some(:keys(held)) => held
    none => Hand { y: mold.width / 2.0, lead: 0.0 }
  }

  (width, height) = Window.size()
  (along, across) = if height > width { (-down, right) } else { (right, down) }
  handover.take_hold(:keys(Hand {
    y: (hand.y + across * nudge).clamp(0.0, mold.width),
    lead: (hand.lead + along * nudge).clamp(-longest_lead, longest_lead),
  }))
}

// ## Zooming

pub fn turn_wheel(event: PointerEvent) {
  if mode.is_measuring and event.dx.abs() > event.dy.abs() {
    viewpoint.move_by(event.dx / event.width, 0.0)
  } else {
    viewpoint.zoom_by(gestures.wheel(event, always_zooms: true).scale)
  }
}

// ## The pull

// The slider runs from 0 to 100, and equal moves of it multiply the pull by equal amounts.
pub live slider = (100.0 * (@pull / slowest_pull).ln() / (fastest_pull / slowest_pull).ln()).round()
  .to_int_clamped(0, 100)

// This sends the student home, or she'd take the speed back before the stripes had settled.
pub fn slide_to(position: Int) {
  @pull = slowest_pull * (fastest_pull / slowest_pull).pow(F64(position.clamp(0, 100)) / 100.0)
  handover.send_student_home()
}

// The slider moves with the student, so the person carries on from whatever pull she was using.
pub fn follow_student(her_pull: F64) { @pull = her_pull }
