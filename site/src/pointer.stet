// What the mouse and fingers do on the picture, in each mode.
import shading { Vec2, vec2 }
import extra/gestures
import ./camera { Drag }
import ./handover
import ./laying
import ./mode
import ./viewpoint

// Both modes share these, since the mode can change while a pointer is down.
var pointers = gestures.Pointers.new()

pub fn press(event: PointerEvent) {
  if mode.is_measuring { press_to_measure(event) } else { press_to_bend(event) }
}

pub fn move(event: PointerEvent) {
  if mode.is_measuring { move_to_measure(event) } else { move_to_bend(event) }
}

pub fn lift(event: PointerEvent) {
  is_click = @pointers.lift(event)
  if mode.is_measuring { laying.end_stroke(is_click) } else { handover.let_go() }
}

pub fn cancel(event: PointerEvent) {
  @pointers.cancel(event)
  if mode.is_measuring { laying.drop_stroke() } else { handover.let_go() }
}

pub fn turn_wheel(event: PointerEvent) {
  if mode.is_measuring and event.dx.abs() > event.dy.abs() {
    viewpoint.move_by(event.dx / event.width, 0.0)
  } else {
    viewpoint.zoom_by(gestures.wheel(event, always_zooms: true).scale)
  }
}

// A drag can leave the window, but the hand stays just inside it.
fn position_of(event: PointerEvent, margin: F32 = 0.001) -> Vec2 {
  across = vec2(F32(event.x / max(event.width, 1.0)), F32(event.y / max(event.height, 1.0)))
  across.map(share => share.clamp(margin, 1 - margin))
}

// ## Working the front
//
// One pointer is a hand on the front, and two are a pinch.

var last_press_ms = 0.0

// Fingers that land within this time of each other are a pinch from the start, and don't disturb
// the student.
const pinch_ms = 300.0

fn press_to_bend(event: PointerEvent) {
  if event.button != 0 { return }
  @pointers.press(event)
  is_pinch = @pointers.count() > 1 and event.time_stamp - @last_press_ms <= pinch_ms
  if is_pinch { handover.drop_grip() } else { handover.let_go() }
  @last_press_ms = event.time_stamp
  at = position_of(event)
  if @pointers.count() == 1 { handover.take_hold(:pointer(Drag { from: at, to: at })) }
}

fn move_to_bend(event: PointerEvent) {
  handover.drag_to(position_of(event))
  if @pointers.move(event) is some(motion) { viewpoint.zoom_by(motion.scale) }
}

// ## Measuring
//
// One pointer lays a line. Two move the view instead, and so does another button or Shift.

fn press_to_measure(event: PointerEvent) {
  @pointers.press(event)
  if @pointers.count() == 1 and event.button == 0 and not event.shift {
    laying.begin_stroke(position_of(event))
  } else {
    laying.drop_stroke()
  }
}

fn move_to_measure(event: PointerEvent) {
  motion = @pointers.move(event) else return
  if laying.stroke is not none { return laying.extend_stroke(position_of(event, margin: 0)) }
  viewpoint.move_by(-motion.dx / event.width, -motion.dy / event.height)
  viewpoint.zoom_by(motion.scale)
}
