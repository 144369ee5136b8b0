// The state of measuring.
import shading { Vec2, vec2 }
import ./sight { Sight }

pub var is_on = false

pub fn start() { @is_on = true }

pub fn stop() {
  @is_on = false
  return_to_front()
}

// ## The view

// The place that the view has been moved to. Without one, it follows the front.
pub var middle: Vec2? = none

// What the latest frame showed.
pub var seen: Sight? = none

pub fn see(latest: Sight) { @seen = latest }

// What the next frame will show, since several events can come between two frames. It's none unless
// measuring is on.
fn in_sight() -> Sight? {
  if not @is_on { return none }
  var now = try @seen
  if @middle is some(place) { now.lens = now.lens.centered_on(place) }
  now
}

pub fn return_to_front() { @middle = none }

// `spot` is on the map of the strip.
pub fn go_to(spot: Vec2) {
  now = in_sight() else return
  @middle = now.from_map(spot)
}

// These are shares of the window's width and height.
pub fn move_view(right: F64, down: F64) {
  now = in_sight() else return
  go_to(now.to_map(now.lens.middle() + now.lens.span(vec2(F32(right), F32(down)))))
}

// Moves toward the front by a number of windows, whichever way the window is turned.
pub fn move_along(windows: F64) {
  now = in_sight() else return
  if now.lens.is_turned { move_view(0.0, -windows) } else { move_view(windows, 0.0) }
}

// Keeps what's in the middle of the view there, through a zoom.
pub fn pin_view() {
  if @middle is none { move_view(0.0, 0.0) }
}
