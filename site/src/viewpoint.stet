// Where the view is along the strip, and how close. It leaves the front only while measuring.
import shading { Vec2, vec2 }
import ./camera
import ./gauge { Point }
import ./mode
import ./sight { Sight }

// ## What's in sight

// What the latest frame showed.
pub var seen: Sight? = none

pub fn see(latest: Sight) { @seen = latest }

// What the next frame will show, since several events can come between two frames.
pub fn next_sight() -> Sight? {
  var next = try @seen
  if @middle is some(place) { next.lens = next.lens.centered_on(place) }
  next
}

// ## Moving

// The place that the view has been moved to. Without one, it follows the front.
pub var middle: Vec2? = none

pub fn return_to_front() { @middle = none }

pub fn center_on(point: Point) {
  next = next_sight() else return
  @middle = next.place_of(point)
}

// `spot` is on the map of the strip.
pub fn go_to(spot: Vec2) {
  next = next_sight() else return
  @middle = next.from_map(spot)
}

// These are shares of the window's width and height.
pub fn move_by(right: F64, down: F64) {
  next = next_sight() else return
  go_to(next.to_map(next.lens.middle() + next.lens.span(vec2(F32(right), F32(down)))))
}

// Moves toward the front by a number of windows, whichever way the window is turned.
pub fn move_along(windows: F64) {
  next = next_sight() else return
  if next.lens.is_turned { move_by(0.0, -windows) } else { move_by(windows, 0.0) }
}

// ## Zooming

pub var zoom: F32 = 1
pub var farthest_zoom: F32 = 1

// There's no point in going farther away than it takes to see the whole strip.
pub fn limit_zoom(farthest: F32) { @farthest_zoom = min(farthest, @zoom) }

// The usual view is a stop on the way in or out, so that it's easy to get back to. A factor
// of 0.0 goes all the way out.
pub fn zoom_by(factor: F64) {
  wanted = (@zoom * F32(factor)).clamp(@farthest_zoom, camera.closest_zoom)
  @zoom = if factor > 0.0 and (@zoom - 1) * (wanted - 1) < 0 { 1 } else { wanted }
  if not mode.is_measuring { return }
  if factor > 0.0 { pin_middle() } else { return_to_front() }
}

// Keeps what's in the middle of the view there, where it would otherwise follow the front.
fn pin_middle() {
  if @middle is none { move_by(0.0, 0.0) }
}
