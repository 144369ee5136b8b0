// The test line that's being laid, from the first press until it's read.
import shading { Vec2, vec2 }
import ./camera { Drag }
import ./gauge { Line }
import ./notebook_state
import ./strip { Strip }
import ./viewpoint

// The pointer's path, while it's laying a line.
pub var stroke: Drag? = none

// These are read in the next frame, since only the page's task has the strip.
var unread: List<Line> = []

pub fn begin_stroke(uv: Vec2) { @stroke = Drag { from: uv, to: uv } }

pub fn extend_stroke(uv: Vec2) {
  if edit @stroke is some(drag) { drag.to = uv }
}

pub fn drop_stroke() { @stroke = none }

// The line that the stroke has made so far.
pub fn draft() -> Line? {
  drag = try @stroke
  (try viewpoint.next_sight()).line_of_drag(drag)
}

pub fn end_stroke(is_click: Bool) {
  drag = @stroke.take() else return
  next = viewpoint.next_sight() else return
  @unread.push(if is_click { next.line_of_click(drag.from) } else { next.line_of_drag(drag) })
}

pub fn lay_at_middle() {
  next = viewpoint.next_sight() else return
  @unread.push(next.line_of_click(vec2(0.5, 0.5)))
}

pub fn read_new_lines(strip: Strip) {
  if @unread.is_empty() { return }
  for line in replace(edit @unread, []) {
    notebook_state.write_down(line, gauge.measure(strip, line))
  }
}
