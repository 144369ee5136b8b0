// Which part of the mold the window shows. It travels with the furnace, so a place is a Vec2 whose
// x is the lead on the furnace, and whose y is the distance across the mold.
//
// From far away there's room for more than the mold's width, so the strip wraps as text does. The
// front is in the bottom row, and each row above it is older. A view that has been moved back along
// the strip has newer rows below it too.
import shading { Vec2, vec2 }
import ./front
import ./mold

pub const mold_width: F32 = F32(mold.width)
pub const wall_width: F32 = 20
const row_pitch: F32 = mold_width + wall_width

// At a zoom of 1.0 the mold just fills the window.
pub const closest_zoom: F32 = 4

// How much of the mold a window shows ahead of the furnace, given how much it shows in all at the
// usual zoom. Even a square window has room for the longest bulge.
fn melt_length(usual_length: F32) -> F32 { max(0.3 * usual_length, F32(front.longest_lead)) }

// `corner` is the window's top left, and `size` is how much of the mold it shows. `pixel` is the
// size of one pixel. In a tall window the picture is turned, so the front climbs.
pub data Camera { corner: Vec2, size: Vec2, pixel: F32, is_turned: Bool }

// The window's size is in pixels. `focus` is the place that a close view keeps in sight.
pub fn Camera.new(width: Int, height: Int, zoom: F32 = 1, focus: Vec2 = Vec2.zero()) -> Camera {
  (long, short) = (F32(max(max(width, height), 1)), F32(max(min(width, height), 1)))
  size = vec2(long / short, 1) * mold_width / zoom
  ahead = melt_length(size.x * zoom)
  spare = size.y - mold_width
  far_corner = if zoom > 1 {
    vec2(
      ahead / zoom + focus.x * min(zoom - 1, 1),
      (focus.y + size.y / 2).clamp(size.y, mold_width),
    )
  } else {
    vec2(ahead, mold_width + min(spare / 2, wall_width))
  }

  Camera { corner: far_corner - size, size, pixel: size.y / short, is_turned: height > width }
}

// The same view, moved to have a place in its middle. Across the mold it stops short of that, if a
// close view would pass a wall, or a far one would lose part of the place's row.
pub fn Camera.centered_on(self, place: Vec2) -> Camera {
  slack = (@size.y - mold_width).abs() / 2
  y = place.y.clamp(mold_width / 2 - slack, mold_width / 2 + slack)
  Camera { ..self, corner: vec2(place.x, y) - @size / 2 }
}

pub fn Camera.middle(self) -> Vec2 { @place_of_press(vec2(0.5, 0.5)) }

// How far along and across the mold it is from one uv to another that's `change` from it.
pub fn Camera.span(self, change: Vec2) -> Vec2 { @unwrapped(change) - @unwrapped(Vec2.zero()) }

// The least and the greatest lead and y that are in sight, in any row.
pub fn Camera.extent(self) -> (Vec2, Vec2) {
  far = @corner + @size
  (
    vec2(@corner.x - @size.x * row_at(@corner.y), max(@corner.y, 0)),
    vec2(far.x - @size.x * @bottom_row(), min(far.y, mold_width)),
  )
}

// `uv` runs from (0, 0) at the window's top left to (1, 1). Where the window shows a wall, the
// place's y is beyond the mold's width.
pub fn Camera.place(self, uv: Vec2) -> Vec2 {
  at = @unwrapped(uv)
  at + @row_offset() * (-at.y / row_pitch).ceil()
}

// The place that the window would show, if the front's row were the only one.
fn Camera.unwrapped(self, uv: Vec2) -> Vec2 {
  @corner + @size * (if @is_turned { vec2(1 - uv.y, uv.x) } else { uv })
}

// What to add to an unwrapped place for each row that it's above the front's.
fn Camera.row_offset(self) -> Vec2 { vec2(-@size.x, row_pitch) }

// The row of an unwrapped y. A wall counts as part of the row below it.
fn row_at(y: F32) -> F32 { ((-y - wall_width) / row_pitch).ceil() }

// The newest row of which the window shows at least half a lane.
fn Camera.bottom_row(self) -> F32 { ((0.5 - @corner.y - @size.y) / row_pitch).ceil() }

// A pointer that was pressed at `from`, and is now at `to`. Both are uvs.
pub data Drag { from: Vec2, to: Vec2 }

// The place in the mold that a drag has got to. It stays between the walls of the row that it began
// in, and a wall counts as part of the row below it.
pub fn Camera.place_of_drag(self, drag: Drag) -> Vec2 {
  row = max(row_at(@unwrapped(drag.from).y), @bottom_row())
  place = @unwrapped(drag.to) + @row_offset() * row
  vec2(place.x, place.y.clamp(0, mold_width))
}

pub fn Camera.place_of_press(self, uv: Vec2) -> Vec2 { @place_of_drag(Drag { from: uv, to: uv }) }

// The pixel at which a place is drawn.
pub fn Camera.to_window(self, place: Vec2) -> Vec2 { @to_window_in(@row_of(place), place) }

// The ends of a straight line, in pixels, for each row that it runs through. They're beyond the
// window's edge where the line goes on in another row.
pub fn Camera.line_to_window(self, older: Vec2, newer: Vec2) -> List<(Vec2, Vec2)> {
  count = (@row_of(older) - @row_of(newer)).to_int_clamped() + 1
  rows = List.filled_by(count, above => @row_of(newer) + F32(above))
  rows.map(row => (@to_window_in(row, older), @to_window_in(row, newer)))
}

fn Camera.row_of(self, place: Vec2) -> F32 {
  max(((@corner.x - place.x) / @size.x).ceil(), @bottom_row())
}

fn Camera.to_window_in(self, row: F32, place: Vec2) -> Vec2 {
  at = place - @row_offset() * row - @corner
  (if @is_turned { vec2(at.y, @size.x - at.x) } else { at }) / @pixel
}

// The closest zoom that shows a strip of this length, with some room for it to grow.
pub fn Camera.zoom_to_fit(self, length: F32) -> F32 {
  usual_length = @size.x / @size.y * mold_width
  needed = length + melt_length(usual_length) + 0.2 * usual_length
  var rows = 1

  // Another row helps for as long as these ones would have to shrink more than it takes to fit it.
  while F32(rows) * usual_length / needed < zoom_for_rows(rows + 1) { rows += 1 }
  min(zoom_for_rows(rows), F32(rows) * usual_length / needed)
}

fn zoom_for_rows(rows: Int) -> F32 { mold_width / (F32(rows) * row_pitch + wall_width) }

// Carries the camera, and glides to wherever it's sent.
pub data Dolly { zoom: F32 = 1, focus: Vec2 = vec2(0, mold_width / 2) }

// The focus keeps close to the front, but only drifts along it.
pub fn Dolly.glide(edit self, zoom: F32, focus: Vec2) {
  @zoom = if @zoom.is_near(zoom, 0.0005) { zoom } else { @zoom * (zoom / @zoom).pow(0.12) }
  @focus += (focus - @focus) * vec2(0.08, 0.012)
}
