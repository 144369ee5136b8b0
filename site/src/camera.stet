// Which part of the mold the window shows. It travels with the furnace, so a place is a Vec2 whose
// x is the lead on the furnace, and whose y is the distance across the mold.
import shading { Vec2, vec2 }
import ./mold

// The furnace is this far across the window.
const furnace_share: F32 = 0.7

// `corner` is the place at the window's top left, and `size` is how much of the mold it shows.
// `pixel` is the size of one pixel. In a tall window the picture is turned, so the front climbs.
pub data Camera { corner: Vec2, size: Vec2, pixel: F32, is_turned: Bool }

// The window's size is in pixels.
pub fn Camera.new(width: Int, height: Int) -> Camera {
  (long, short) = (F32(max(max(width, height), 1)), F32(max(min(width, height), 1)))
  size = vec2(long / short, 1) * F32(mold.width)
  Camera {
    corner: vec2(-furnace_share * size.x, 0),
    size,
    pixel: size.y / short,
    is_turned: height > width,
  }
}

// `uv` runs from (0, 0) at the window's top left to (1, 1).
pub fn Camera.place(self, uv: Vec2) -> Vec2 {
  @corner + @size * (if @is_turned { vec2(1 - uv.y, uv.x) } else { uv })
}

// The pixel at which a place is drawn.
pub fn Camera.to_window(self, place: Vec2) -> Vec2 {
  at = place - @corner
  (if @is_turned { vec2(at.y, @size.x - at.x) } else { at }) / @pixel
}
