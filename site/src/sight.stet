// What the window shows of the strip.
import shading { Vec2, vec2 }
import ./camera { Camera, Drag, mold_width }
import ./casting { Casting }
import ./gauge { Line, Point }

// The remembered strip runs from the column `oldest` to `tip`, where the front is farthest ahead.
pub data Sight { lens: Camera, furnace: F64, oldest: Size, tip: Size }

pub fn Sight.of(cast: Casting, lens: Camera) -> Sight {
  Sight {
    lens,
    furnace: cast.front.furnace,
    oldest: cast.strip.oldest_whole_column(),
    tip: cast.strip.lengths.max() else panic("a strip has lanes"),
  }
}

// The camera's name for a place on the strip.
fn Sight.place(self, column: F64, y: F64) -> Vec2 { vec2(F32(column - @furnace), F32(y)) }

pub fn Sight.place_of(self, point: Point) -> Vec2 { @place(point.column(), point.y()) }

pub fn Sight.column(self, place: Vec2) -> F64 { @furnace + F64(place.x) }

pub fn Sight.line_of_drag(self, drag: Drag) -> Line {
  (from, to) = (@lens.place_of_press(drag.from), @lens.place_of_drag(drag))
  Line(Point.nearest(@column(from), F64(from.y)), Point.nearest(@column(to), F64(to.y)))
}

pub fn Sight.line_of_click(self, uv: Vec2) -> Line {
  Line.wall_to_wall(@column(@lens.place_of_press(uv)))
}

// A map of the remembered strip runs from (0, 0) to (1, 1), with the oldest column on the left.
pub fn Sight.to_map(self, place: Vec2) -> Vec2 {
  (first, last) = @corners()
  (place - first) / (last - first)
}

// A spot that's off the map gives the nearest place that's on it.
pub fn Sight.from_map(self, spot: Vec2) -> Vec2 {
  (first, last) = @corners()
  first + (last - first) * spot.map(share => share.clamp(0, 1))
}

fn Sight.corners(self) -> (Vec2, Vec2) {
  (@place(F64(@oldest) + 0.5, 0.0), @place(F64(@tip) - 0.5, F64(mold_width)))
}
