fn sight_of(lens: Camera) -> Sight {
  Sight { lens, furnace: 1e9 + 0.37, oldest: 999_991_900, tip: 1_000_000_092 }
}

type Side = Int where 200 <= it <= 4000

test "a click on a column lays the same line in any window, at any zoom, wherever the view is" (
  width: Side,
  height: Side,
  nearness: u8,
  age: u16,
  aside: i8,
) {
  line = Line.wall_to_wall(1e9 - F64(age % 8100))
  place = sight_of(Camera(width, height)).place_of(line.middle())
  at_front = Camera(width, height, 0.2 * F32(20).pow(F32(nearness) / 255))
  lens = at_front.centered_on(place + vec2(at_front.size.x * F32(aside) / 300, 0))
  uv = lens.to_window(place) / vec2(F32(width), F32(height))
  expect sight_of(lens).line_of_click(uv) == line
}

test "a drag into another row stops at the wall of its own, and is the same line from either end" {
  seen = sight_of(Camera(1000, 500, 0.25).centered_on(vec2(-4000, 256)))
  upward = seen.line_of_drag(Drag { from: vec2(0.5, 0.5), to: vec2(0.5, 0.1) })
  expect upward == Line(Point.nearest(999_996_000.37, 0.0), Point.nearest(999_996_000.37, 256.0))

  (one, other) = (vec2(0.3, 0.71), vec2(0.4, 0.8))
  expect seen.line_of_drag(Drag { from: one, to: other })
    == seen.line_of_drag(Drag { from: other, to: one })
}
