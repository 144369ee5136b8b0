import ./gauge { Reading }
import ./stripes

// A casting whose latest step made its first fork.
fn just_forked() -> Casting {
  var cast = Casting(1)
  while cast.marks.is_empty() { cast.step(0.5, Hand { y: 100.0, lead: 150.0 }) }
  cast
}

test "a fork ripples where it happened, and then shows only if marks are asked for" {
  var cast = just_forked()
  lens = Camera(800, 512)
  fork = cast.marks[0]
  [ripple] = all(cast, none, false, lens) else panic("there should be one ripple")
  expect F64(ripple.center.y).is_near(fork.y, 0.01) and ripple.squareness == 0
  expect F64(ripple.center.x).is_near(560.0 + fork.column - cast.front.furnace, 0.01)

  for _ in 0..60 { cast.step(0.5, none) }
  expect all(cast, none, false, lens).all(badge => badge.center.y != ripple.center.y)
  expect all(cast, none, true, lens).any(badge => badge.center.y == ripple.center.y)
}

test "a mark is drawn at its place in a view that has been moved, even in a row below the middle" {
  cast = just_forked()
  place = vec2(F32(cast.marks[0].column - cast.front.furnace), F32(cast.marks[0].y))
  (zoom, aside) = each((F32(4), F32(-50)), (F32(0.3), F32(-2500)))
  lens = Camera(800, 512, zoom).centered_on(place + vec2(aside, 0))
  uv = all(cast, none, true, lens)[1].center / vec2(800, 512)
  expect 0 < uv.x < 1 and 0 < uv.y < 1 and (lens.place(uv) - place).length() < 0.01
}

test "an ending's outline has corners, and a fork's doesn't" {
  (fate, alpha) = each((stripes.Fate.ends, F32(1)), (stripes.Fate.splits, F32(0)))
  badge = outline(Mark { fate, column: 0.0, y: 0.0, step: 0 }, vec2(0, 0), 20, 1, 1)
  expect badge.color_at(vec2(badge.radius, badge.radius)).a == alpha
  expect badge.color_at(vec2(0, 0)).a == 0
}

test "a line and its ticks are drawn until any strip under it is forgotten" {
  line = Line(Point.nearest(100.5, 10.0), Point.nearest(300.0, 90.0))
  reading = Reading { length: 21.5, edges: List.filled(4, line.middle()), speed: 3.0 }
  (oldest, count) = each((100, 5), (101, 0))
  seen = Sight { lens: Camera(800, 512), furnace: 8200.0, oldest, tip: oldest + 8192 }
  expect test_lines([Entry { number: 1, line, reading }], 1, none, seen).size == count
}
