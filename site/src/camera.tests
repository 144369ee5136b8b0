test "a wide window has the mold from wall to wall, with the melt on the right" {
  camera = Camera(1000, 500)
  expect camera.place(vec2(0.7, 0)) == vec2(0, 0)
  expect camera.place(vec2(0.95, 1)) == vec2(256, 512)
}

test "a square window has room for the longest bulge" {
  expect F64(Camera(500, 500).place(vec2(1, 0)).x) == front.longest_lead
}

test "a tall window has the melt at the top" {
  place = Camera(500, 1000).place(vec2(0.25, 0.05))
  expect place.x.is_near(256, 0.01) and place.y == 128
}

test "a place is drawn at the pixel that shows it" {
  (width, height) = each((1000, 500), (500, 1000))
  camera = Camera(width, height)
  at = camera.to_window(camera.place(vec2(0.2, 0.9)))
  expect at.x.is_near(0.2 * F32(width), 0.01) and at.y.is_near(0.9 * F32(height), 0.01)
}

test "from far away, each row takes up where the one above it left off" {
  camera = Camera(1000, 500, zoom_for_rows(3))
  (upper, lower) =
    (camera.place(vec2(1, 0.5 - row_pitch / camera.size.y)), camera.place(vec2(0, 0.5)))
  expect upper.x.is_near(lower.x, 0.01)
    and upper.y.is_near(256, 0.01)
    and lower.y.is_near(256, 0.01)

  at = camera.to_window(camera.place(vec2(0.4, 0.1)))
  expect at.x.is_near(400, 0.01) and at.y.is_near(50, 0.01)
}

type Side = Int where 200 <= it <= 4000

// One of 256 places along each side of the window, none of which is on its very edge.
fn uv_of(spot: (u8, u8)) -> Vec2 { (vec2(F32(spot.0), F32(spot.1)) + 0.5) / 256 }

test "in any view, a drag begins at the pointer, follows it between the walls, and never jumps" (
  width: Side,
  height: Side,
  nearness: u8,
  from: (u8, u8),
  to: (u8, u8),
) {
  camera = Camera(width, height, 0.2 * F32(20).pow(F32(nearness) / 255))
  window = vec2(F32(width), F32(height))
  (pressed, moved) = (uv_of(from), uv_of(to))
  first = camera.place_of_drag(Drag { from: pressed, to: pressed })
  last = camera.place_of_drag(Drag { from: pressed, to: moved })
  expect 0 <= first.y <= mold_width and 0 <= last.y <= mold_width
  expect (last - first).length() / camera.pixel < ((moved - pressed) * window).length() + 0.5
  if camera.place(pressed).y < mold_width { expect first == camera.place(pressed) }
  if 0 < last.y < mold_width {
    expect (camera.to_window(last) - moved * window).length() < 0.5
  }
}

test "any view can be moved to show any place, and the pointer finds it there in any row" (
  width: Side,
  height: Side,
  nearness: u8,
  goal: (u8, u8),
  spot: (u8, u8),
) {
  place = uv_of(goal) * vec2(-8192, mold_width)
  camera = Camera(width, height, 0.2 * F32(20).pow(F32(nearness) / 255)).centered_on(place)
  window = vec2(F32(width), F32(height))
  shown = camera.to_window(place) / window
  expect 0 < shown.x < 1 and 0 < shown.y < 1 and (camera.place(shown) - place).length() < 0.05
  expect camera.middle().x.is_near(place.x, 0.05)

  under = camera.place(uv_of(spot))
  if 0.5 < under.y < mold_width {
    expect camera.place_of_drag(Drag { from: uv_of(spot), to: uv_of(spot) }) == under
    expect (camera.to_window(under) - uv_of(spot) * window).length() < 0.5
    (least, greatest) = camera.extent()
    expect least.x < under.x < greatest.x and least.y < under.y < greatest.y
  }
}

test "what's in sight is one window's length of the mold for each row" {
  close = Camera(1000, 500, 4).centered_on(vec2(-3000, 10))
  expect close.extent() == (vec2(-3128, 0), vec2(-2872, 128))
  far = Camera(1000, 500, 0.5).centered_on(vec2(-4000, 256))
  expect far.extent() == (vec2(-7072, 0), vec2(-928, 512))
}

test "a line that runs off the end of one row goes on from the start of the next" {
  camera = Camera(1000, 500, 0.5).centered_on(vec2(-4000, 256))
  [lower, upper] = camera.line_to_window(vec2(-5224, 0), vec2(-4824, 400)) else panic("two rows")
  expect upper.0 == camera.to_window(vec2(-5224, 0))
    and lower.1 == camera.to_window(vec2(-4824, 400))
  expect ((upper.0 + upper.1) / 2).x == 1000 and ((lower.0 + lower.1) / 2).x == 0
}

test "a longer strip is shown from farther away, in more rows" {
  camera = Camera(1000, 500)
  expect camera.zoom_to_fit(768).is_near(0.8, 0.001)
  expect camera.zoom_to_fit(3000) == zoom_for_rows(2)
  expect camera.zoom_to_fit(8192) == zoom_for_rows(3)
}

test "in a window of four by three, showing all of a full strip shows its oldest column" {
  zoom = Camera(800, 600).zoom_to_fit(8192)
  expect Camera(800, 600, zoom).to_window(vec2(-8192, 0)).y >= 0
}

test "in any window, a strip of any length fits, from its start to the longest bulge" (
  width: Side,
  height: Side,
  length: u16,
) {
  camera = Camera(width, height, Camera(width, height).zoom_to_fit(F32(length)))
  for lead in [-F32(length), F32(front.longest_lead) - 1] {
    for y in [0, mold_width] {
      at = camera.to_window(vec2(lead, y))
      expect 0 <= at.x <= F32(width) and 0 <= at.y <= F32(height)
    }
  }
}

test "a close view keeps its focus in sight, and stays between the walls" {
  expect (Camera(1000, 500, 4, vec2(90, 200)).place(vec2(0.7, 0.5)) - vec2(90, 200)).length() < 0.01
  expect Camera(1000, 500, 4, vec2(90, 5)).place(vec2(0.7, 0)).y == 0
}

test "the dolly comes to rest at exactly the zoom that it's sent to" {
  var dolly = Dolly { zoom: 4 }
  for _ in 0..120 { dolly.glide(1, Vec2.zero()) }
  expect dolly.zoom == 1
}
