test "a wide window has the mold from wall to wall, with the melt on the right" {
  camera = Camera(1000, 500)
  expect camera.place(vec2(0.7, 0)) == vec2(0, 0)
  expect camera.place(vec2(0.95, 1)) == vec2(256, 512)
}

test "a tall window has the melt at the top" {
  place = Camera(500, 1000).place(vec2(0.25, 0.05))
  expect place.x.is_near(256, 0.01) and place.y == 128
}

test "a place is drawn at the pixel that shows it" {
  (width, height) = each((1000, 500), (500, 1000))
  camera = Camera(width, height)
  at = camera.to_window(camera.place(vec2(0.2, 0.9)))
  expect at.x.is_near(0.2 * F32(width), 0.01) and at.y.is_near(0.9 * F32(height), 0.01)
}
