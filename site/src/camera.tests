test "a wide window has the mold from wall to wall, with the melt on the right" {
  camera = Camera(1000, 500)
  expect camera.place(vec2(0.7, 0)) == vec2(0, 0)
  expect camera.place(vec2(0.95, 1)) == vec2(256, 512)
}

test "a tall window has the melt at the top" {
  place = Camera(500, 1000).place(vec2(0.25, 0.05))
  expect place.x.is_near(256, 0.01) and place.y == 128
}
