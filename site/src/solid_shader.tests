fn middle_of(look: Look, inset: F32) -> Rgb {
  color(look, Grain { inset, gradient: Vec2.zero(), speed: 0.5 }, vec2(40, 40), 1)
}

test "a positive inset is drawn as copper or as ink, and a negative one as silver or paper" {
  expect middle_of(:metal, 3).r > 4 * middle_of(:metal, 3).b
  expect middle_of(:metal, -3).b > middle_of(:metal, -3).r
  expect middle_of(:ink, 3).g < 0.5 and middle_of(:ink, -3).g > 1
}
