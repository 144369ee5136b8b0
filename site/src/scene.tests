fn grain_at(inset: F32) -> Grain { Grain { inset, gradient: Vec2.zero(), speed: 0.5 } }

test "a well-fed tip is rounded, and a starving one sags in the middle" {
  side = each(F32(-1), 1)
  (edge, shoulder, middle) = (grain_at(0), grain_at(2 * side), grain_at(4 * side))
  expect tip_dent(edge, 1) > tip_dent(shoulder, 1) > tip_dent(middle, 1)
  expect tip_dent(middle, 1.9) > tip_dent(shoulder, 1.9) + 1
}
