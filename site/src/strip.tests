test "a cell remembers its inset and speed closely" {
  inset = each(-4.0, -0.3, 0.3, 2.5)
  frozen = cell(inset, 0.7)
  expect inset_of(frozen).is_near(inset, 0.02) and speed_of(frozen).is_near(0.7, 0.005)
}

expect inset_of(cell(90.0, 0.0)) == deepest_inset
expect speed_of(cell(0.0, 90.0)) == top_speed

test "a lane forgets only its oldest cells, and leaves the next lane alone" {
  var strip = Strip()
  strip.lay(4, 77)
  for column in 0..(kept_columns + 2) { strip.lay(3, u16(column)) }
  expect strip.at(3, 1) is none and strip.at(3, 2) == 2
  expect strip.at(3, 8193) == 8193 and strip.at(3, 8194) is none
  expect strip.oldest_whole_column() == 2
  expect strip.at(4, 0) == 77 and strip.at(4, 1) is none
}
