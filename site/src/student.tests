test "she moves smoothly, and keeps within the mold and the furnace's range" (
  seed: u32,
  step: u32,
) {
  (now, next) = (pose(seed, step), pose(seed, Int(step) + 1))
  expect 0.0 < now.hand.y < mold.width and now.hand.lead.abs() < front.longest_lead
  expect front.slowest_pull < now.pull < front.fastest_pull
  expect next.hand.y.is_near(now.hand.y, 2.0) and next.hand.lead.is_near(now.hand.lead, 2.0)
}

test "she rests now and then" {
  expect pose(1, 0).grip() is not none and pose(1, 2500).grip() is none
}

test "her head start has plenty of forks and endings" {
  cast = head_start(each(u32(1), 2), 600.0)
  expect cast.forks > 15 and cast.endings > 15
}
