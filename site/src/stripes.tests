fn solids_near(stripes: Stripes, index: Int) -> List<Solid> {
  stripes.all[(index - 1)..(index + 4)].map(stripe => stripe.solid)
}

// Squeezes a stripe as thin as it will go, by moving whichever of its edges isn't a wall.
fn squeeze(edit stripes: Stripes, index: Size) {
  if index == 0 { stripes.move_edge(0, -span) } else { stripes.move_edge(index - 1, span) }
}

test "a starving stripe splits around a thin bud of the other solid" {
  var stripes = Stripes(1)
  width = stripes.all[10].width
  stripes.set_condition(10, hunger: 2.0, thin_for: 0)
  expect stripes.settle(10) == :splits
  expect stripes.all.size == 82
  expect solids_near(stripes, 10) == [:copper, :silver, :copper, :silver, :copper]
  expect stripes.all[10].width == stripes.all[12].width > 10 * stripes.all[11].width
  expect stripes.all[10..13].sum(width_of) == width
}

test "a new bud isn't squeezed out before it has had time to grow" {
  var stripes = Stripes(1)
  stripes.set_condition(10, hunger: 2.0, thin_for: 0)
  _ = stripes.settle(10)
  squeeze(edit stripes, 11)
  expect stripes.settle(11) == :carries_on
}

test "an edge stops short of the next one, and of a wall" {
  (edge, ticks, pressed) = each((9, span, 10), (10, -span, 10), (0, -span, 0), (78, span, 79))
  var stripes = Stripes(1)
  stripes.move_edge(edge, ticks)
  expect stripes.all[pressed].width == ticks_per_lane / 16
}

test "a crowded stripe ends only once it's a sliver, and its neighbors join" {
  var stripes = Stripes(1)
  width = stripes.all[9..12].sum(width_of)
  stripes.set_condition(10, hunger: 0.3, thin_for: 0)
  expect stripes.settle(10) == :carries_on

  squeeze(edit stripes, 10)
  expect stripes.settle(10) == :ends
  expect stripes.all.size == 78
  expect stripes.all[9].solid == :copper and stripes.all[9].width == width
}

test "a stripe that's under a lane wide for over eight columns ends, however well it's fed" {
  (width, thin_for, fate) = each(
    (ticks_per_lane - 1, 8 * ticks_per_lane, Fate.carries_on),
    (ticks_per_lane - 1, 8 * ticks_per_lane + 1, Fate.ends),
    (ticks_per_lane, 8 * ticks_per_lane + 1, Fate.carries_on),
  )
  expect Stripe { solid: :silver, width, hunger: 1.0, vigor: 1.0, thin_for }.fate() == fate
}

test "two thin stripes that join have been thin for as long as either had" {
  (upper, lower) = each((5, 7), (7, 5))
  var stripes = Stripes(1)
  for index in [11, 10, 9] { squeeze(edit stripes, index) }
  stripes.set_condition(9, hunger: 1.0, thin_for: upper)
  stripes.set_condition(11, hunger: 1.0, thin_for: lower)
  stripes.set_condition(10, hunger: 0.3, thin_for: 0)
  expect stripes.settle(10) == :ends
  expect stripes.all[9].is_thin() and stripes.all[9].thin_for == 7
}

test "a stripe can be squeezed out against either wall" {
  index = each(0, 79)
  var stripes = Stripes(1)
  stripes.set_condition(index, hunger: 0.3, thin_for: 0)
  squeeze(edit stripes, index)
  expect stripes.settle(index) == :ends
  expect stripes.all.size == 79
  expect stripes.all[0].solid == if index == 0 { Solid.copper } else { :silver }
}

test "the copper share is the copper stripes' part of the width, to the nearest percent" {
  var row = Stripes(1)
  expect row.copper_share() == 50

  // The first stripe is silver, and the second is copper.
  row.move_edge(0, -span * 49 / 10_000)
  expect row.copper_share() == 50
  row.move_edge(0, -span * 2 / 10_000)
  expect row.copper_share() == 51
  row.move_edge(0, span * 102 / 10_000)
  expect row.copper_share() == 49
}
