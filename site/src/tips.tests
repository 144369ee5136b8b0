import ./front { Hand }
import ./melt { even_mix }

fn tip_over(solid: Solid, from: Lane, to: Lane, hunger: F64 = 1.0) -> Tip {
  stripe = Stripe { solid, width: (to - from) * ticks_per_lane, hunger, vigor: 1.0 }
  Tip { stripe, top: from * ticks_per_lane }
}

fn moving_front(hand: Hand? = none) -> Front {
  var front = Front()
  for _ in 0..100 { front.step(0.5, hand) }
  front
}

// A melt that has been left rich in copper around one lane.
fn short_of_silver(around: Lane) -> Melt {
  var melt = Melt()
  for lane in (around - 1)..=around { melt.freeze(lane, :silver, 8000, even_mix) }
  melt
}

test "a tip gets hungrier only if its own middle is short of its own ingredient" {
  (melt, front) = (short_of_silver(105), moving_front())
  expect tip_over(:silver, 100, 110).next_hunger(melt, front) > 1.0
  expect tip_over(:copper, 100, 110).next_hunger(melt, front) < 1.0
  expect tip_over(:silver, 110, 120).next_hunger(melt, front) < 1.0
}

test "a tip counts the columns that it grows while it's thin, and starts over once it's a lane wide" {
  var tip = tip_over(:silver, 100, 101)
  tip.stripe.thin_for = 3 * ticks_per_lane
  front = moving_front()
  expect tip.next_thin_for(front) == 0
  tip.stripe.width -= 1
  expect from_ticks(tip.next_thin_for(front)).is_near(3.0 + front.advance[100], from_ticks(1))
}

test "a stripe at a wall counts as half of one that's twice as wide" {
  expect tip_over(:silver, 0, 3).spacing(Front()) == 6.0
  expect tip_over(:silver, 1, 4).spacing(Front()) == 3.0
}

test "a narrow tip pushes a wide one back, unless it's crowded" {
  (wide, front) = (tip_over(:copper, 104, 112), moving_front())
  expect edge_shift(tip_over(:silver, 100, 104), wide, Melt(), front) > 0
  expect edge_shift(tip_over(:silver, 100, 104, hunger: 0.3), wide, Melt(), front) < 0
}

test "an edge moves away from the solid that has more to feed on" {
  (silver, copper) = (tip_over(:silver, 100, 106), tip_over(:copper, 106, 112))
  expect edge_shift(silver, copper, Melt(), moving_front()) == 0
  expect edge_shift(silver, copper, short_of_silver(106), moving_front()) < 0
}

test "edges fan out from a bulge" {
  front = moving_front(Hand { y: 256.0, lead: 100.0 })
  expect edge_shift(tip_over(:silver, 194, 200), tip_over(:copper, 200, 206), Melt(), front) < -500
  expect edge_shift(tip_over(:silver, 304, 310), tip_over(:copper, 310, 316), Melt(), front) > 500
}
