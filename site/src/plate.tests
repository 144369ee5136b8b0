import ./front { Hand }

test "each lane's shore has the front's lead there, and the hunger of its own stripe" {
  var cast = Casting(1)
  for _ in 0..100 { cast.step(1.0, Hand { y: 100.0, lead: 150.0 }) }
  shores = shores_of(cast)
  expect shores.size == lanes
  expect shores[100].lead > 50 and shores[400].lead.abs() < 1 and shores[170].slope < -0.2
  for tip in tips.all(cast.stripes.all) {
    if tip.stripe.width < 2 * mold.ticks_per_lane { continue }
    lane = (tip.top + tip.stripe.width / 2) / mold.ticks_per_lane
    expect shores[lane].hunger == F32(tip.stripe.hunger)
  }
}
