import ./front { Hand }

test "each lane's shore has the front's lead there, and the hunger of its own stripe" {
  var cast = Casting(1)
  for _ in 0..100 { cast.step(1.0, Hand { y: 100.0, lead: 150.0 }) }
  shores = shores_of(cast)
  expect shores.size == lanes
  expect shores[100].lead > 50 and shores[400].lead.abs() < 1 and shores[170].slope < -0.2
  for tip in tips.all(cast.stripes.all) {
    if tip.stripe.width < 2 * mold.ticks_per_lane { continue }
    lane = (tip.top + tip.stripe.width / 2) / mold.ticks_per_lane
    expect shores[lane].hunger == F32(tip.stripe.hunger)
  }
}

// Beside a new fork, the liquid is still as the old stripe left it.
fn is_wide_and_settled(cast: Casting, tip: tips.Tip) -> Bool {
  y = mold.from_ticks(tip.middle())
  tip.stripe.width > 4 * mold.ticks_per_lane
    and cast.marks.all(mark => cast.steps - mark.step > 50 or (mark.y - y).abs() > 8.0)
}

test "at any mix, the liquid ahead of each stripe shows an excess of what it rejects" {
  mix = each(40, 45, 50, 55, 60)
  var cast = Casting(1)
  for _ in 0..900 { cast.step(0.5, none, mix) }
  excesses = excesses_of(cast.melt)
  wide = tips.all(cast.stripes.all).filter(tip => is_wide_and_settled(cast, tip))
  rejected = wide.map(tip => {
    excess = excesses[mold.nearest_lane(tip.middle() / mold.ticks_per_lane) * depth]
    if tip.stripe.solid == :copper { -excess } else { excess }
  })

  // A plume is faint where the neighbors have taken up most of it.
  expect wide.size > 50 and rejected.all(excess => excess > 0)
  expect rejected.count(excess => excess > 0.02) > wide.size * 3 / 4
}

test "left at 50%, the plumes are of the liquid just as it is" {
  var cast = Casting(1)
  for _ in 0..100 { cast.step(1.0, Hand { y: 100.0, lead: 150.0 }) }
  for cell, excess in excesses_of(cast.melt) {
    expect excess == F32(cast.melt.excess_copper(cell / depth, cell % depth))
  }
}
