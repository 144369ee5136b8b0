fn run(edit front: Front, steps: Int, pull: F64, hand: Hand?) {
  for _ in 0..steps { front.step(pull, hand) }
}

test "left alone, the front stays straight and keeps up with the furnace" {
  var front = Front()
  run(edit front, 200, usual_pull, none)
  expect front.furnace == 100.0
  expect front.reach.all(reach => reach.is_near(100.0, 0.5) and reach == front.reach[0])
}

test "the pull follows what's wanted, within its limits" {
  (wanted, reached) = each((1.0, 1.0), (9.0, fastest_pull), (-9.0, slowest_pull))
  var front = Front()
  run(edit front, 400, wanted, none)
  expect front.pull.is_near(reached, 0.001)
}

test "a hand bends the front toward itself, and it straightens when it's let go" {
  lead = each(100.0, -100.0)
  var front = Front()
  run(edit front, 600, usual_pull, Hand { y: 150.0, lead })
  expect 0.85 < (front.reach[150] - front.furnace) / lead < 1.0
  expect (front.reach[480] - front.furnace).abs() < 5.0

  run(edit front, 2000, usual_pull, none)
  expect front.reach.all(reach => reach.is_near(front.furnace, 6.0))
}

test "the hardest pull can't melt the front back, or make it too steep" {
  hand = Hand { y: each(0.0, 256.0), lead: each(-9999.0, 9999.0) }
  pull = each(slowest_pull, fastest_pull)
  var front = Front()
  for _ in 0..900 {
    front.step(pull, hand)
    expect front.advance.all(advance => advance > 0.0)
  }

  expect lanes.all_below(lane => front.slope(lane).abs() < 3.0)
}
