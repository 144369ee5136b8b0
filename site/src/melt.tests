test "a silver solid takes mostly silver, and leaves its lane rich in copper" {
  var melt = Melt()
  melt.freeze(7, :silver, 400, even_mix)
  expect melt.in_silver_solid == Amounts { silver: 700, copper: 100 }
  expect melt.in_copper_solid == Amounts {}
  expect melt.excess_copper(7, 0) == 300.0 / 32_768.0
  expect melt.excess_copper(7, 1) == 0.0 and melt.excess_copper(8, 0) == 0.0
}

test "a copper solid takes mostly copper, and leaves its lane rich in silver" {
  var melt = Melt()
  melt.freeze(7, :copper, 400, even_mix)
  expect melt.in_copper_solid == Amounts { silver: 100, copper: 700 }
  expect melt.excess_copper(7, 0) == -300.0 / 32_768.0
}

test "a solid can't take more than the cell has" {
  var melt = Melt()
  melt.freeze(0, :copper, cell_atoms / 2, even_mix)
  expect melt.in_copper_solid == Amounts { silver: 16_384, copper: 16_384 }
}

test "what a solid rejects spreads sideways and forward" {
  var melt = Melt()
  melt.freeze(7, :silver, 4096, even_mix)
  melt.mix_across(7, 64)
  expect melt.excess_copper(7, 0) == 3.0 * melt.excess_copper(8, 0) > 0.0

  melt.mix_along(8, 128)
  expect melt.excess_copper(8, 0) == 2.0 * melt.excess_copper(8, 1) > 0.0
}

test "freezing draws the liquid toward the front" {
  var melt = Melt()
  melt.freeze(7, :silver, 4096, even_mix)
  melt.mix_along(7, 64)
  before = melt.excess_copper(7, 1)
  melt.freeze(7, :silver, 4096, even_mix)
  expect 0.0 < melt.excess_copper(7, 1) < before
}

fn poured_since_new(melt: Melt) -> (Int, Int) {
  (melt.poured.silver - Melt().poured.silver, melt.poured.copper - Melt().poured.copper)
}

test "fresh melt has the mix, and arrives at the far end of the lane" {
  var melt = Melt()
  melt.freeze(7, :silver, 400, 55)
  expect poured_since_new(melt) == (360, 440)
  expect melt.excess_copper(7, depth - 1) == 40.0 / 32_768.0
  expect melt.excess_copper(7, depth - 2) == 0.0
  expect melt.in_silver_solid == Amounts { silver: 700, copper: 100 }
}

test "the smallest pours add up to the mix too" {
  mix = each(poorest_mix..=richest_mix)
  var melt = Melt()
  for _ in 0..50 { melt.freeze(7, :copper, 1, mix) }
  expect poured_since_new(melt) == (100 - mix, mix)
}
