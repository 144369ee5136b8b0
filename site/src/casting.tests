import random { Rng }
import ./front { fastest_pull, slowest_pull, usual_pull }
import ./mold { Solid }
import ./student

fn run(edit casting: Casting, steps: Int, pull: F64, hand: Hand? = none, mix: Mix = even_mix) {
  for _ in 0..steps { casting.step(pull, hand, mix) }
}

test "a steady pull leaves no forks or endings" {
  var casting = Casting(each(u32(1), 2, 3))
  run(edit casting, 800, usual_pull)
  expect casting.marks.is_empty() and casting.stripes.all.size == 80
}

test "a faster pull splits the stripes, and they then settle down" {
  var casting = Casting(1)
  run(edit casting, 500, fastest_pull)
  expect casting.stripes.all.size > 100 and casting.forks > 10

  settled = casting.marks.size
  run(edit casting, 400, fastest_pull)
  expect casting.marks.size == settled
}

test "a slower pull squeezes stripes out" {
  var casting = Casting(1)
  run(edit casting, 1200, slowest_pull)
  expect casting.stripes.all.size < 60 and casting.endings > 10
}

test "a bulge makes forks under the hand, and a hollow makes endings" {
  (lead, fate) = each((120.0, Fate.splits), (-120.0, Fate.ends))
  var casting = Casting(1)
  run(edit casting, 600, usual_pull, Hand { y: 150.0, lead })
  near = casting.marks.filter(mark => (mark.y - 150.0).abs() < 50.0)
  expect near.count(mark => mark.fate == fate) > max(8, near.size * 2 / 3)

  // A bend borrows room from the rest of the front, so anything far from it is of the other kind.
  expect casting.marks.all(mark => mark.y < 300.0 or mark.fate != fate)
}

test "a step splits just the stripe that's starving, and ends just the crowded sliver" {
  var casting = Casting(1)
  casting.stripes.set_condition(10, hunger: 2.5, thin_for: 0)
  casting.stripes.set_condition(40, hunger: 0.1, thin_for: 0)
  casting.stripes.move_edge(39, mold.span)
  casting.step(usual_pull, none)
  expect casting.marks.map(mark => (mark.fate, mark.y.round()))
    == [(Fate.ends, 262.0), (Fate.splits, 67.0)]
  expect casting.forks == 1 and casting.endings == 1 and casting.stripes.all.size == 80
}

// How far the strip is from a stripe's edge, a few columns along from a mark.
fn depth_near(casting: Casting, mark: Mark, columns: F64) -> F64 {
  (lane, column) = (mark.y.to_int_clamped(0, lanes - 1), (mark.column + columns).to_int_clamped())
  strip.inset_of(casting.strip.at(lane, column) else panic("it's liquid")).abs()
}

// One stripe may end beside another that's thin, and leave an edge nearby, so this takes the mean.
test "in the frozen strip, an edge begins at a fork's mark, and stops at an ending's" {
  (pull, fate) = each((fastest_pull, Fate.splits), (slowest_pull, Fate.ends))
  var casting = Casting(1)
  while casting.front.furnace < 200.0 { casting.step(pull, none) }
  marks = casting.marks.filter(mark => mark.fate == fate and mark.column < 195.0)
  expect marks.size > 10

  behind = marks.sum(mark => depth_near(casting, mark, -2.0)) / F64(marks.size)
  ahead = marks.sum(mark => depth_near(casting, mark, 2.0)) / F64(marks.size)
  expect if fate == :splits { behind > 2.5 and ahead < 1.5 } else { behind < 0.5 and ahead > 3.0 }
}

// The area of the strip that's drawn as copper, and its whole area.
fn drawn_areas(casting: Casting) -> (F64, F64) {
  var copper = 0.0, whole = 0.0
  for lane in 0..lanes {
    for column in 0..casting.strip.lengths[lane] {
      frozen = casting.strip.at(lane, column) else panic("the strip is short enough to remember")
      copper += (0.5 + strip.inset_of(frozen)).clamp(0.0, 1.0)
      whole += 1.0
    }
  }

  (copper, whole)
}

fn area_of(solid: melt.Amounts) -> F64 { F64(solid.silver + solid.copper) / 8192.0 }

test "the strip shows as much of each solid as the melt has counted" {
  var casting = Casting(1)
  run(edit casting, 500, 0.8, Hand { y: 100.0, lead: 150.0 })
  (copper, whole) = drawn_areas(casting)
  expect (area_of(casting.melt.in_copper_solid) / copper).is_near(1.0, 0.005)
  expect (area_of(casting.melt.in_silver_solid) / (whole - copper)).is_near(1.0, 0.005)
}

test "the newest cells are of the stripes that are at the front" {
  var casting = Casting(1)
  run(edit casting, 200, usual_pull)
  for tip in tips.all(casting.stripes.all) {
    frozen = casting.strip.at(min(tip.middle() / ticks_per_lane, 511), 99) else panic("it's liquid")
    expect (strip.inset_of(frozen) > 0.0) == (tip.stripe.solid == :copper)
    expect strip.speed_of(frozen).is_near(usual_pull, 0.01)
  }
}

// A lane's newest cell froze during the step, so it's of the stripe that was there before or after.
fn expect_strip_follows_front(casting: Casting, solids_before: [Solid], lengths_before: [Size]) {
  solids = solids_across(casting)
  for lane, length in casting.strip.lengths {
    expect F64(length).is_near(casting.front.reach[lane], 0.5)
    if length == lengths_before[lane] or solids[lane] != solids_before[lane] { continue }
    inset = strip.inset_of(casting.strip.at(lane, length - 1) else panic("it has just frozen"))
    expect if solids[lane] == :copper { inset > -0.02 } else { inset < 0.02 }
  }
}

// The solid at the middle of each lane.
fn solids_across(casting: Casting) -> List<Solid> {
  var solids = List<Solid>(), bottom = 0
  for stripe in casting.stripes.all {
    bottom += stripe.width
    while solids.size * ticks_per_lane + ticks_per_lane / 2 < bottom { solids.push(stripe.solid) }
  }

  solids
}

// This runs until the strip has begun to forget its start.
test "all through a long shift of the student's, the strip and the marks keep up with the front" {
  set_time_limit(240s)
  var casting = Casting(3)
  while casting.front.furnace < F64(strip.kept_columns + 400) {
    (solids, lengths) = (solids_across(casting), copy casting.strip.lengths)
    pose = student.pose(3, casting.steps)
    casting.step(pose.pull * 1.5, pose.grip())
    expect_strip_follows_front(casting, solids, lengths)
    for mark in reverse casting.marks {
      if mark.step < casting.steps { break }
      expect mark.column.is_near(
        F64(casting.strip.lengths[mark.y.to_int_clamped(0, lanes - 1)]),
        2.0,
      )
    }
  }

  expect 100 < casting.marks.size < casting.forks + casting.endings
}

test "a bulge shortens what's remembered of the strip, and leaves no marks on the bare mold" {
  set_time_limit(240s)
  var casting = Casting(1)
  while casting.front.furnace < F64(strip.kept_columns + 300) {
    casting.step(fastest_pull, Hand { y: 256.0, lead: 230.0 })
  }

  start = F64(casting.strip.oldest_whole_column())
  first_mark = casting.marks.map(mark => mark.column).min() else panic("a bulge leaves marks")
  expect start <= first_mark < start + 50.0
}

// The first of these once pressed a stripe down to nothing, in its 71st step.
test "the hardest pull leaves every stripe some width, so two of one solid never touch" {
  hand = Hand { y: each(0.0, 256.0, 512.0), lead: each(230.0, -230.0) }
  var casting = Casting(2)
  for _ in 0..200 {
    casting.step(fastest_pull, hand)
    expect casting.stripes.all.all(stripe => from_ticks(stripe.width) >= 1.0 / 16.0)
  }
}

data Move { pull: u8, y: u8, lead: i8, is_held: Bool, mix: Mix }
type Moves = List<Move> where it.size <= 6

test "however it's handled, the front keeps a sane number of stripes" (seed: u32, moves: Moves) {
  set_time_limit(120s)
  var casting = Casting(seed)
  for move in moves {
    hand = Hand { y: F64(move.y) * 2.0, lead: F64(move.lead) * 2.0 }
    run(edit casting, 60, F64(move.pull) / 150.0, if move.is_held { hand } else { none }, move.mix)
    expect 20 < casting.stripes.all.size < 260
    expect casting.stripes.all.all(stripe => 0.0 <= stripe.hunger <= 3.5)
  }
}

// The counts are the means of four seeds, which differ by up to an eighth.
test "any steady pull settles at its own spacing, into stripes that neither fork nor end" {
  set_time_limit(240s)
  (pull, count) =
    each((slowest_pull, 46), (0.22, 52), (0.3, 68), (0.7, 80), (1.0, 102), (fastest_pull, 112))
  var casting = Casting(2)
  while casting.front.furnace < 700.0 { casting.step(pull, none) }
  settled = casting.marks.size
  while casting.front.furnace < 1100.0 { casting.step(pull, none) }
  expect casting.marks.size == settled
  expect (casting.stripes.all.size - count).abs() <= count / 8
}

// ## The mix

// The percentage of a frozen column that's drawn as copper.
fn copper_across(casting: Casting, column: Int) -> F64 {
  var copper = 0.0
  for lane in 0..lanes {
    frozen = casting.strip.at(lane, column) else panic("it's liquid")
    copper += (0.5 + strip.inset_of(frozen)).clamp(0.0, 1.0)
  }

  100.0 * copper / mold.width
}

fn newest_column(casting: Casting) -> Int {
  (casting.strip.lengths.min() else panic("it has lanes")) - 1
}

// Toward either end of the slider the stripes go on forking, so their widths waver.
test "within 30 s at the usual pull, the strip follows the lever rule at every mix" {
  set_time_limit(240s)
  mix = each(melt.poorest_mix..=melt.richest_mix)
  var casting = Casting(u32(mix))
  run(edit casting, 1800, usual_pull, mix: mix)
  lever = (F64(mix) - 12.5) / 0.75
  slack = if 44 <= mix <= 55 { 0.2 } else { 2.5 }
  expect copper_across(casting, newest_column(casting)).is_near(lever, slack)
}

test "the copper share follows the mix there and back, whatever the student left behind" {
  set_time_limit(240s)
  var casting = student.head_start(each(u32(1), 2, 3, 4), 800.0)
  for (mix, seconds, least, most) in [
    (50, 60, 50, 50),
    (55, 30, 57, 57),
    (45, 30, 43, 43),
    (60, 30, 61, 66),
    (40, 30, 34, 39),
    (50, 60, 50, 50),
  ] {
    run(edit casting, 60 * seconds, usual_pull, mix: mix)
    expect least <= casting.stripes.copper_share() <= most
  }

  settled = casting.forks + casting.endings
  run(edit casting, 1800, usual_pull)
  expect casting.forks + casting.endings == settled
}

// The lever rule would give 63%.
test "the copper share is the stripes' own, while they lag and when a fast pull falls short" {
  var casting = Casting(1)
  run(edit casting, 10, fastest_pull, mix: 60)
  expect casting.stripes.copper_share() == 50

  run(edit casting, 3600, fastest_pull, mix: 60)
  share = casting.stripes.copper_share()
  expect 55 < share < 61 and copper_across(casting, newest_column(casting)).is_near(F64(share), 0.7)
}

// ## Stripes that go unrecorded

// Some unrecorded stripes are near `y`, and some have been for this many columns on end.
data Smear { y: F64, columns: F64 }

// Follows each place on the front where `count` stripes within 1 µm have no cell in the strip. It
// needn't be the same stripes all along, so a smear that they take turns to feed still counts.
data Watch { count: Int, drift: F64, smears: List<Smear> = [], longest: F64 = 0.0 }

fn Watch.see(edit self, casting: Casting) {
  unrecorded = tips.all(casting.stripes.all).filter(tip => tip.own_lanes().0 == tip.own_lanes().1)
  before = replace(edit @smears, [])
  for last in (@count - 1)..unrecorded.size {
    (top, bottom) = (unrecorded[last + 1 - @count].middle(), unrecorded[last].middle())
    if from_ticks(bottom - top) > 10.0 { continue }
    y = from_ticks((top + bottom) / 2)
    so_far = before.filter(smear => smear.y.is_near(y, @drift)).map(smear => smear.columns).max()
    columns = (so_far else 0.0) + casting.front.advance_at(top)
    @smears.push(Smear { y, columns })
    @longest = max(@longest, columns)
  }
}

// Four stripes never all go unrecorded for over 2 µm, and a lone one doesn't for over 1 µm.
fn expect_no_smear(edit casting: Casting, steps: Int, step: fn(edit Casting)) {
  var pile = Watch { count: 4, drift: 10.0 }, lone = Watch { count: 1, drift: 2.0 }
  for _ in 0..steps {
    step(edit casting)
    pile.see(casting)
    lone.see(casting)
  }

  expect pile.longest <= 20.0
  expect lone.longest <= 10.0
}

test "the student's first five minutes leave no smear" {
  set_time_limit(480s)
  seed = each(u32(125), 315_010_014)
  var casting = Casting(seed)
  expect_no_smear(edit casting, student.head_start(seed, 800.0).steps + 18_000, (edit cast) => {
    pose = student.pose(seed, cast.steps)
    cast.step(pose.pull, pose.grip())
  })
}

test "drawing the front right out at the fastest pull and the poorest mix leaves no smear" {
  set_time_limit(240s)
  var casting = student.head_start(7, 800.0)
  hand = Hand { y: 256.0, lead: 235.0 }
  expect_no_smear(edit casting, 1800, (edit cast) => cast.step(fastest_pull, hand, 40))
}

test "holding the front right back at the fastest pull leaves no smear, at either end of Mix" {
  set_time_limit(960s)
  var casting = student.head_start(u32(each(101..=120)), 800.0)
  (hand, mix) = (Hand { y: 256.0, lead: -230.0 }, each(melt.poorest_mix, melt.richest_mix))
  expect_no_smear(edit casting, 1800, (edit cast) => cast.step(fastest_pull, hand, mix))
}

// Half of all choices are at an end of their range, which is where stripes are pressed hardest.
fn often_extreme(edit rng: Rng, least: F64, most: F64) -> F64 {
  least + (most - least) * (2.0 * rng.float() - 0.5).clamp(0.0, 1.0)
}

test "no run of speeds, bends and mixes leaves a smear" (seed: u32) {
  set_time_limit(480s)
  var casting = Casting(seed), rng = random.new(seed)
  var pull = usual_pull, hand = Hand { y: 0.0, lead: 0.0 }, mix: Mix = even_mix
  expect_no_smear(edit casting, 3600, (edit cast) => {
    if rng.chance(1.0 / 300.0) {
      pull = often_extreme(edit rng, slowest_pull, fastest_pull)
      hand.y = often_extreme(edit rng, 0.0, mold.width)
      hand.lead = often_extreme(edit rng, -230.0, 230.0)
      mix = often_extreme(edit rng, 40.0, 60.0).round().to_int_clamped(40, 60)
    }

    cast.step(pull, hand, mix)
  })
}
