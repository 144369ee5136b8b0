// The picture shows the casting's own cells and tips, in each look.
import test_tabs { BrowserTab, TestColor, css }
import ../casting { Casting, Mark }
import ../mold
import ../seeds { Seeds }
import ../tips
import ../test_helpers/driving { KnownSeed, hold_pointer, open_desktop, open_page, pass_time }
import ../test_helpers/pixels {
  color, colors_down, is_ending_mark, is_fork_mark, is_plume_of_copper, is_plume_of_silver,
  shows_melt, shows_stripes,
}
import ../test_helpers/twin
import ./lost_gpu { expect_same_after_losing_gpu }
import ./saved_picture { expect_whole_strip, save_picture }

with test_tabs, Seeds = KnownSeed {}

test "the page opens on stripes of both solids, with the melt ahead of them" {
  set_time_limit(480s)
  tab = open_page()
  expect shows_stripes(tab, 20, 200) and shows_stripes(tab, 300, 400)
  expect shows_melt(tab, 780, 200)
}

test "the picture is of the frozen cells, and they look the same after the strip has moved on" {
  set_time_limit(480s)
  tab = open_page()
  cast = twin.pause_student(tab)
  twin.expect_strip_is_shown(tab, cast)

  // These spots have lost their glow.
  spots = twin.spots_in_window(cast)
    .filter(spot => F64(spot.column) < cast.front.reach[spot.lane] - 300.0)
  before = spots.map(spot => spot.color(tab, cast))

  // Pixels can only be compared if the strip has moved by a whole number of them, near enough.
  var later = copy cast, moved = 0.0
  while moved < 60.0 or not moved.is_near(moved.round(), 0.05) {
    twin.let_student_work(tab, edit later, if moved < 60.0 { 1s } else { 70ms })
    moved = later.front.furnace - cast.front.furnace
  }

  pass_time(tab, 0ms)
  twin.expect_strip_is_shown(tab, later)
  var changes = List<Int>()
  for k, spot in spots {
    x = spot.x(cast) - moved.round().to_int_clamped()
    if x < 0 { continue }
    (was, now) = (before[k], color(tab, x, spot.lane))
    changes.push(max((now.r - was.r).abs(), max((now.g - was.g).abs(), (now.b - was.b).abs())))
  }

  // What's left of a pixel, and of the glow, can still change a color a little.
  expect changes.size >= 20 and changes.all(change => change <= 6)
  expect changes.sum() <= changes.size
}

test "each tip glows, and has a plume of the ingredient that it rejects" {
  set_time_limit(480s)
  tab = open_page()
  var cast = twin.pause_student(tab)
  twin.work_by_hand(tab, edit cast, 15s, speed: 60)
  var plumes = List<mold.Solid>()
  for tip in tips.all(cast.stripes.all) {
    lane = mold.nearest_lane(tip.middle() / mold.ticks_per_lane)
    if not is_in_plain_view(cast, tip, lane) { continue }
    x = twin.front_x(cast, lane)
    is_of_copper = tip.stripe.solid == :copper

    // A hot copper tip is orange and a silver one is nearly white.
    glow = color(tab, x - 9, lane)
    expect glow.r > 190 and if is_of_copper { glow.b < 60 } else { glow.b > 150 }

    // A plume is faint where the neighbors have taken up most of it.
    if cast.melt.excess_copper(lane, 1).abs() < 0.06 { continue }
    plume = color(tab, x + 3, lane)
    expect if is_of_copper { is_plume_of_silver(plume) } else { is_plume_of_copper(plume) }
    plumes.push(tip.stripe.solid)
  }

  expect 2 <= plumes.count(solid => solid == :copper) <= plumes.size - 2
}

// A tip is wide, is nearly square to the mold, and has no ripple near it.
fn is_in_plain_view(cast: Casting, tip: tips.Tip, lane: Int) -> Bool {
  tip.stripe.width > 4 * mold.ticks_per_lane
    and cast.front.slope(lane).abs() < 0.3
    and cast.marks.all(mark => cast.steps - mark.step > 50 or (mark.y - F64(lane)).abs() > 25.0)
}

// The GPU's copy of the strip is a ring, so this goes on until just after that has wrapped around.
// What it held before in these lanes froze slowly, and isn't red.
test "after 8,192 columns, the picture is still of what has just frozen, on a new GPU or saved" {
  set_time_limit(3600s)
  tab = open_page()
  var cast = twin.pause_student(tab)

  // With a bulge, some lanes wrap well before the others.
  twin.work_by_hand(tab, edit cast, 93s, speed: 100, pointer: (780.0, 430.0))
  expect 8192.0 + 200.0 < cast.front.furnace < 8192.0 + 500.0
  twin.expect_strip_is_shown(tab, cast)
  tab.click("Speed tint")
  pass_time(tab, 0ms)
  expect_red(ridge_colors(tab, cast, _ => true))

  tab.click("Metal")
  pass_time(tab, 0ms)
  expect_same_after_losing_gpu(tab, cast)
  expect_whole_strip(save_picture(tab), cast)
}

// ## Looks

test "L goes through the looks in turn, and only the speed tint has a key" {
  set_time_limit(480s)
  tab = open_desktop()
  for look in ["Ink", "Speed tint", "Metal", "Ink"] {
    tab.press("l")
    expect tab.texts(css(".segmented [aria-pressed=true]")) == [look]
    expect tab.texts(css(".tints")).join("")
      == (if look == "Speed tint" { "Slow Fast" } else { "" })
  }
}

test "the ink look is dark stripes on pale paper" {
  set_time_limit(480s)
  tab = open_page()
  tab.click("Ink")
  pass_time(tab, 100ms)
  colors = colors_down(tab, 200, 300)
  expect colors.count(seen => seen.r > 200 and seen.b > 170) >= 2
  expect colors.count(seen => seen.r < seen.b < 120) >= 2
}

test "the speed tint is red where the front raced, and blue where it crept" {
  set_time_limit(480s)
  tab = open_page()
  var cast = twin.pause_student(tab)
  tab.click("Speed tint")
  expect tab.texts(css(".tints")) == ["Slow Fast"]
  twin.work_by_hand(tab, edit cast, 10s, speed: 100)
  expect_red(ridge_colors(tab, cast, speed => speed > 1.3))

  twin.work_by_hand(tab, edit cast, 24s, speed: 0)
  crept = ridge_colors(tab, cast, speed => speed < 0.2)
  expect crept.size >= 5 and crept.all(seen => seen.b > seen.r and seen.b > seen.g)
  expect crept.any(seen => seen.b > 170 and seen.g < 150)
}

fn expect_red(colors: [TestColor]) {
  expect colors.size >= 5 and colors.all(seen => seen.r > seen.g + 40 and seen.r > seen.b + 40)
  expect colors.any(seen => seen.r > 200 and seen.g < 140)
}

// The colors of the silver spots that froze at certain speeds.
fn ridge_colors(tab: BrowserTab, cast: Casting, is_wanted: fn(F64) -> Bool) -> List<TestColor> {
  ridges = twin.spots_in_window(cast).filter(spot => not spot.is_copper and is_wanted(spot.speed))
  ridges.map(spot => spot.color(tab, cast))
}

// ## Marks

// Looks leftward along a row, and returns the first x that has a certain color.
fn find_along(tab: BrowserTab, x: Int, y: Int, is_wanted: fn(TestColor) -> Bool) -> Int? {
  List.filled_by(60, k => x - k).first_where(at => is_wanted(color(tab, at, y)))
}

test "the hand leaves a trail of forks or of endings, which can be marked" {
  set_time_limit(480s)
  is_ahead = each(true, false)
  hand_x = if is_ahead { 740 } else { 380 }
  tab = open_page()
  tab.type("Speed", "70")
  hold_pointer(tab, F64(hand_x), 256.0)
  pass_time(tab, 12s)
  expect color(tab, hand_x, 256).b > 250 and color(tab, hand_x, 241).b > 250

  tab.pointer_up()
  tab.press("p")
  tab.press("m")
  pass_time(tab, 100ms)
  x = find_along(tab, hand_x - 40, 256, seen => is_fork_mark(seen) or is_ending_mark(seen))
    else panic("no mark")
  expect is_fork_mark(color(tab, x, 256)) == is_ahead

  tab.click("Mark the forks and endings")
  pass_time(tab, 100ms)
  expect not is_fork_mark(color(tab, x, 256)) and not is_ending_mark(color(tab, x, 256))
}

test "each mark is drawn around its own fork or ending" {
  set_time_limit(480s)
  tab = open_page()
  cast = twin.pause_student(tab)
  twin.expect_strip_is_shown(tab, cast)
  tab.press("m")
  pass_time(tab, 0ms)
  marks = cast.marks.filter(mark => stands_alone(cast, mark))
  expect 2 <= marks.count(mark => mark.fate == :splits) <= marks.size - 2
  for mark in marks {
    radius = if mark.fate == :splits { 6.5 } else { 5.5 }
    for (along, across) in [(-radius, 0.0), (radius, 0.0), (0.0, -radius), (0.0, radius)] {
      seen = color(tab, twin.x_of(cast, mark.column + along), (mark.y + across).to_int_clamped())
      expect if mark.fate == :splits { is_fork_mark(seen) } else { is_ending_mark(seen) }
    }
  }
}

// All of a mark is in the window, and no other mark or ripple covers it.
fn stands_alone(cast: Casting, mark: Mark) -> Bool {
  near = cast.marks.count(other => (other.column - mark.column).hypot(other.y - mark.y) < 28.0)
  near == 1
    and cast.steps - mark.step > 50
    and twin.x_of(cast, mark.column) > 10
    and 10.0 < mark.y < 502.0
}
