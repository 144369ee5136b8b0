import shading { vec2 }
import test_tabs { BrowserTab, TestColor, becomes_true, css, wait }
import ./camera { Camera }
import ./casting { Casting, Mark }
import ./front { Hand, slowest_pull }
import ./mold
import ./seeds { Seeds }
import ./tips
import ./test_helpers/driving { KnownSeed, hold_pointer, open_page, open_without_gpu, pass_time }
import ./test_helpers/pixels {
  color, colors_down, is_bare_mold, is_copper_not_silver, is_ending_mark, is_fork_mark, is_melt,
  is_plume_of_copper, is_plume_of_silver, shows_hand, shows_melt, shows_stripes,
}
import ./test_helpers/png { Picture }
import ./test_helpers/readouts { caption_says_she_is_at_work, ledger_column, tally_of }
import ./test_helpers/twin

with test_tabs, Seeds = KnownSeed {}

test "the page opens on stripes of both solids, with the melt ahead of them" {
  set_time_limit(480s)
  tab = open_page()
  expect shows_stripes(tab, 20, 200) and shows_stripes(tab, 300, 400)
  expect shows_melt(tab, 780, 200)
}

test "holding the pointer in the melt bends the front out to it" {
  set_time_limit(480s)
  tab = open_page()
  var cast = twin.pause_student(tab)
  twin.work_by_hand(tab, edit cast, 8s, speed: 60, pointer: (780.0, 120.0))
  expect front_x(cast, 120) > 730 and front_x(cast, 400) < 640
  expect shows_melt(tab, 720, 390)
  twin.expect_strip_is_shown(tab, cast)

  // These are where the melt would be, if the front were straight.
  spots = twin.spots_among(cast, 400, k => (100 + k % 40, cast.front.furnace + F64(k / 40)))
  expect spots.all(spot => is_copper_not_silver(spot.color(tab, cast)) == spot.is_copper)
}

test "the keyboard alone can bend the front, and let go of it" {
  set_time_limit(480s)
  tab = open_page()
  var cast = twin.pause_student(tab)
  for _ in 0..20 { tab.press("left") }
  for _ in 0..5 { tab.press("shift+right") }
  for _ in 0..4 { tab.press("shift+up") }
  twin.work_as_set(tab, edit cast, 6s, slowest_pull, Hand { y: 128.0, lead: 160.0 })
  expect front_x(cast, 128) > 680 and front_x(cast, 400) < 640

  tab.press("escape")
  twin.work_as_set(tab, edit cast, 1s, slowest_pull, none)
}

fn front_x(cast: Casting, lane: Int) -> Int { twin.x_of(cast, cast.front.reach[lane]) }

test "each tip glows, and has a plume of the ingredient that it rejects" {
  set_time_limit(480s)
  tab = open_page()
  var cast = twin.pause_student(tab)
  twin.work_by_hand(tab, edit cast, 15s, speed: 60)
  var plumes = List<mold.Solid>()
  for tip in tips.all(cast.stripes.all) {
    lane = mold.nearest_lane(tip.middle() / mold.ticks_per_lane)
    if not is_in_plain_view(cast, tip, lane) { continue }
    x = front_x(cast, lane)
    is_of_copper = tip.stripe.solid == :copper

    // A hot copper tip is orange and a silver one is nearly white.
    glow = color(tab, x - 9, lane)
    expect glow.r > 190 and if is_of_copper { glow.b < 60 } else { glow.b > 150 }

    // A plume is faint where the neighbors have taken up most of it.
    if cast.melt.excess_copper(lane, 1).abs() < 0.06 { continue }
    plume = color(tab, x + 3, lane)
    expect if is_of_copper { is_plume_of_silver(plume) } else { is_plume_of_copper(plume) }
    plumes.push(tip.stripe.solid)
  }

  expect 2 <= plumes.count(solid => solid == :copper) <= plumes.size - 2
}

// A tip is wide, is nearly square to the mold, and has no ripple near it.
fn is_in_plain_view(cast: Casting, tip: tips.Tip, lane: Int) -> Bool {
  tip.stripe.width > 4 * mold.ticks_per_lane
    and cast.front.slope(lane).abs() < 0.3
    and cast.marks.all(mark => cast.steps - mark.step > 50 or (mark.y - F64(lane)).abs() > 25.0)
}

test "the strip is still there after the GPU has been lost and found" {
  set_time_limit(480s)
  tab = open_page()
  var cast = twin.pause_student(tab)
  expect_same_after_losing_gpu(tab, cast)

  // It then goes on from where it was.
  steps = cast.steps
  twin.let_student_work(tab, edit cast, 2s)
  pass_time(tab, 0ms)
  expect cast.steps > steps + 100
  twin.expect_strip_is_shown(tab, cast)
}

test "the page goes on after the GPU was lost and found while its tab was hidden" {
  set_time_limit(480s)
  tab = open_page()
  tab.hide()
  tab.lose_gpu(missing_for: 1s)
  wait(10s)
  tab.show()
  pass_time(tab, 3s)
  twin.expect_strip_is_shown(tab, twin.pause_student(tab))
}

test "the strip is as it was, whenever the GPU goes and comes back, and however often" {
  set_time_limit(960s)
  tab = open_page()
  cast = twin.pause_student(tab)
  spots = twin.spots_in_window(cast)[..20]
  before = spots.map(spot => spot.color(tab, cast))
  for is_hidden_at_loss in [false, true] {
    for is_hidden_at_return in [false, true] {
      for outages in [List.filled(1, 0s), List.filled(2, 3s)] {
        tab.click("Ink")
        pass_time(tab, 0ms)
        tab.set_gpu_drawing(false)
        for outage in outages {
          set_hidden(tab, is_hidden_at_loss)
          tab.lose_gpu(missing_for: outage)
          wait(500ms)
          set_hidden(tab, is_hidden_at_return)
          wait(outage + 3s)
        }

        tab.show()
        tab.click("Metal")
        pass_time(tab, 3s)
        expect spots.map(spot => spot.color(tab, cast)) == before
      }
    }
  }
}

fn set_hidden(tab: BrowserTab, is_hidden: Bool) {
  if is_hidden { tab.hide() } else { tab.show() }
}

// The look changes while there's no GPU, so a frame that was left on the canvas wouldn't pass.
fn expect_same_after_losing_gpu(tab: BrowserTab, cast: Casting) {
  spots = twin.spots_in_window(cast)
  before = spots.map(spot => spot.color(tab, cast))
  tab.click("Ink")
  pass_time(tab, 0ms)
  expect spots.map(spot => spot.color(tab, cast)) != before

  tab.lose_gpu(missing_for: 1s)
  tab.click("Metal")
  pass_time(tab, 3s)
  expect spots.map(spot => spot.color(tab, cast)) == before
}

test "the picture is of the frozen cells, and they look the same after the strip has moved on" {
  set_time_limit(480s)
  tab = open_page()
  cast = twin.pause_student(tab)
  twin.expect_strip_is_shown(tab, cast)

  // These spots have lost their glow.
  spots = twin.spots_in_window(cast)
    .filter(spot => F64(spot.column) < cast.front.reach[spot.lane] - 300.0)
  before = spots.map(spot => spot.color(tab, cast))

  // Pixels can only be compared if the strip has moved by a whole number of them, near enough.
  var later = copy cast, moved = 0.0
  while moved < 60.0 or not moved.is_near(moved.round(), 0.05) {
    twin.let_student_work(tab, edit later, if moved < 60.0 { 1s } else { 70ms })
    moved = later.front.furnace - cast.front.furnace
  }

  pass_time(tab, 0ms)
  twin.expect_strip_is_shown(tab, later)
  var changes = List<Int>()
  for k, spot in spots {
    x = spot.x(cast) - moved.round().to_int_clamped()
    if x < 0 { continue }
    (was, now) = (before[k], color(tab, x, spot.lane))
    changes.push(max((now.r - was.r).abs(), max((now.g - was.g).abs(), (now.b - was.b).abs())))
  }

  // What's left of a pixel, and of the glow, can still change a color a little.
  expect changes.size >= 20 and changes.all(change => change <= 6)
  expect changes.sum() <= changes.size
}

// Looks leftward along a row, and returns the first x that has a certain color.
fn find_along(tab: BrowserTab, x: Int, y: Int, is_wanted: fn(TestColor) -> Bool) -> Int? {
  List.filled_by(60, k => x - k).first_where(at => is_wanted(color(tab, at, y)))
}

test "the hand leaves a trail of forks or of endings, which can be marked" {
  set_time_limit(480s)
  is_ahead = each(true, false)
  hand_x = if is_ahead { 740 } else { 380 }
  tab = open_page()
  tab.type("Speed", "70")
  hold_pointer(tab, F64(hand_x), 256.0)
  pass_time(tab, 12s)
  expect color(tab, hand_x, 256).b > 250 and color(tab, hand_x, 241).b > 250

  tab.pointer_up()
  tab.press("p")
  tab.press("m")
  pass_time(tab, 100ms)
  x = find_along(tab, hand_x - 40, 256, seen => is_fork_mark(seen) or is_ending_mark(seen))
    else panic("no mark")
  expect is_fork_mark(color(tab, x, 256)) == is_ahead

  tab.click("Mark the forks and endings")
  pass_time(tab, 100ms)
  expect not is_fork_mark(color(tab, x, 256)) and not is_ending_mark(color(tab, x, 256))
}

test "each mark is drawn around its own fork or ending" {
  set_time_limit(480s)
  tab = open_page()
  cast = twin.pause_student(tab)
  twin.expect_strip_is_shown(tab, cast)
  tab.press("m")
  pass_time(tab, 0ms)
  marks = cast.marks.filter(mark => stands_alone(cast, mark))
  expect 2 <= marks.count(mark => mark.fate == :splits) <= marks.size - 2
  for mark in marks {
    radius = if mark.fate == :splits { 6.5 } else { 5.5 }
    for (along, across) in [(-radius, 0.0), (radius, 0.0), (0.0, -radius), (0.0, radius)] {
      seen = color(tab, twin.x_of(cast, mark.column + along), (mark.y + across).to_int_clamped())
      expect if mark.fate == :splits { is_fork_mark(seen) } else { is_ending_mark(seen) }
    }
  }
}

// All of a mark is in the window, and no other mark or ripple covers it.
fn stands_alone(cast: Casting, mark: Mark) -> Bool {
  near = cast.marks.count(other => (other.column - mark.column).hypot(other.y - mark.y) < 28.0)
  near == 1
    and cast.steps - mark.step > 50
    and twin.x_of(cast, mark.column) > 10
    and 10.0 < mark.y < 502.0
}

test "the ink look is dark stripes on pale paper" {
  set_time_limit(480s)
  tab = open_page()
  tab.click("Ink")
  pass_time(tab, 100ms)
  colors = colors_down(tab, 200, 300)
  expect colors.count(seen => seen.r > 200 and seen.b > 170) >= 2
  expect colors.count(seen => seen.r < seen.b < 120) >= 2
}

test "the speed tint is red where the front raced, and blue where it crept" {
  set_time_limit(480s)
  tab = open_page()
  var cast = twin.pause_student(tab)
  tab.click("Speed tint")
  expect tab.texts(css(".tints")) == ["Slow Fast"]
  twin.work_by_hand(tab, edit cast, 10s, speed: 100)
  expect_red(ridge_colors(tab, cast, speed => speed > 1.3))

  twin.work_by_hand(tab, edit cast, 24s, speed: 0)
  crept = ridge_colors(tab, cast, speed => speed < 0.2)
  expect crept.size >= 5 and crept.all(seen => seen.b > seen.r and seen.b > seen.g)
  expect crept.any(seen => seen.b > 170 and seen.g < 150)
}

fn expect_red(colors: [TestColor]) {
  expect colors.size >= 5 and colors.all(seen => seen.r > seen.g + 40 and seen.r > seen.b + 40)
  expect colors.any(seen => seen.r > 200 and seen.g < 140)
}

// The colors of the silver spots that froze at certain speeds.
fn ridge_colors(tab: BrowserTab, cast: Casting, is_wanted: fn(F64) -> Bool) -> List<TestColor> {
  ridges = twin.spots_in_window(cast).filter(spot => not spot.is_copper and is_wanted(spot.speed))
  ridges.map(spot => spot.color(tab, cast))
}

test "from far away the whole strip shows, and a long one wraps into rows" {
  set_time_limit(480s)
  tab = open_page()
  tab.click("Show all")
  pass_time(tab, 1s)
  expect colors_down(tab, 10, 400).all(is_bare_mold) and colors_down(tab, 700, 40).all(is_bare_mold)
  expect shows_stripes(tab, 300, 300)

  tab.type("Speed", "100")
  pass_time(tab, 14s)
  tab.scroll_by(css("canvas"), 0.0, 3000.0)
  pass_time(tab, 1s)
  expect shows_stripes(tab, 700, 100) and shows_melt(tab, 790, 400)
}

test "from far away, a drag that strays over the wall leaves the hand at that wall" {
  set_time_limit(480s)
  tab = open_page()
  cast = twin.pause_student(tab)
  tab.click("Show all")
  pass_time(tab, 2s)
  lens = Camera(800, 512, Camera(800, 512).zoom_to_fit(F32(cast.front.furnace)))
  wall_y = lens.to_window(vec2(0, 0)).y.to_int_clamped()
  hold_pointer(tab, 770.0, 300.0)
  pass_time(tab, 0ms)
  expect shows_hand(tab, 770, 300) and not shows_hand(tab, 770, wall_y)

  tab.point_at(css("canvas"), 770.0, F64(wall_y - 40))
  pass_time(tab, 0ms)
  expect shows_hand(tab, 770, wall_y)
}

test "each arrow moves the hand its own way, in a wide window or a tall one, as far as it can go" {
  set_time_limit(480s)
  (width, height, start_x, start_y) = each((800, 512, 560, 256), (512, 800, 256, 240))
  tab = open_page()
  tab.resize(width, height)
  tab.press("p")
  for (key, right, down) in [("right", 32, 0), ("down", 32, 32), ("left", 0, 32), ("up", 0, 0)] {
    tab.press("shift+{key}")
    pass_time(tab, 0ms)
    expect shows_hand(tab, start_x + right, start_y + down)
  }

  // It stops at the wall and at the longest lead, so the very next key brings it back.
  for _ in 0..12 {
    tab.press("shift+right")
    tab.press("shift+up")
  }

  tab.press("shift+left")
  tab.press("shift+down")
  pass_time(tab, 0ms)
  expect if width > height { shows_hand(tab, 758, 32) } else { shows_hand(tab, 480, 42) }
}

// The GPU's copy of the strip is a ring, so this goes on until just after that has wrapped around.
// What it held before in these lanes froze slowly, and isn't red.
test "after 8,192 columns, the picture is still of what has just frozen, on a new GPU or saved" {
  set_time_limit(3600s)
  tab = open_page()
  var cast = twin.pause_student(tab)

  // With a bulge, some lanes wrap well before the others.
  twin.work_by_hand(tab, edit cast, 93s, speed: 100, pointer: (780.0, 430.0))
  expect 8192.0 + 200.0 < cast.front.furnace < 8192.0 + 500.0
  twin.expect_strip_is_shown(tab, cast)
  tab.click("Speed tint")
  pass_time(tab, 0ms)
  expect_red(ridge_colors(tab, cast, _ => true))

  tab.click("Metal")
  pass_time(tab, 0ms)
  expect_same_after_losing_gpu(tab, cast)
  expect_whole_strip(save_picture(tab), cast)
}

// How many times the solid changes down a line of 120 pixels.
fn count_edges(tab: BrowserTab) -> Int {
  is_bright = List.filled_by(30, k => color(tab, 60, 200 + 4 * k).b > 90)
  List.filled_by(29, k => is_bright[k] != is_bright[k + 1]).count(differs => differs)
}

test "a pinch zooms in, without bending the front" {
  set_time_limit(480s)
  tab = open_page(has_touch_screen: true)
  usual = count_edges(tab)
  tab.finger_down(css("canvas"), 380.0, 300.0)
  tab.finger_down(css("canvas"), 420.0, 300.0, finger: 2)
  tab.finger_move(css("canvas"), 780.0, 300.0, finger: 2)
  pass_time(tab, 1s)
  expect tab.is_disabled("Zoom in") and caption_says_she_is_at_work(tab)
  expect 0 < 2 * count_edges(tab) < usual
}

test "the slider's speed sets how many stripes there are, and the caption counts them" {
  set_time_limit(480s)
  tab = open_page()
  tab.type("Speed", "100")
  expect tab.texts(css(".speed .number")) == ["2.8×"]
  pass_time(tab, 6s)
  fast = tally_of(tab)

  tab.type("Speed", "0")
  pass_time(tab, 14s)
  slow = tally_of(tab)
  expect fast[0] > 100 and slow[0] < 80
  expect slow[2] - fast[2] > 15 > slow[1] - fast[1]
}

test "the ledger adds up for both ingredients, and each solid has mostly its own" {
  set_time_limit(480s)
  tab = open_page()
  tab.click("How it works")
  pass_time(tab, 1s)
  (silver, copper) = (ledger_column(tab, 2), ledger_column(tab, 3))
  expect silver[..3].sum() == silver[3] == copper[3] == copper[..3].sum()
  expect silver[0] + copper[0] == 512 * 12 * 32_768
  expect silver[1] > 6 * copper[1] > 0 and copper[2] > 6 * silver[2] > 0

  pass_time(tab, 1s)
  expect ledger_column(tab, 2)[3] > silver[3] and tab.is_visible("Where the atoms are")
  tab.click("Close")
  expect not tab.is_visible("Where the atoms are")
}

test "a saved picture is a PNG of the whole strip, from its start to the melt" {
  set_time_limit(480s)
  tab = open_page()
  cast = twin.pause_student(tab)
  picture = save_picture(tab)

  // It has two pixels for each column and lane.
  expect 2200 < picture.width < 2400 and picture.height == 1024
  expect_whole_strip(picture, cast)
}

fn save_picture(tab: BrowserTab) -> Picture {
  tab.click("Save a picture of the whole strip")
  expect becomes_true(5s, () => tab.downloads().size == 1)
  saved = tab.downloads()[0]
  expect saved.name == "stripes.png" and saved.body.size > 200_000
  png.read(saved.body)
}

// The picture begins with the first column that every lane remembers, and ends 300 columns ahead of
// the furnace.
fn expect_whole_strip(picture: Picture, cast: Casting) {
  start = F64(max((cast.strip.lengths.max() else 0) - 8192, 0))
  length = cast.front.furnace + 300.0 - start
  at_start = twin.spots_among(cast, 512, lane => (lane, start + 4.0))
  all_along =
    twin.spots_among(cast, 9000, k => (k * 101 % 512, start + 4.0 + length * F64(k) / 9000.0))
  for spot in at_start + all_along {
    x = (F64(spot.column) + 0.5 - start) / length * F64(picture.width)
    y = (F64(spot.lane) + 0.5) / 512.0 * F64(picture.height)
    expect is_copper_not_silver(picture.at(x.to_int_clamped(), y.to_int_clamped()))
      == spot.is_copper
  }

  for y in 0..picture.height { expect is_melt(picture.at(picture.width - 1, y)) }
}

test "a pause holds the picture still" {
  set_time_limit(480s)
  tab = open_page()
  tab.click("Pause")
  pass_time(tab, 100ms)
  still = colors_down(tab, 300, 300)
  pass_time(tab, 1s)
  expect colors_down(tab, 300, 300) == still and tab.is_visible("Paused.")

  tab.press("p")
  pass_time(tab, 1s)
  expect colors_down(tab, 300, 300) != still
}

test "the student steps aside for 20 seconds after a bend, or for good if she's sent home" {
  set_time_limit(480s)
  tab = open_without_gpu()
  expect caption_says_she_is_at_work(tab)
  for key in ["shift+right", "escape"] { tab.press(key) }
  wait(19s)
  expect not caption_says_she_is_at_work(tab)
  wait(2s)
  expect caption_says_she_is_at_work(tab)

  tab.click("Let the student work")
  wait(30s)
  expect not caption_says_she_is_at_work(tab)
  tab.press("s")
  expect caption_says_she_is_at_work(tab)

  tab.press("left")
  wait(30s)
  expect tab.texts(css(".speed .number")) == ["0.9×"] and not caption_says_she_is_at_work(tab)
}

test "the keys' hand keeps the student away until it's let go, or she's called back" {
  set_time_limit(480s)
  tab = open_without_gpu()
  tab.press("shift+right")
  wait(30s)
  expect tab.is_visible("Shift and an arrow moves the hand. Escape lets go.")
  tab.press("escape")
  wait(19s)
  expect not caption_says_she_is_at_work(tab)
  wait(2s)
  expect caption_says_she_is_at_work(tab)

  tab.press("shift+left")
  expect not caption_says_she_is_at_work(tab)
  tab.press("s")
  expect caption_says_she_is_at_work(tab)
}

test "a second finger doesn't hand the front to the student while the first is bending it" {
  set_time_limit(480s)
  tab = open_without_gpu(has_touch_screen: true)
  tab.finger_down(css("canvas"), 700.0, 300.0)
  wait(5s)
  tab.finger_down(css("canvas"), 420.0, 300.0, finger: 2)
  wait(1s)
  expect not caption_says_she_is_at_work(tab)
}

type Parting = lift | cancel | second_finger | both_lift

test "however long a hold is, and however it ends, the student waits for 20 seconds after it" {
  set_time_limit(480s)
  tab = open_without_gpu(has_touch_screen: true)
  for held in [1s, 30s] {
    for parting in Parting.all {
      tab.finger_down(css("canvas"), 700.0, 300.0)
      wait(held)
      expect not caption_says_she_is_at_work(tab)
      match parting {
        :lift => tab.finger_up()
        :cancel => tab.cancel_touch()
        :second_finger => tab.finger_down(css("canvas"), 420.0, 300.0, finger: 2)
        :both_lift => {
          tab.finger_down(css("canvas"), 420.0, 300.0, finger: 2)
          tab.finger_up()
          tab.finger_up(finger: 2)
        }
      }

      wait(19s)
      expect not caption_says_she_is_at_work(tab)
      wait(2s)
      expect caption_says_she_is_at_work(tab)
      if parting == :second_finger { tab.cancel_touch() }
    }
  }
}

test "a browser without a GPU is told so" {
  tab = open_without_gpu()
  wait(100ms)
  expect tab.is_visible("This page needs WebGPU.")
}
