// The pointer and the keys put a hand on the front.
import shading { vec2 }
import test_tabs { css }
import ../camera { Camera }
import ../front { Hand, slowest_pull }
import ../seeds { Seeds }
import ../test_helpers/driving { KnownSeed, hold_pointer, open_page, pass_time, pass_unseen }
import ../test_helpers/pixels { is_copper_not_silver, shows_hand, shows_melt }
import ../test_helpers/readouts { measure_button_is_on }
import ../test_helpers/twin

with test_tabs, Seeds = KnownSeed {}

test "holding the pointer in the melt bends the front out to it" {
  set_time_limit(480s)
  tab = open_page()
  var cast = twin.pause_student(tab)
  twin.work_by_hand(tab, edit cast, 8s, speed: 60, pointer: (780.0, 120.0))
  expect twin.front_x(cast, 120) > 730 and twin.front_x(cast, 400) < 640
  expect shows_melt(tab, 720, 390)
  twin.expect_strip_is_shown(tab, cast)

  // These are where the melt would be, if the front were straight.
  spots = twin.spots_among(cast, 400, k => (100 + k % 40, cast.front.furnace + F64(k / 40)))
  expect spots.all(spot => is_copper_not_silver(spot.color(tab, cast)) == spot.is_copper)
}

test "the keyboard alone can bend the front, and let go of it" {
  set_time_limit(480s)
  tab = open_page()
  var cast = twin.pause_student(tab)
  for _ in 0..20 { tab.press("left") }
  for _ in 0..5 { tab.press("shift+right") }
  for _ in 0..4 { tab.press("shift+up") }
  twin.work_as_set(tab, edit cast, 6s, slowest_pull, Hand { y: 128.0, lead: 160.0 })
  expect twin.front_x(cast, 128) > 680 and twin.front_x(cast, 400) < 640

  tab.press("escape")
  twin.work_as_set(tab, edit cast, 1s, slowest_pull, none)
}

test "from far away, a drag that strays over the wall leaves the hand at that wall" {
  set_time_limit(480s)
  tab = open_page()
  cast = twin.pause_student(tab)
  tab.click("Show all")
  pass_time(tab, 2s)
  lens = Camera(800, 512, Camera(800, 512).zoom_to_fit(F32(cast.front.furnace)))
  wall_y = lens.to_window(vec2(0, 0)).y.to_int_clamped()
  hold_pointer(tab, 770.0, 300.0)
  pass_time(tab, 0ms)
  expect shows_hand(tab, 770, 300) and not shows_hand(tab, 770, wall_y)

  tab.point_at(css("canvas"), 770.0, F64(wall_y - 40))
  pass_time(tab, 0ms)
  expect shows_hand(tab, 770, wall_y)
}

test "each arrow moves the hand its own way, in a wide window or a tall one, as far as it can go" {
  set_time_limit(480s)
  (width, height, start_x, start_y) = each((800, 512, 560, 256), (512, 800, 256, 240))
  tab = open_page()
  tab.resize(width, height)
  tab.press("p")
  for (key, right, down) in [("right", 32, 0), ("down", 32, 32), ("left", 0, 32), ("up", 0, 0)] {
    tab.press("shift+{key}")
    pass_time(tab, 0ms)
    expect shows_hand(tab, start_x + right, start_y + down)
  }

  // It stops at the wall and at the longest lead, so the very next key brings it back.
  for _ in 0..12 {
    tab.press("shift+right")
    tab.press("shift+up")
  }

  tab.press("shift+left")
  tab.press("shift+down")
  pass_time(tab, 0ms)
  expect if width > height { shows_hand(tab, 758, 32) } else { shows_hand(tab, 480, 42) }
}

test "no hold from before measuring, or from during it, bends the front afterward" {
  set_time_limit(480s)
  tab = open_page()
  var cast = twin.pause_student(tab)
  for _ in 0..20 { tab.press("left") }
  tab.press("shift+right")
  tab.press("r")
  tab.press("shift+right")
  hold_pointer(tab, 780.0, 120.0)
  tab.press("r")
  tab.press("p")
  pass_unseen(tab, 1s)
  tab.press("p")
  tab.pointer_up()

  // The twin has no hand on it, and is checked against the page's ledger.
  twin.work_as_set(tab, edit cast, 1s, front.slowest_pull, none)
  expect not measure_button_is_on(tab)
}
