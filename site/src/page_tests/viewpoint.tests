// Zooming, and moving the view along the strip while measuring.
import test_tabs { BrowserTab, css }
import ../camera { Camera }
import ../casting { Casting }
import ../seeds { Seeds }
import ../test_helpers/driving {
  KnownSeed, hold_pointer, open_desktop, open_page, open_phone, pass_time, pass_unseen,
}
import ../test_helpers/pixels {
  color, colors_down, is_bare_mold, is_copper_not_silver, shows_melt, shows_stripes,
}
import ../test_helpers/readouts { caption_says_she_is_at_work, columns_back }
import ../test_helpers/twin

with test_tabs, Seeds = KnownSeed {}

// ## Zooming

test "from far away the whole strip shows, and a long one wraps into rows" {
  set_time_limit(480s)
  tab = open_page()
  tab.click("Show all")
  pass_time(tab, 1s)
  expect colors_down(tab, 10, 400).all(is_bare_mold) and colors_down(tab, 700, 40).all(is_bare_mold)
  expect shows_stripes(tab, 300, 300)

  tab.type("Speed", "100")
  pass_time(tab, 14s)
  tab.scroll_by(css("canvas"), 0.0, 3000.0)
  pass_time(tab, 1s)
  expect shows_stripes(tab, 700, 100) and shows_melt(tab, 790, 400)
}

// How many times the solid changes down a line of 120 pixels.
fn count_edges(tab: BrowserTab) -> Int {
  is_bright = List.filled_by(30, k => color(tab, 60, 200 + 4 * k).b > 90)
  List.filled_by(29, k => is_bright[k] != is_bright[k + 1]).count(differs => differs)
}

test "a pinch zooms in, without bending the front" {
  set_time_limit(480s)
  tab = open_page(has_touch_screen: true)
  usual = count_edges(tab)
  tab.finger_down(css("canvas"), 380.0, 300.0)
  tab.finger_down(css("canvas"), 420.0, 300.0, finger: 2)
  tab.finger_move(css("canvas"), 780.0, 300.0, finger: 2)
  pass_time(tab, 1s)
  expect tab.is_disabled("Zoom in") and caption_says_she_is_at_work(tab)
  expect 0 < 2 * count_edges(tab) < usual
}

fn expect_scale(tab: BrowserTab, label: Str, pixels: F64) {
  expect tab.texts(css(".scale")) == [label]
  expect tab.bounding_box(css(".scale span")).width.is_near(pixels, 0.1)
}

test "the scale bar is true in any window, on any screen and at any zoom" {
  set_time_limit(480s)
  tab = open_page()
  cast = twin.pause_student(tab)
  tab.resize(390, 800, pixel_ratio: 3.0)
  pass_unseen(tab, 0ms)
  expect_scale(tab, "10 µm", 76.2)

  tab.resize(1280, 720)
  pass_unseen(tab, 0ms)
  expect_scale(tab, "10 µm", 140.6)

  for _ in 0..2 { tab.click("Zoom in") }
  pass_unseen(tab, 2s)
  expect_scale(tab, "2 µm", 112.5)

  tab.click("Show all")
  pass_unseen(tab, 2s)
  expect_scale(tab, "10 µm", 140.625 * F64(Camera(1280, 720).zoom_to_fit(F32(cast.length()))))
}

test "the usual view is a stop on the way in from Show all" {
  set_time_limit(480s)
  tab = open_desktop()
  for label in ["Pause", "Show all"] { tab.click(label) }
  pass_unseen(tab, 2s)
  expect tab.texts(css(".scale")) == ["10 µm"]
  expect tab.bounding_box(css(".scale span")).width.is_near(101.0, 0.5)

  for label in ["10 µm", "5 µm"] {
    tab.press("up")
    pass_unseen(tab, 2s)
    expect_scale(tab, label, 140.6)
  }
}

// ## Moving

fn tip_of(cast: Casting) -> F64 { F64(cast.strip.lengths.max() else panic("it has lanes")) }

// The 800×512 window has this column and y in its middle, and `zoom` pixels for each cell.
fn expect_view(tab: BrowserTab, cast: Casting, column: F64, y: F64, zoom: F64) {
  pass_time(tab, 1500ms)
  expect columns_back(tab).is_near(tip_of(cast) - column, 0.6)
  spots = twin.spots_among(
    cast,
    200,
    k => (
      (y + F64(k * 101 % 500 - 250) / zoom).to_int_clamped(),
      max(column + F64(k * 37 % 780 - 390) / zoom, 4.0),
    ),
  )
  for spot in spots {
    right = (F64(spot.column) + 0.5 - column) * zoom
    down = (F64(spot.lane) + 0.5 - y) * zoom
    shown = color(tab, (400.0 + right).to_int_clamped(), (256.0 + down).to_int_clamped())
    expect is_copper_not_silver(shown) == spot.is_copper
  }
}

test "the keys and the mouse move the view along and across, until measuring ends" {
  set_time_limit(960s)
  tab = open_page()
  var cast = twin.pause_student(tab)
  twin.let_student_work(tab, edit cast, 15s)
  tab.press("r")
  for key in ["end", "pageup", "home", "shift+left", "pagedown", "shift+left"] { tab.press(key) }
  expect_view(tab, cast, 720.5, 256.0, 1.0)

  // A wheel that turns sideways moves the view, and doesn't zoom.
  for pixels in [-300.0, 300.0] {
    was = columns_back(tab)
    tab.scroll_by(css("canvas"), pixels, 0.0)
    pass_unseen(tab, 0ms)
    expect columns_back(tab).is_near(was - pixels, 1.1)
  }

  for _ in 0..2 { tab.press("up") }
  pass_unseen(tab, 2s)
  for _ in 0..20 { tab.press("shift+down") }
  tab.key_down("shift")
  hold_pointer(tab, 500.0, 200.0)
  tab.point_at(css("canvas"), 700.0, 240.0)
  tab.pointer_up()
  tab.key_up("shift")
  expect_view(tab, cast, 720.5 - 50.0, 448.0 - 10.0, 4.0)

  // The map's frame goes to the pointer, and has the size of what's in sight.
  map = tab.bounding_box(css(".map"))
  tab.point_at(css(".map"), map.width / 2.0, map.height / 2.0)
  tab.pointer_down()
  tab.point_at(css(".map"), map.width / 3.0, map.height / 4.0)
  tab.pointer_up()
  expect_view(tab, cast, 0.5 + (tip_of(cast) - 1.0) / 3.0, 128.0, 4.0)
  frame = tab.bounding_box(css(".map div"))
  expect (frame.x + frame.width / 2.0).is_near(map.x + map.width / 3.0, 0.5)
  expect frame.width.is_near(map.width * 200.0 / tip_of(cast), 0.5)
  expect frame.y.is_near(map.y + map.height / 8.0, 0.5) and frame.height == map.height / 4.0

  for key in ["down", "down", "r"] { tab.press(key) }
  pass_time(tab, 2s)
  twin.expect_strip_is_shown(tab, cast)
}

test "two fingers drag the strip, in a window where the front climbs" {
  set_time_limit(480s)
  tab = open_phone()
  tab.tap("Measure")
  before = columns_back(tab)
  tab.finger_down(css("canvas"), 100.0, 400.0)
  tab.finger_down(css("canvas"), 300.0, 400.0, finger: 2)
  for step in 1..=10 {
    tab.finger_move(css("canvas"), 100.0, 400.0 - 10.0 * F64(step))
    tab.finger_move(css("canvas"), 300.0, 400.0 - 10.0 * F64(step), finger: 2)
  }

  pass_unseen(tab, 0ms)
  expect (columns_back(tab) - before).is_near(100.0 * 512.0 / 390.0, 1.5)
}
