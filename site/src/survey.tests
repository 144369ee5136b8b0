import test_tabs { BrowserTab, css, wait }
import ./casting { Casting }
import ./front
import ./seeds { Seeds }
import ./test_helpers/driving {
  KnownSeed, hold_pointer, open_page, open_phone, open_without_gpu, pass_time, pass_unseen,
}
import ./test_helpers/pixels { color, is_copper_not_silver }
import ./test_helpers/readouts {
  columns_back, her_button_is_on, ledger_column, measure_button_is_on,
}
import ./test_helpers/twin

with test_tabs, Seeds = KnownSeed {}

// The counts of stripes, forks, endings and atoms, and the speed.
fn counts_of(tab: BrowserTab) -> (List<Text>, List<Int>) {
  tab.click("How it works")
  pass_unseen(tab, 0ms)
  atoms = ledger_column(tab, 2) + ledger_column(tab, 3)
  tab.click("Close")
  (tab.texts(css(".tally li, .speed .number")), atoms)
}

test "measuring sends the student home, and calling her back ends it" {
  tab = open_without_gpu()
  tab.press("r")
  expect measure_button_is_on(tab) and not her_button_is_on(tab)
  tab.click("Let the student work")
  expect not measure_button_is_on(tab) and her_button_is_on(tab)

  // She had only stepped aside here, and would have come back.
  for key in ["shift+right", "escape"] { tab.press(key) }
  for _ in 0..2 { tab.click("Measure") }
  wait(30s)
  expect not measure_button_is_on(tab) and not her_button_is_on(tab)
}

test "the casting stands still while measuring, and then goes on unless Pause is on" {
  set_time_limit(480s)
  tab = open_page()
  tab.click("Measure")
  before = counts_of(tab)
  pass_unseen(tab, 2s)
  tab.click("Pause")
  tab.click("Measure")
  pass_unseen(tab, 2s)
  expect counts_of(tab) == before and tab.is_visible("Paused.")

  tab.click("Measure")
  tab.click("Pause")
  pass_unseen(tab, 2s)
  expect counts_of(tab) == before
  tab.click("Measure")
  expect counts_of(tab) != before
}

test "a minute of moving the view and laying lines changes nothing, and the student stays away" {
  set_time_limit(960s)
  tab = open_page()
  tab.click("Measure")
  before = counts_of(tab)
  at_front = columns_back(tab)
  for key in ["home", "shift+right", "up", "shift+down", "pagedown", "down"] {
    tab.press(key)
    tab.press("t")
    hold_pointer(tab, 420.0, 100.0)
    tab.point_at(css("canvas"), 780.0, 300.0)
    pass_unseen(tab, 10s)
    tab.pointer_up()
  }

  expect counts_of(tab) == before and tab.is_visible("Reading 6") and columns_back(tab) != at_front
  for _ in 0..2 { tab.click("Measure") }
  pass_unseen(tab, 0ms)
  expect columns_back(tab) == at_front

  tab.click("Measure")
  pass_unseen(tab, 30s)
  expect counts_of(tab).1 != before.1 and not her_button_is_on(tab)
}

test "How it works explains the experiment" {
  tab = open_without_gpu()
  tab.press("?")
  expect tab.has_text(css(".about"), "A slanting line crosses fewer edges, so it reads too wide")
  expect tab.has_text(css(".about"), "Lay a test line at the view's middle")
}

test "no hold from before measuring, or from during it, bends the front afterward" {
  set_time_limit(480s)
  tab = open_page()
  var cast = twin.pause_student(tab)
  for _ in 0..20 { tab.press("left") }
  tab.press("shift+right")
  tab.press("r")
  tab.press("shift+right")
  hold_pointer(tab, 780.0, 120.0)
  tab.press("r")
  tab.press("p")
  pass_unseen(tab, 1s)
  tab.press("p")
  tab.pointer_up()

  // The twin has no hand on it, and is checked against the page's ledger.
  twin.work_as_set(tab, edit cast, 1s, front.slowest_pull, none)
  expect not measure_button_is_on(tab)
}

fn tip_of(cast: Casting) -> F64 { F64(cast.strip.lengths.max() else panic("it has lanes")) }

// The 800×512 window has this column and y in its middle, and `zoom` pixels for each cell.
fn expect_view(tab: BrowserTab, cast: Casting, column: F64, y: F64, zoom: F64) {
  pass_time(tab, 1500ms)
  expect columns_back(tab).is_near(tip_of(cast) - column, 0.6)
  spots = twin.spots_among(
    cast,
    200,
    k => (
      (y + F64(k * 101 % 500 - 250) / zoom).to_int_clamped(),
      max(column + F64(k * 37 % 780 - 390) / zoom, 4.0),
    ),
  )
  for spot in spots {
    right = (F64(spot.column) + 0.5 - column) * zoom
    down = (F64(spot.lane) + 0.5 - y) * zoom
    shown = color(tab, (400.0 + right).to_int_clamped(), (256.0 + down).to_int_clamped())
    expect is_copper_not_silver(shown) == spot.is_copper
  }
}

test "the keys and the mouse move the view along and across, until measuring ends" {
  set_time_limit(960s)
  tab = open_page()
  var cast = twin.pause_student(tab)
  twin.let_student_work(tab, edit cast, 15s)
  tab.press("r")
  for key in ["end", "pageup", "home", "shift+left", "pagedown", "shift+left"] { tab.press(key) }
  expect_view(tab, cast, 720.5, 256.0, 1.0)

  // A wheel that turns sideways moves the view, and doesn't zoom.
  for pixels in [-300.0, 300.0] {
    was = columns_back(tab)
    tab.scroll_by(css("canvas"), pixels, 0.0)
    pass_unseen(tab, 0ms)
    expect columns_back(tab).is_near(was - pixels, 1.1)
  }

  for _ in 0..2 { tab.press("up") }
  pass_unseen(tab, 2s)
  for _ in 0..20 { tab.press("shift+down") }
  tab.key_down("shift")
  hold_pointer(tab, 500.0, 200.0)
  tab.point_at(css("canvas"), 700.0, 240.0)
  tab.pointer_up()
  tab.key_up("shift")
  expect_view(tab, cast, 720.5 - 50.0, 448.0 - 10.0, 4.0)

  // The map's frame goes to the pointer, and has the size of what's in sight.
  map = tab.bounding_box(css(".map"))
  tab.point_at(css(".map"), map.width / 2.0, map.height / 2.0)
  tab.pointer_down()
  tab.point_at(css(".map"), map.width / 3.0, map.height / 4.0)
  tab.pointer_up()
  expect_view(tab, cast, 0.5 + (tip_of(cast) - 1.0) / 3.0, 128.0, 4.0)
  frame = tab.bounding_box(css(".map div"))
  expect (frame.x + frame.width / 2.0).is_near(map.x + map.width / 3.0, 0.5)
  expect frame.width.is_near(map.width * 200.0 / tip_of(cast), 0.5)
  expect frame.y.is_near(map.y + map.height / 8.0, 0.5) and frame.height == map.height / 4.0

  for key in ["down", "down", "r"] { tab.press(key) }
  pass_time(tab, 2s)
  twin.expect_strip_is_shown(tab, cast)
}

test "two fingers drag the strip, in a window where the front climbs" {
  set_time_limit(480s)
  tab = open_phone()
  tab.tap("Measure")
  before = columns_back(tab)
  tab.finger_down(css("canvas"), 100.0, 400.0)
  tab.finger_down(css("canvas"), 300.0, 400.0, finger: 2)
  for step in 1..=10 {
    tab.finger_move(css("canvas"), 100.0, 400.0 - 10.0 * F64(step))
    tab.finger_move(css("canvas"), 300.0, 400.0 - 10.0 * F64(step), finger: 2)
  }

  pass_unseen(tab, 0ms)
  expect (columns_back(tab) - before).is_near(100.0 * 512.0 / 390.0, 1.5)
}
