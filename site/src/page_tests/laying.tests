// Laying a test line, and which ones are refused.
import test_tabs { BrowserTab, css }
import ../casting { Casting }
import ../seeds { Seeds }
import ../strip
import ../test_helpers/driving {
  KnownSeed, click_at, drag, hold_pointer, open_desktop, open_page, open_phone, pass_time,
}
import ../test_helpers/pixels { color, is_chosen_line, is_unchosen_line }
import ../test_helpers/readouts { measure_button_is_on, remark_of, rows_of }
import ../test_helpers/twin

with test_tabs, Seeds = KnownSeed {}

// The lanes of a column whose solid isn't that of the lane before.
fn edges_down(cast: Casting, column: Int) -> List<Int> {
  is_copper = List.filled_by(
    512,
    lane => strip.inset_of(cast.strip.at(lane, column) else panic("it's liquid")) > 0.0,
  )
  List.filled_by(511, k => k + 1).filter(lane => is_copper[lane] != is_copper[lane - 1])
}

// The column at an x in the 800×512 window, while that follows the front.
fn column_at(cast: Casting, x: F64) -> Int {
  (cast.front.furnace + x - twin.furnace_x).floor().to_int_clamped()
}

pub fn wall_to_wall(number: Int, cast: Casting, column: Int) -> Text {
  "Reading {number}: {edges_down(cast, column).size} edges in 51.2 µm."
}

const off_strip = "Refused: part of that line is off the frozen, remembered strip."

test "a click, a key and a drag each lay a line, which has a tick at each edge" {
  set_time_limit(480s)
  tab = open_page()
  cast = twin.pause_student(tab)
  tab.press("t")
  tab.press("r")
  column = column_at(cast, 420.0)
  click_at(tab, 420.0, 300.0)
  expect remark_of(tab) == wall_to_wall(1, cast, column)

  pass_time(tab, 0ms)
  (x, edges) = (twin.x_of(cast, F64(column) + 0.5), edges_down(cast, column))
  for y in 200..260 {
    expect is_chosen_line(color(tab, x, y))
    if edges.has(y) {
      expect [y - 1, y].any(lane => is_chosen_line(color(tab, x + 4, lane)))
    }

    if edges.all(edge => (edge - y).abs() > 2) { expect not is_chosen_line(color(tab, x + 4, y)) }
  }

  tab.press("t")
  expect remark_of(tab) == wall_to_wall(2, cast, column_at(cast, 400.0))

  // This one runs right to the wall.
  drag(tab, (430.0, 160.0), (310.0, 0.0))
  expect remark_of(tab).starts_with("Reading 3: ") and remark_of(tab).ends_with(" in 20.0 µm.")
  pass_time(tab, 0ms)
  expect is_chosen_line(color(tab, 370, 80)) and is_unchosen_line(color(tab, x, 300))
}

test "a line that reaches the melt, or has few edges, is refused and uses up no number" {
  set_time_limit(480s)
  tab = open_page()
  var cast = twin.pause_student(tab)
  twin.work_by_hand(tab, edit cast, 8s, speed: 60, pointer: (780.0, 256.0))
  inside = column_at(cast, 690.0)
  expect cast.strip.at(256, inside) is not none and cast.strip.at(0, inside) is none

  tab.click("Measure")
  click_at(tab, 690.0, 256.0)
  expect remark_of(tab) == off_strip
  drag(tab, (450.0, 250.0), (450.0, 258.0))
  expect remark_of(tab).starts_with("Refused: a line has to cross at least 4 edges, and that one")
  drag(tab, (450.0, 300.0), (780.0, 20.0))
  expect remark_of(tab) == off_strip
  drag(tab, (690.0, 226.0), (690.0, 286.0))
  expect remark_of(tab).starts_with("Reading 1: ")

  // The twin never felt those presses, and is checked against the page's ledger.
  tab.click("Measure")
  twin.work_by_hand(tab, edit cast, 1s, speed: 60)
}

test "on a phone, a tap lays a line from the left wall to the right one, and a pinch lays none" {
  set_time_limit(480s)
  tab = open_phone()
  tab.tap("Measure")
  tab.finger_down(css("canvas"), 100.0, 400.0)
  tab.finger_up()
  laid = remark_of(tab)
  expect laid.starts_with("Reading 1: ") and laid.ends_with(" in 51.2 µm.")
  pass_time(tab, 0ms)
  expect [0, 195, 389].all(x => [399, 400].any(y => is_chosen_line(color(tab, x, y))))

  for (first_up, last_up) in [(1, 2), (2, 1)] {
    tab.finger_down(css("canvas"), 100.0, 400.0)
    tab.finger_move(css("canvas"), 200.0, 400.0)
    tab.finger_down(css("canvas"), 300.0, 400.0, finger: 2)
    tab.finger_up(finger: first_up)
    tab.finger_up(finger: last_up)
  }

  tab.finger_down(css("canvas"), 100.0, 400.0)
  tab.cancel_touch()
  expect remark_of(tab) == laid
}

test "a line is refused for being off the strip, or else for few edges, or else for a full notebook" {
  set_time_limit(480s)
  tab = open_desktop()
  tab.press("r")
  for _ in 0..50 { tab.press("t") }
  click_at(tab, 1200.0, 300.0)
  expect remark_of(tab) == off_strip

  hold_pointer(tab, 600.0, 300.0)
  for y in [320.0, 300.0] { tab.point_at(css("canvas"), 600.0, y) }
  tab.pointer_up()
  expect remark_of(tab) == "Refused: a line has to cross at least 4 edges, and that one crosses 0."

  tab.press("t")
  expect remark_of(tab) == "Refused: the notebook is full, with 50 readings. Delete one first."
}

fn hold_key(tab: BrowserTab, key: Str, repeats: Int) {
  tab.key_down(key)
  for _ in 0..repeats { tab.key_repeat(key) }
  tab.key_up(key)
}

test "a T or an R that's held down acts just once" {
  set_time_limit(480s)
  tab = open_desktop()
  tab.press("r")
  hold_key(tab, "t", 5)
  expect rows_of(tab).size == 1
  hold_key(tab, "r", 3)
  expect not measure_button_is_on(tab)
}
