// What the notebook keeps, and for how long.
import shading { vec2 }
import test_tabs
import ../camera { Camera }
import ../seeds { Seeds }
import ../test_helpers/driving { KnownSeed, click_at, open_page, pass_time, pass_unseen }
import ../test_helpers/pixels { color, is_chosen_line, is_unchosen_line }
import ../test_helpers/readouts { points_of, remark_of, rows_of }
import ../test_helpers/twin
import ./laying { wall_to_wall }
import ./layout { expect_in_sight }

with test_tabs, Seeds = KnownSeed {}

test "a reading outlasts its strip, and the oldest row can still be measured" {
  set_time_limit(3600s)
  tab = open_page()
  var cast = twin.pause_student(tab)
  for key in ["r", "t", "r"] { tab.press(key) }
  before = rows_of(tab)[0]
  point = points_of(tab)
  expect before[0] == "1" and point.size == 1
  twin.work_by_hand(tab, edit cast, 120s, speed: 100)
  expect rows_of(tab)[0][1..] == before[1..] and tab.is_visible("Its strip is forgotten.")
  expect points_of(tab) == point

  for label in ["Measure", "Reading 1"] { tab.click(label) }
  expect remark_of(tab) == "The strip under reading 1 is forgotten."
  for (width, height) in [(320, 568), (568, 320), (701, 700), (800, 512)] {
    tab.resize(width, height)
    tab.click("Reading 1")
    expect_in_sight(tab, 1)
  }

  tab.press("pageup")
  tab.click("Show all")
  pass_unseen(tab, 2s)
  lens = Camera(800, 512, Camera(800, 512).zoom_to_fit(F32(cast.length())))
  start = lens.to_window(vec2(F32(-cast.length()), 256))
  (x, y) = (F64(max(start.x + 10, 700).round()), F64(start.y.round()))
  click_at(tab, x, y)
  column = cast.strip.oldest_whole_column() + ((F32(x) - start.x) * lens.pixel).to_int_clamped()
  expect remark_of(tab) == wall_to_wall(2, cast, column)
  pass_time(tab, 0ms)
  expect [x - 1.0, x].any(at => is_chosen_line(color(tab, at.to_int_clamped(), y.to_int_clamped())))

  tab.click("Reading 2")
  for _ in 0..5 { tab.press("up") }
  pass_unseen(tab, 2s)
  click_at(tab, 400.0, 100.0)
  rows = rows_of(tab)
  expect tab.is_disabled("Zoom in") and rows[2][1..] == rows[1][1..]
}

test "the notebook holds 50 readings, and outlasts losing the GPU but not a reload" {
  set_time_limit(1920s)
  tab = open_page()
  tab.press("r")
  tab.press("shift+left")
  for _ in 0..51 { tab.press("t") }
  expect remark_of(tab) == "Refused: the notebook is full, with 50 readings. Delete one first."
  rows = rows_of(tab)
  expect rows.size == 50

  tab.lose_gpu(missing_for: 1s)
  tab.click("Delete reading 50")
  pass_time(tab, 3s)
  expect rows_of(tab) == rows[..49] and [399, 400].any(x => is_unchosen_line(color(tab, x, 100)))
  tab.press("t")
  expect remark_of(tab).starts_with("Reading 51: ")

  tab.reload()
  tab.press("r")
  expect tab.is_visible("No readings yet.")
}

test "a reload asks first, just when the notebook has readings" {
  set_time_limit(960s)
  tab = open_page()
  for key in ["r", "t", "t", "r"] { tab.press(key) }
  expect rows_of(tab).size == 2
  for label in ["Delete reading 1", "Save as CSV", "Show the readings"] { tab.click(label) }
  expect tab.browser_messages().is_empty()
  tab.reload()
  expect tab.browser_messages() == ["Leave site?"]

  pass_unseen(tab, 200ms)
  for key in ["r", "t", "t"] { tab.press(key) }
  expect rows_of(tab).size == 2
  for number in [1, 2] { tab.click("Delete reading {number}") }
  tab.reload()
  expect tab.browser_messages() == ["Leave site?"]
}
