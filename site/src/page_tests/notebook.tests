// What the notebook keeps, and for how long.
import shading { vec2 }
import test_tabs { BrowserTab, css }
import ../camera { Camera }
import ../seeds { Seeds }
import ../test_helpers/driving {
  KnownSeed, click_at, open_desktop, open_page, pass_time, pass_unseen,
}
import ../test_helpers/pixels { color, is_chosen_line, is_unchosen_line }
import ../test_helpers/readouts {
  columns_back, measure_button_is_on, points_of, remark_of, rows_of,
}
import ../test_helpers/twin
import ./laying { wall_to_wall }
import ./layout { expect_in_sight }

with test_tabs, Seeds = KnownSeed {}

test "a reading outlasts its strip, and the oldest row can still be measured" {
  set_time_limit(3600s)
  tab = open_page()
  var cast = twin.pause_student(tab)
  for key in ["r", "t", "r"] { tab.press(key) }
  before = rows_of(tab)[0]
  point = points_of(tab)
  expect before[0] == "1" and point.size == 1
  twin.work_by_hand(tab, edit cast, 120s, speed: 100)
  expect rows_of(tab)[0][1..] == before[1..] and tab.is_visible("Its strip is forgotten.")
  expect points_of(tab) == point

  for label in ["Measure", "Reading 1"] { tab.click(label) }
  expect remark_of(tab) == "The strip under reading 1 is forgotten."
  for (width, height) in [(320, 568), (568, 320), (701, 700), (800, 512)] {
    tab.resize(width, height)
    tab.click("Reading 1")
    expect_in_sight(tab, 1)
  }

  tab.press("pageup")
  tab.click("Show all")
  pass_unseen(tab, 2s)
  lens = Camera(800, 512, Camera(800, 512).zoom_to_fit(F32(cast.length())))
  start = lens.to_window(vec2(F32(-cast.length()), 256))
  (x, y) = (F64(max(start.x + 10, 700).round()), F64(start.y.round()))
  click_at(tab, x, y)
  column = cast.strip.oldest_whole_column() + ((F32(x) - start.x) * lens.pixel).to_int_clamped()
  expect remark_of(tab) == wall_to_wall(2, cast, column)
  pass_time(tab, 0ms)
  expect [x - 1.0, x].any(at => is_chosen_line(color(tab, at.to_int_clamped(), y.to_int_clamped())))

  tab.click("Reading 2")
  for _ in 0..5 { tab.press("up") }
  pass_unseen(tab, 2s)
  click_at(tab, 400.0, 100.0)
  rows = rows_of(tab)
  expect tab.is_disabled("Zoom in") and rows[2][1..] == rows[1][1..]
}

test "the notebook holds 50 readings, and outlasts losing the GPU but not a reload" {
  set_time_limit(1920s)
  tab = open_page()
  tab.press("r")
  tab.press("shift+left")
  for _ in 0..51 { tab.press("t") }
  expect remark_of(tab) == "Refused: the notebook is full, with 50 readings. Delete one first."
  rows = rows_of(tab)
  expect rows.size == 50

  tab.lose_gpu(missing_for: 1s)
  tab.click("Delete reading 50")
  pass_time(tab, 3s)
  expect rows_of(tab) == rows[..49] and [399, 400].any(x => is_unchosen_line(color(tab, x, 100)))
  tab.press("t")
  expect remark_of(tab).starts_with("Reading 51: ")

  tab.reload()
  tab.press("r")
  expect tab.is_visible("No readings yet.")
}

test "a reload asks first, just when the notebook has readings" {
  set_time_limit(960s)
  tab = open_page()
  for key in ["r", "t", "t", "r"] { tab.press(key) }
  expect rows_of(tab).size == 2
  for label in ["Delete reading 1", "Save as CSV", "Show the readings"] { tab.click(label) }
  expect tab.browser_messages().is_empty()
  tab.reload()
  expect tab.browser_messages() == ["Leave site?"]

  pass_unseen(tab, 200ms)
  for key in ["r", "t", "t"] { tab.press(key) }
  expect rows_of(tab).size == 2
  for number in [1, 2] { tab.click("Delete reading {number}") }
  tab.reload()
  expect tab.browser_messages() == ["Leave site?"]
}

test "a folded notebook goes on taking readings, and an emptied one goes on counting" {
  set_time_limit(480s)
  tab = open_desktop()
  tab.press("r")
  expect tab.is_disabled("Save as CSV")
  for _ in 0..2 { tab.press("t") }
  tab.click("Show the readings")
  expect remark_of(tab).starts_with("Reading 2: ") and is_folded(tab)
  tab.press("t")
  expect remark_of(tab).starts_with("Reading 3: ") and is_folded(tab)
  tab.click("Show the readings")
  expect rows_of(tab).size == 3 and tab.count(css(".readings, .plot")) == 2

  tab.press("r")
  for number in 1..=3 { tab.click("Delete reading {number}") }
  expect tab.count(css(".notes")) == 0
  for key in ["r", "t"] { tab.press(key) }
  expect rows_of(tab).map(row => row[0]) == ["4"]
}

fn is_folded(tab: BrowserTab) -> Bool {
  tab.texts(css(".notes h2")) == ["Notebook"] and tab.count(css(".readings, .plot")) == 0
}

// The readings' numbers, for the rows that are chosen, and their places, for the points that are.
fn chosen_rows_and_points(tab: BrowserTab) -> (List<Text>, List<Int>) {
  (
    tab.texts(css(".readings [aria-current=true]")),
    [1, 2].filter(place => tab.count(css(".plot circle.chosen:nth-of-type({place})")) == 1),
  )
}

test "choosing a reading marks its row and its point, and goes to its line only while measuring" {
  set_time_limit(480s)
  tab = open_desktop()
  tab.press("r")
  at_front = columns_back(tab)
  for key in ["home", "t", "shift+right", "t", "r"] { tab.press(key) }
  expect rows_of(tab).size == 2 and chosen_rows_and_points(tab) == (["2"], [2])
  tab.click("Reading 1")
  expect chosen_rows_and_points(tab) == (["1"], [1]) and not measure_button_is_on(tab)

  // The casting went on for a moment, so the front's bulge has changed a little.
  tab.click("Measure")
  pass_unseen(tab, 0ms)
  expect columns_back(tab).is_near(at_front, 5.0)

  tab.click("Reading 1")
  expect remark_of(tab) == "Reading 1 is the yellow line."
  pass_time(tab, 0ms)
  expect columns_back(tab) > at_front + 500.0
  expect [639, 640].any(x => is_chosen_line(color(tab, x, 100)))

  tab.click("Delete reading 1")
  expect remark_of(tab) == "Deleted reading 1." and chosen_rows_and_points(tab) == ([], [])
}
