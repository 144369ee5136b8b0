import random
import shading { vec2 }
import test_tabs { BoundingBox, BrowserTab, becomes_true, css }
import ./camera { Camera }
import ./casting { Casting }
import ./seeds { Seeds }
import ./strip
import ./test_helpers/driving {
  KnownSeed, click_at, drag, hold_pointer, open_page, open_phone, pass_time, pass_unseen,
}
import ./test_helpers/pixels { color, is_chosen_line, is_copper_not_silver, is_unchosen_line }
import ./test_helpers/readouts { number_in, points_of, remark_of, rows_of }
import ./test_helpers/twin

with test_tabs, Seeds = KnownSeed {}

// The lanes of a column whose solid isn't that of the lane before.
fn edges_down(cast: Casting, column: Int) -> List<Int> {
  is_copper = List.filled_by(
    512,
    lane => strip.inset_of(cast.strip.at(lane, column) else panic("it's liquid")) > 0.0,
  )
  List.filled_by(511, k => k + 1).filter(lane => is_copper[lane] != is_copper[lane - 1])
}

// The column at an x in the 800×512 window, while that follows the front.
fn column_at(cast: Casting, x: F64) -> Int {
  (cast.front.furnace + x - twin.furnace_x).floor().to_int_clamped()
}

fn wall_to_wall(number: Int, cast: Casting, column: Int) -> Text {
  "Reading {number}: {edges_down(cast, column).size} edges in 51.2 µm."
}

const off_strip = "Refused: part of that line is off the frozen, remembered strip."

test "a click, a key and a drag each lay a line, which has a tick at each edge" {
  set_time_limit(480s)
  tab = open_page()
  cast = twin.pause_student(tab)
  tab.press("t")
  tab.press("r")
  column = column_at(cast, 420.0)
  click_at(tab, 420.0, 300.0)
  expect remark_of(tab) == wall_to_wall(1, cast, column)

  pass_time(tab, 0ms)
  (x, edges) = (twin.x_of(cast, F64(column) + 0.5), edges_down(cast, column))
  for y in 200..260 {
    expect is_chosen_line(color(tab, x, y))
    if edges.has(y) {
      expect [y - 1, y].any(lane => is_chosen_line(color(tab, x + 4, lane)))
    }

    if edges.all(edge => (edge - y).abs() > 2) { expect not is_chosen_line(color(tab, x + 4, y)) }
  }

  tab.press("t")
  expect remark_of(tab) == wall_to_wall(2, cast, column_at(cast, 400.0))

  // This one runs right to the wall.
  drag(tab, (430.0, 160.0), (310.0, 0.0))
  expect remark_of(tab).starts_with("Reading 3: ") and remark_of(tab).ends_with(" in 20.0 µm.")
  pass_time(tab, 0ms)
  expect is_chosen_line(color(tab, 370, 80)) and is_unchosen_line(color(tab, x, 300))
}

test "a line that reaches the melt, or has few edges, is refused and uses up no number" {
  set_time_limit(480s)
  tab = open_page()
  var cast = twin.pause_student(tab)
  twin.work_by_hand(tab, edit cast, 8s, speed: 60, pointer: (780.0, 256.0))
  inside = column_at(cast, 690.0)
  expect cast.strip.at(256, inside) is not none and cast.strip.at(0, inside) is none

  tab.click("Measure")
  click_at(tab, 690.0, 256.0)
  expect remark_of(tab) == off_strip
  drag(tab, (450.0, 250.0), (450.0, 258.0))
  expect remark_of(tab).starts_with("Refused: a line has to cross at least 4 edges, and that one")
  drag(tab, (450.0, 300.0), (780.0, 20.0))
  expect remark_of(tab) == off_strip
  drag(tab, (690.0, 226.0), (690.0, 286.0))
  expect remark_of(tab).starts_with("Reading 1: ")

  // The twin never felt those presses, and is checked against the page's ledger.
  tab.click("Measure")
  twin.work_by_hand(tab, edit cast, 1s, speed: 60)
}

test "on a phone, a tap lays a line from the left wall to the right one, and a pinch lays none" {
  set_time_limit(480s)
  tab = open_phone()
  tab.tap("Measure")
  tab.finger_down(css("canvas"), 100.0, 400.0)
  tab.finger_up()
  laid = remark_of(tab)
  expect laid.starts_with("Reading 1: ") and laid.ends_with(" in 51.2 µm.")
  pass_time(tab, 0ms)
  expect [0, 195, 389].all(x => [399, 400].any(y => is_chosen_line(color(tab, x, y))))

  for (first_up, last_up) in [(1, 2), (2, 1)] {
    tab.finger_down(css("canvas"), 100.0, 400.0)
    tab.finger_move(css("canvas"), 200.0, 400.0)
    tab.finger_down(css("canvas"), 300.0, 400.0, finger: 2)
    tab.finger_up(finger: first_up)
    tab.finger_up(finger: last_up)
  }

  tab.finger_down(css("canvas"), 100.0, 400.0)
  tab.cancel_touch()
  expect remark_of(tab) == laid
}

fn expect_plot_of_three(tab: BrowserTab) {
  points = points_of(tab)
  expect points.size == 3
  for index, row in rows_of(tab) {
    expect points[index].0.is_near(number_in(row[4]), 0.02)
    expect points[index].1.is_near(number_in(row[3]), 0.02)
  }

  tab.click("Plot")
  [fit, theory] = tab.texts(css(".plot figcaption span")) else panic("there's no slope")
  slope = -number_in(fit.replace("Slope −", ""))
  expect slope.is_near(-0.4, 0.05) and theory == "Theory −0.50"
  expect (fall_of(tab, "fit") / fall_of(tab, "theory")).is_near(slope / -0.5, 0.011)
  tab.click("Table")
}

fn fall_of(tab: BrowserTab, line: Str) -> F64 {
  ends = ["y1", "y2"].map(end => number_in(tab.attribute(css("line.{line}"), end) else ""))
  expect ends[1] > ends[0]
  ends[1] - ends[0]
}

test "three speeds give three readings, which can be plotted, found again, repeated, deleted and saved" {
  set_time_limit(3600s)
  tab = open_page()
  var cast = twin.pause_student(tab)
  for (speed, time, spacing, recorded) in [
    (0, 120s, 2.1, "0.94"),
    (50, 60s, 1.3, "2.82"),
    (80, 30s, 1.1, "5.46"),
  ] {
    twin.work_by_hand(tab, edit cast, time, speed)
    tab.click("Measure")
    click_at(tab, F64(twin.x_of(cast, cast.front.reach[300] - 20.0)), 300.0)
    tab.click("Measure")

    row = rows_of(tab).last() else panic("there's no reading")
    edges = cast.stripes.all.size - 1
    expect tab.is_visible("{edges + 1} stripes")
    expect row[1..5] == ["51.2", "{edges}", (102.4 / F64(edges)).to_fixed(2), recorded]
    expect number_in(row[3]).is_near(spacing, 0.15)
    expect number_in(row[5]).is_near((102.4 / F64(edges)).powi(2) * number_in(recorded), 0.03)
  }

  expect_plot_of_three(tab)

  twin.work_by_hand(tab, edit cast, 10s, speed: 100)
  for label in ["Measure", "Reading 1", "Zoom in", "Zoom in", "Ink"] { tab.click(label) }
  pass_time(tab, 2s)
  expect tab.is_disabled("Zoom in") and is_chosen_line(color(tab, 400, 100))
  click_at(tab, 401.0, 100.0)
  rows = rows_of(tab)
  expect rows[3][0] == "4" and rows[3][1..] == rows[0][1..]

  tab.click("Delete reading 4")
  click_at(tab, 399.0, 300.0)
  kept = rows_of(tab)
  expect kept.map(row => row[0]) == ["1", "2", "3", "5"] and kept[3][1..] == kept[0][1..]

  tab.click("Save as CSV")
  expect becomes_true(5s, () => tab.downloads().size == 1)
  saved = tab.downloads()[0].text()
  expect saved.lines()[0] == "number,length_um,edges,spacing_um,speed_um_per_s"
  expect saved.lines()[1..].join(" ") == kept.map(row => row[..5].join(",")).join(" ")
}

test "the experiment in How it works measures the speeds that were set, with no more said to the student" {
  set_time_limit(3600s)
  tab = open_page()
  for (speed, time, spacing, recorded) in [
    (0, 120s, 2.1, 0.95),
    (50, 60s, 1.3, 2.82),
    (80, 30s, 1.1, 5.46),
  ] {
    tab.type("Speed", "{speed}")
    pass_unseen(tab, time)
    expect tab.value("Speed") == "{speed}"
    tab.click("Measure")
    click_at(tab, twin.furnace_x - 20.0, 300.0)
    tab.click("Measure")
    row = rows_of(tab).last() else panic("there's no reading")
    expect number_in(row[3]).is_near(spacing, 0.15) and number_in(row[4]).is_near(recorded, 0.02)
  }

  expect_plot_of_three(tab)
}

test "a reading outlasts its strip, and the oldest row can still be measured" {
  set_time_limit(3600s)
  tab = open_page()
  var cast = twin.pause_student(tab)
  for key in ["r", "t", "r"] { tab.press(key) }
  before = rows_of(tab)[0]
  point = points_of(tab)
  expect before[0] == "1" and point.size == 1
  twin.work_by_hand(tab, edit cast, 120s, speed: 100)
  expect rows_of(tab)[0][1..] == before[1..] and tab.is_visible("Its strip is forgotten.")
  expect points_of(tab) == point

  for label in ["Measure", "Reading 1"] { tab.click(label) }
  expect remark_of(tab) == "The strip under reading 1 is forgotten."
  for (width, height) in [(320, 568), (568, 320), (701, 700), (800, 512)] {
    tab.resize(width, height)
    tab.click("Reading 1")
    expect_in_sight(tab, 1)
  }

  tab.press("pageup")
  tab.click("Show all")
  pass_unseen(tab, 2s)
  lens = Camera(800, 512, Camera(800, 512).zoom_to_fit(F32(cast.length())))
  start = lens.to_window(vec2(F32(-cast.length()), 256))
  (x, y) = (F64(max(start.x + 10, 700).round()), F64(start.y.round()))
  click_at(tab, x, y)
  column = cast.strip.oldest_whole_column() + ((F32(x) - start.x) * lens.pixel).to_int_clamped()
  expect remark_of(tab) == wall_to_wall(2, cast, column)
  pass_time(tab, 0ms)
  expect [x - 1.0, x].any(at => is_chosen_line(color(tab, at.to_int_clamped(), y.to_int_clamped())))

  tab.click("Reading 2")
  for _ in 0..5 { tab.press("up") }
  pass_unseen(tab, 2s)
  click_at(tab, 400.0, 100.0)
  rows = rows_of(tab)
  expect tab.is_disabled("Zoom in") and rows[2][1..] == rows[1][1..]
}

test "the notebook holds 50 readings, and outlasts losing the GPU but not a reload" {
  set_time_limit(480s)
  tab = open_page()
  tab.press("r")
  tab.press("shift+left")
  for _ in 0..51 { tab.press("t") }
  expect remark_of(tab) == "Refused: the notebook is full, with 50 readings. Delete one first."
  rows = rows_of(tab)
  expect rows.size == 50

  tab.lose_gpu(missing_for: 1s)
  tab.click("Delete reading 50")
  pass_time(tab, 3s)
  expect rows_of(tab) == rows[..49] and [399, 400].any(x => is_unchosen_line(color(tab, x, 100)))
  tab.press("t")
  expect remark_of(tab).starts_with("Reading 51: ")

  tab.reload()
  tab.press("r")
  expect tab.is_visible("No readings yet.")
}

test "on a phone, the table and the plot fit, and leave the front and the view's middle clear" {
  set_time_limit(480s)
  tab = open_phone()
  tab.tap("Measure")
  for _ in 0..12 { tab.press("t") }
  expect rows_of(tab).size == 12 and not tab.overflows_horizontally(css(".readings"))
  expect tab.bounding_box("Delete reading 12").overlaps(tab.bounding_box(css(".readings")))
  for (leaf, content) in [("Table", ".readings"), ("Plot", ".plot figcaption")] {
    tab.tap(leaf)
    [caption, notes, tools] = tab.bounding_boxes(css(".glass")) else panic("there are three panels")
    expect caption.y + caption.height < 180.0 and notes.y > 420.0
    expect notes.y + notes.height < tools.y and tools.y + tools.height < 800.0
    expect 0.0 < notes.x and notes.x + notes.width < 390.0
    inside = tab.bounding_box(css(content))
    expect inside.y + inside.height < notes.y + notes.height
  }

  expect tab.bounding_box(css(".plot > svg")).height > 150.0
  expect tab.count(css(".plot circle")) == 12 and tab.count(css("line.fit")) == 0
  expect tab.is_visible("A slope needs one speed at least 1.5 times another.")
}

test "on a phone with three readings, both sliders and the share are in sight, and a tap lays a line" {
  set_time_limit(480s)
  tab = open_phone()
  tab.tap("Measure")
  for _ in 0..3 { tab.press("t") }
  expect rows_of(tab).size == 3

  window = BoundingBox { x: 0.0, y: 0.0, width: 390.0, height: 800.0 }
  [caption, notes, tools] = tab.bounding_boxes(css(".glass")) else panic("there are three panels")
  expect [caption, notes, tools].all(panel => is_inside(panel, window))
  expect not notes.overlaps(caption) and not notes.overlaps(tools)
  expect is_inside(tab.bounding_box(css(".share")), caption)
  for slider in [".speed", ".mix"] { expect is_inside(tab.bounding_box(css(slider)), tools) }

  tab.finger_down(css("canvas"), 195.0, (caption.y + caption.height + notes.y) / 2.0)
  tab.finger_up()
  expect remark_of(tab).starts_with("Reading 4: ")
}

fn share_after(tab: BrowserTab, edit cast: Casting, mix: Int, time: Duration) -> Int {
  tab.type("Mix", "{mix}")
  twin.work_by_hand(tab, edit cast, time, speed: 53)
  share = cast.stripes.copper_share()
  expect tab.texts(css(".share")) == ["Copper share {share}%"]
  share
}

// How many lanes are drawn as copper, 16 µm behind the front, where the strip has cooled.
fn copper_lanes_shown(tab: BrowserTab) -> Int {
  List.filled_by(256, k => color(tab, 400, 128 + k)).count(seen => is_copper_not_silver(seen))
}

test "the stripes follow Mix by the lever rule, keep their spacing, and settle again at 50%" {
  set_time_limit(3600s)
  tab = open_page()
  var cast = twin.pause_student(tab)
  expect share_after(tab, edit cast, 50, 60s) == 50
  even = copper_lanes_shown(tab)
  expect share_after(tab, edit cast, 55, 30s) == 57
  twin.expect_strip_is_shown(tab, cast)
  expect copper_lanes_shown(tab) > even + 10
  expect share_after(tab, edit cast, 45, 30s) == 43
  expect copper_lanes_shown(tab) < even - 10

  tab.click("Measure")
  click_at(tab, F64(twin.x_of(cast, cast.front.reach[300] - 20.0)), 300.0)
  tab.click("Measure")
  expect number_in(rows_of(tab)[0][3]).is_near(1.3, 0.07)

  expect 61 <= share_after(tab, edit cast, 60, 30s) <= 66
  expect 34 <= share_after(tab, edit cast, 40, 30s) <= 39
  expect share_after(tab, edit cast, 50, 60s) == 50
  settled = tab.texts(css(".tally li"))
  expect share_after(tab, edit cast, 50, 30s) == 50 and tab.texts(css(".tally li")) == settled
}

fn is_inside(inner: BoundingBox, outer: BoundingBox) -> Bool {
  outer.x <= inner.x < inner.x + inner.width <= outer.x + outer.width
    and outer.y <= inner.y < inner.y + inner.height <= outer.y + outer.height
}

test "the empty notebook says so whole, without scrolling" {
  set_time_limit(480s)
  tab = open_page()
  tab.click("Measure")
  for (width, height) in [(1280, 720), (1000, 700), (800, 512), (800, 390), (390, 800)] {
    tab.resize(width, height)
    pass_unseen(tab, 0ms)
    words = tab.bounding_box(css(".readings strong", text: "No readings yet."))
    for around in [".readings", ".notes"] { expect is_inside(words, tab.bounding_box(css(around))) }
  }
}

test "a reload asks first, just when the notebook has readings" {
  set_time_limit(960s)
  tab = open_page()
  for key in ["r", "t", "t", "r"] { tab.press(key) }
  expect rows_of(tab).size == 2
  for label in ["Delete reading 1", "Save as CSV", "Show the readings"] { tab.click(label) }
  expect tab.browser_messages().is_empty()
  tab.reload()
  expect tab.browser_messages() == ["Leave site?"]

  pass_unseen(tab, 200ms)
  for key in ["r", "t", "t"] { tab.press(key) }
  expect rows_of(tab).size == 2
  for number in [1, 2] { tab.click("Delete reading {number}") }
  tab.reload()
  expect tab.browser_messages() == ["Leave site?"]
}

// ## Small windows

// A browser scrolls by whole pixels, so this allows for part of one.
fn is_within(inner: BoundingBox, outer: BoundingBox) -> Bool {
  is_inside(inner, BoundingBox {
    x: outer.x - 0.9,
    y: outer.y - 0.9,
    width: outer.width + 1.8,
    height: outer.height + 1.8,
  })
}

// The middle of a finger's width of the window that no panel covers. It's the farthest such place
// from the melt.
fn room_to_tap(tab: BrowserTab) -> (F64, F64)? {
  (window, panels) = (tab.bounding_box(css("canvas")), tab.bounding_boxes(css(".glass")))
  (long, short) = (max(window.width, window.height), min(window.width, window.height))
  for along in 0..(long * 0.55).to_int_clamped() by 4 {
    for across in 0..(short - 44.0).to_int_clamped() by 4 {
      (x, y) = if window.height > window.width {
        (F64(across), long - 44.0 - F64(along))
      } else {
        (F64(along), F64(across))
      }

      finger = BoundingBox { x, y, width: 44.0, height: 44.0 }
      if not panels.any(panel => panel.overlaps(finger)) { return (x + 22.0, y + 22.0) }
    }
  }

  none
}

// All that the experiment needs is in sight, with the whole of one reading's row.
fn expect_in_sight(tab: BrowserTab, number: Int) {
  pass_unseen(tab, 0ms)
  [caption, notes, tools] = tab.bounding_boxes(css(".glass")) else panic("there are three panels")
  window = tab.bounding_box(css("canvas"))
  expect [caption, notes, tools].all(panel => is_inside(panel, window))
  expect not notes.overlaps(caption) and not notes.overlaps(tools) and not caption.overlaps(tools)
  expect room_to_tap(tab) is not none
  for (parts, panel) in [
    (".tally li, .share, .scale, .map", caption),
    (".notes > *", notes),
    (".speed, .mix, .tools > *", tools),
  ] {
    expect tab.bounding_boxes(css(parts)).all(part => is_inside(part, panel))
  }

  row = tab.bounding_box(css("tr:has([aria-label='Reading {number}'][aria-current=true])"))
  heading = tab.bounding_boxes(css(".readings thead th"))[0]
  expect is_within(row, tab.bounding_box(css(".readings"))) and is_inside(row, notes)
  expect row.y > heading.y + heading.height - 0.9
    and not tab.overflows_horizontally(css(".readings"))
}

test "on the smallest phone, either way up, three taps leave the third reading in sight" {
  set_time_limit(480s)
  (width, height) = each((320, 568), (568, 320))
  tab = open_phone()
  tab.resize(width, height)
  tab.tap("Measure")
  for _ in 0..3 {
    pass_unseen(tab, 0ms)
    (x, y) = room_to_tap(tab) else panic("there's no strip to tap")
    tab.finger_down(css("canvas"), x, y)
    tab.finger_up()
  }

  expect_in_sight(tab, 3)
}

test "the refusal of a 51st reading leaves the 50th in sight" {
  set_time_limit(480s)
  tab = open_page()
  tab.resize(1280, 720)
  pass_unseen(tab, 0ms)
  tab.press("r")
  for _ in 0..50 { tab.press("t") }
  expect_in_sight(tab, 50)
  tab.press("t")
  expect remark_of(tab).starts_with("Refused: the notebook is full")
  expect_in_sight(tab, 50)
}

// The smallest windows, those on either side of where the layout changes, and some others.
fn windows_to_try() -> List<(Int, Int)> {
  var windows: List<(Int, Int)> = [
    (320, 568), (568, 320), (320, 700), (389, 568), (390, 600), (390, 700), (568, 568), (569, 568),
    (568, 480), (568, 481), (601, 320), (601, 481), (601, 600), (701, 700), (881, 320), (881, 481),
    (881, 600), (1280, 699), (1280, 700),
  ]
  var rng = random.new(1)
  for _ in 0..6 {
    (long, short) = (rng.between(568, 1100), rng.between(320, 760))
    windows.extend([(long, short), (short, long)])
  }

  windows
}

test "in any window, a reading is in sight when it's taken or chosen, and after a refusal" {
  set_time_limit(1800s)
  tab = if each(true, false) { open_phone() } else { open_page() }
  pass_unseen(tab, 0ms)

  // The tint's key makes the caption as tall as it gets.
  for key in ["l", "l", "r", "home"] { tab.press(key) }
  for _ in 0..8 { tab.press("t") }
  for index, (width, height) in windows_to_try() {
    tab.resize(width, height)
    for key in ["home", "t"] { tab.press(key) }
    expect_in_sight(tab, 9 + index)

    tab.click("Reading 4")
    expect_in_sight(tab, 4)

    // A line that ends where it began crosses no edges, which gets the longest refusal.
    (x, y) = room_to_tap(tab) else panic("there's no strip to tap")
    tab.press("end")
    hold_pointer(tab, x, y)
    for moved in [20.0, 0.0] { tab.point_at(css("canvas"), x + moved, y) }
    tab.pointer_up()
    expect remark_of(tab).starts_with("Refused")
    expect_in_sight(tab, 4)
  }
}
