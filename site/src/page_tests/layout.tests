// The panels fit any window, and the chosen reading stays in sight.
import random
import test_tabs { BoundingBox, BrowserTab, css }
import ../seeds { Seeds }
import ../test_helpers/driving { KnownSeed, hold_pointer, open_page, open_phone, pass_unseen }
import ../test_helpers/readouts { remark_of, rows_of }

with test_tabs, Seeds = KnownSeed {}

fn is_inside(inner: BoundingBox, outer: BoundingBox) -> Bool {
  outer.x <= inner.x < inner.x + inner.width <= outer.x + outer.width
    and outer.y <= inner.y < inner.y + inner.height <= outer.y + outer.height
}

test "the empty notebook says so whole, without scrolling" {
  set_time_limit(480s)
  tab = open_page()
  tab.click("Measure")
  for (width, height) in [(1280, 720), (1000, 700), (800, 512), (800, 390), (390, 800)] {
    tab.resize(width, height)
    pass_unseen(tab, 0ms)
    words = tab.bounding_box(css(".readings strong", text: "No readings yet."))
    for around in [".readings", ".notes"] { expect is_inside(words, tab.bounding_box(css(around))) }
  }
}

// ## A usual phone

test "on a phone, the table and the plot fit, and leave the front and the view's middle clear" {
  set_time_limit(480s)
  tab = open_phone()
  tab.tap("Measure")
  for _ in 0..12 { tab.press("t") }
  expect rows_of(tab).size == 12 and not tab.overflows_horizontally(css(".readings"))
  expect tab.bounding_box("Delete reading 12").overlaps(tab.bounding_box(css(".readings")))
  for (leaf, content) in [("Table", ".readings"), ("Plot", ".plot figcaption")] {
    tab.tap(leaf)
    [caption, notes, tools] = tab.bounding_boxes(css(".glass")) else panic("there are three panels")
    expect caption.y + caption.height < 180.0 and notes.y > 420.0
    expect notes.y + notes.height < tools.y and tools.y + tools.height < 800.0
    expect 0.0 < notes.x and notes.x + notes.width < 390.0
    inside = tab.bounding_box(css(content))
    expect inside.y + inside.height < notes.y + notes.height
  }

  expect tab.bounding_box(css(".plot > svg")).height > 150.0
  expect tab.count(css(".plot circle")) == 12 and tab.count(css("line.fit")) == 0
  expect tab.is_visible("A slope needs one speed at least 1.5 times another.")
}

test "on a phone with three readings, both sliders and the share are in sight, and a tap lays a line" {
  set_time_limit(480s)
  tab = open_phone()
  tab.tap("Measure")
  for _ in 0..3 { tab.press("t") }
  expect rows_of(tab).size == 3

  window = BoundingBox { x: 0.0, y: 0.0, width: 390.0, height: 800.0 }
  [caption, notes, tools] = tab.bounding_boxes(css(".glass")) else panic("there are three panels")
  expect [caption, notes, tools].all(panel => is_inside(panel, window))
  expect not notes.overlaps(caption) and not notes.overlaps(tools)
  expect is_inside(tab.bounding_box(css(".share")), caption)
  for slider in [".speed", ".mix"] { expect is_inside(tab.bounding_box(css(slider)), tools) }

  tab.finger_down(css("canvas"), 195.0, (caption.y + caption.height + notes.y) / 2.0)
  tab.finger_up()
  expect remark_of(tab).starts_with("Reading 4: ")
}

// ## Any window

// A browser scrolls by whole pixels, so this allows for part of one.
fn is_within(inner: BoundingBox, outer: BoundingBox) -> Bool {
  is_inside(inner, BoundingBox {
    x: outer.x - 0.9,
    y: outer.y - 0.9,
    width: outer.width + 1.8,
    height: outer.height + 1.8,
  })
}

// The middle of a finger's width of the window that no panel covers. It's the farthest such place
// from the melt.
fn room_to_tap(tab: BrowserTab) -> (F64, F64)? {
  (window, panels) = (tab.bounding_box(css("canvas")), tab.bounding_boxes(css(".glass")))
  (long, short) = (max(window.width, window.height), min(window.width, window.height))
  for along in 0..(long * 0.55).to_int_clamped() by 4 {
    for across in 0..(short - 44.0).to_int_clamped() by 4 {
      (x, y) = if window.height > window.width {
        (F64(across), long - 44.0 - F64(along))
      } else {
        (F64(along), F64(across))
      }

      finger = BoundingBox { x, y, width: 44.0, height: 44.0 }
      if not panels.any(panel => panel.overlaps(finger)) { return (x + 22.0, y + 22.0) }
    }
  }

  none
}

// All that the experiment needs is in sight, with the whole of one reading's row.
pub fn expect_in_sight(tab: BrowserTab, number: Int) {
  pass_unseen(tab, 0ms)
  [caption, notes, tools] = tab.bounding_boxes(css(".glass")) else panic("there are three panels")
  window = tab.bounding_box(css("canvas"))
  expect [caption, notes, tools].all(panel => is_inside(panel, window))
  expect not notes.overlaps(caption) and not notes.overlaps(tools) and not caption.overlaps(tools)
  expect room_to_tap(tab) is not none
  for (parts, panel) in [
    (".tally li, .share, .scale, .map", caption),
    (".notes > *", notes),
    (".speed, .mix, .tools > *", tools),
  ] {
    expect tab.bounding_boxes(css(parts)).all(part => is_inside(part, panel))
  }

  row = tab.bounding_box(css("tr:has([aria-label='Reading {number}'][aria-current=true])"))
  heading = tab.bounding_boxes(css(".readings thead th"))[0]
  expect is_within(row, tab.bounding_box(css(".readings"))) and is_inside(row, notes)
  expect row.y > heading.y + heading.height - 0.9
    and not tab.overflows_horizontally(css(".readings"))
}

test "on the smallest phone, either way up, three taps leave the third reading in sight" {
  set_time_limit(480s)
  (width, height) = each((320, 568), (568, 320))
  tab = open_phone()
  tab.resize(width, height)
  tab.tap("Measure")
  for _ in 0..3 {
    pass_unseen(tab, 0ms)
    (x, y) = room_to_tap(tab) else panic("there's no strip to tap")
    tab.finger_down(css("canvas"), x, y)
    tab.finger_up()
  }

  expect_in_sight(tab, 3)
}

test "the refusal of a 51st reading leaves the 50th in sight" {
  set_time_limit(480s)
  tab = open_page()
  tab.resize(1280, 720)
  pass_unseen(tab, 0ms)
  tab.press("r")
  for _ in 0..50 { tab.press("t") }
  expect_in_sight(tab, 50)
  tab.press("t")
  expect remark_of(tab).starts_with("Refused: the notebook is full")
  expect_in_sight(tab, 50)
}

test "the table opens at the chosen reading, and stays where it's scrolled when another is deleted" {
  set_time_limit(480s)
  tab = open_phone()
  tab.tap("Measure")
  for _ in 0..12 { tab.press("t") }
  for (number, away, back) in [
    (13, "Plot", "Table"),
    (14, "Show the readings", "Show the readings"),
  ] {
    tab.tap(away)
    tab.press("t")
    expect remark_of(tab).starts_with("Reading {number}: ")
    tab.tap(back)
    expect_in_sight(tab, number)
  }

  tab.click("Delete reading 1")
  pass_unseen(tab, 0ms)
  expect not tab.bounding_box("Reading 14").overlaps(tab.bounding_box(css(".readings")))
}

// The smallest windows, those on either side of where the layout changes, and some others.
fn windows_to_try() -> List<(Int, Int)> {
  var windows: List<(Int, Int)> = [
    (320, 568), (568, 320), (320, 700), (389, 568), (390, 600), (390, 700), (568, 568), (569, 568),
    (568, 480), (568, 481), (601, 320), (601, 481), (601, 600), (701, 700), (881, 320), (881, 481),
    (881, 600), (1280, 699), (1280, 700),
  ]
  var rng = random.new(1)
  for _ in 0..6 {
    (long, short) = (rng.between(568, 1100), rng.between(320, 760))
    windows.extend([(long, short), (short, long)])
  }

  windows
}

test "in any window, a reading is in sight when it's taken or chosen, and after a refusal" {
  set_time_limit(1800s)
  tab = if each(true, false) { open_phone() } else { open_page() }
  pass_unseen(tab, 0ms)

  // The tint's key makes the caption as tall as it gets.
  for key in ["l", "l", "r", "home"] { tab.press(key) }
  for _ in 0..8 { tab.press("t") }
  for index, (width, height) in windows_to_try() {
    tab.resize(width, height)
    for key in ["home", "t"] { tab.press(key) }
    expect_in_sight(tab, 9 + index)

    tab.click("Reading 4")
    expect_in_sight(tab, 4)

    // A line that ends where it began crosses no edges, which gets the longest refusal.
    (x, y) = room_to_tap(tab) else panic("there's no strip to tap")
    tab.press("end")
    hold_pointer(tab, x, y)
    for moved in [20.0, 0.0] { tab.point_at(css("canvas"), x + moved, y) }
    tab.pointer_up()
    expect remark_of(tab).starts_with("Refused")
    expect_in_sight(tab, 4)
  }
}
