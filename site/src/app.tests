import test_tabs { BrowserTab, TestColor, css, becomes_true, open_blank_tab, open_tab, wait }

with test_tabs

// In this window a pixel is one lane high and one column wide, and the furnace is at x = 560.
fn open_page() -> BrowserTab {
  tab = open_blank_tab()
  visit_page(tab)
  tab
}

fn visit_page(tab: BrowserTab) {
  tab.add_gpu()
  tab.resize(800, 512)
  tab.set_frame_rate(15)
  tab.visit("/")
  pass_time(tab, 200ms)
}

// The GPU is drawn in software, so only the last frames are drawn.
fn pass_time(tab: BrowserTab, time: Duration) {
  tab.set_gpu_drawing(false)
  wait(time)
  tab.set_gpu_drawing(true)
  wait(140ms)
}

fn color(tab: BrowserTab, x: Int, y: Int) -> TestColor {
  tab.color_at(css("canvas"), F64(x), F64(y))
}

// The colors down a short line, which crosses two or three stripes.
fn colors_down(tab: BrowserTab, x: Int, y: Int) -> List<TestColor> {
  List.filled_by(12, k => color(tab, x, y + 2 * k))
}

fn is_silver(seen: TestColor) -> Bool { seen.g > 130 and (Int(seen.r) - seen.b).abs() < 45 }

fn is_copper(seen: TestColor) -> Bool { Int(seen.r) > Int(seen.b) + 50 and 25 < seen.g < 140 }

fn is_blue(seen: TestColor) -> Bool { seen.b > 190 and seen.b > seen.r }

fn is_gold(seen: TestColor) -> Bool { seen.r > 220 and seen.g > 120 and seen.b < 90 }

fn shows_stripes(tab: BrowserTab, x: Int, y: Int) -> Bool {
  colors = colors_down(tab, x, y)
  colors.count(is_silver) >= 2 and colors.count(is_copper) >= 2
}

fn shows_melt(tab: BrowserTab, x: Int, y: Int) -> Bool {
  colors_down(tab, x, y).all(seen => seen.r > 60 and Int(seen.r) > 2 * Int(seen.b))
}

fn hold_pointer(tab: BrowserTab, x: F64, y: F64) {
  tab.point_at(css("canvas"), x, y)
  tab.pointer_down()
}

test "the page opens on stripes of both solids, with the melt ahead of them" {
  set_time_limit(480s)
  tab = open_page()
  expect shows_stripes(tab, 20, 200) and shows_stripes(tab, 300, 400)
  expect shows_melt(tab, 780, 200)
}

test "holding the pointer in the melt bends the front out to it" {
  set_time_limit(480s)
  tab = open_page()
  expect shows_melt(tab, 690, 110)
  hold_pointer(tab, 780.0, 120.0)
  pass_time(tab, 5s)
  expect shows_stripes(tab, 690, 110)
  expect shows_melt(tab, 690, 380)
}

// Holding the pointer at the furnace brings the front there.
test "each tip glows, and has a plume of the ingredient that it rejects" {
  set_time_limit(480s)
  tab = open_page()
  hold_pointer(tab, 560.0, 256.0)
  pass_time(tab, 8s)

  // The hand's ring would be in the way.
  tab.pointer_up()
  tab.press("p")
  pass_time(tab, 100ms)
  tips = colors_down(tab, 551, 244)
  plumes = colors_down(tab, 563, 244)
  expect tips.all(seen => seen.r > 190)

  // A hot copper tip is orange and a silver one is nearly white, so the copper one has less blue.
  behind_blue = tips_behind(tips, plumes, is_blue)
  behind_gold = tips_behind(tips, plumes, is_gold)
  expect behind_blue + 40 < behind_gold
}

// The mean amount of blue in the tips that have a certain plume.
fn tips_behind(tips: [TestColor], plumes: [TestColor], has_plume: fn(TestColor) -> Bool) -> Int {
  var blues = List<Int>()
  for k, plume in plumes {
    if has_plume(plume) { blues.push(tips[k].b) }
  }

  expect blues.size >= 2
  blues.sum() / blues.size
}

test "the strip is still there after the GPU has been lost and found" {
  set_time_limit(480s)
  tab = open_page()
  tab.lose_gpu(missing_for: 1s)
  pass_time(tab, 3s)
  expect shows_stripes(tab, 20, 200)
}

fn is_teal(seen: TestColor) -> Bool { seen.g > 200 and seen.r < 120 }

fn is_pink(seen: TestColor) -> Bool { seen.r > 200 and seen.g < 110 and seen.b > 140 }

// Looks leftward along a row, and returns the first x that has a certain color.
fn find_along(tab: BrowserTab, x: Int, y: Int, is_wanted: fn(TestColor) -> Bool) -> Int? {
  List.filled_by(60, k => x - k).first_where(at => is_wanted(color(tab, at, y)))
}

test "the hand leaves a trail of forks or of endings, which can be marked" {
  set_time_limit(480s)
  is_ahead = each(true, false)
  hand_x = if is_ahead { 740 } else { 380 }
  tab = open_page()
  tab.type("Speed", "70")
  hold_pointer(tab, F64(hand_x), 256.0)
  pass_time(tab, 12s)
  expect color(tab, hand_x, 256).b > 250 and color(tab, hand_x, 241).b > 250

  tab.pointer_up()
  tab.press("p")
  tab.press("m")
  pass_time(tab, 100ms)
  x = find_along(tab, hand_x - 40, 256, seen => is_teal(seen) or is_pink(seen))
    else panic("no mark")
  expect is_teal(color(tab, x, 256)) == is_ahead

  tab.click("Mark the forks and endings")
  pass_time(tab, 100ms)
  expect not is_teal(color(tab, x, 256)) and not is_pink(color(tab, x, 256))
}

test "the ink look is dark stripes on pale paper" {
  set_time_limit(480s)
  tab = open_page()
  tab.click("Ink")
  pass_time(tab, 100ms)
  colors = colors_down(tab, 200, 300)
  expect colors.count(seen => seen.r > 200 and seen.b > 170) >= 2
  expect colors.count(seen => seen.r < seen.b < 120) >= 2
}

test "the speed tint is red where the front raced, and blue where it crept" {
  set_time_limit(480s)
  tab = open_page()
  tab.click("Speed tint")
  expect tab.texts(css(".tints")) == ["Slow Fast"]
  tab.type("Speed", "100")
  pass_time(tab, 10s)
  expect colors_down(tab, 300, 300).any(seen => seen.r > 200 and seen.g < 140)

  tab.type("Speed", "0")
  pass_time(tab, 19s)
  expect colors_down(tab, 450, 300).any(seen => seen.b > 170 and seen.g < 150)
}

fn is_bare_mold(seen: TestColor) -> Bool { seen.r < 70 and (Int(seen.r) - seen.b).abs() < 10 }

test "from far away the whole strip shows, and a long one wraps into rows" {
  set_time_limit(480s)
  tab = open_page()
  tab.click("Show all")
  pass_time(tab, 1s)
  expect colors_down(tab, 10, 400).all(is_bare_mold) and colors_down(tab, 700, 40).all(is_bare_mold)
  expect shows_stripes(tab, 300, 300)

  tab.type("Speed", "100")
  pass_time(tab, 14s)
  tab.scroll_by(css("canvas"), 0.0, 3000.0)
  pass_time(tab, 1s)
  expect shows_stripes(tab, 700, 100) and shows_melt(tab, 790, 400)
}

// The GPU's copy of the strip is a ring, so this goes on until just after that has wrapped around.
// What it held before in these lanes froze slowly, and isn't red.
test "after 8,192 columns, the picture is still of what has just frozen" {
  set_time_limit(900s)
  tab = open_page()
  tab.click("Let the student work")
  tab.click("Speed tint")
  tab.type("Speed", "100")

  // With a bulge, some lanes wrap well before the others.
  hold_pointer(tab, 780.0, 430.0)
  pass_time(tab, 93s)
  for x in [100, 450] {
    expect colors_down(tab, x, 420).any(seen => seen.r > 200 and seen.g < 140)
  }
}

// How many times the solid changes down a line of 120 pixels.
fn count_edges(tab: BrowserTab) -> Int {
  is_bright = List.filled_by(30, k => color(tab, 60, 200 + 4 * k).b > 90)
  List.filled_by(29, k => is_bright[k] != is_bright[k + 1]).count(differs => differs)
}

test "a pinch zooms in, without bending the front" {
  set_time_limit(480s)
  tab = open_blank_tab()
  tab.add_touch_screen()
  visit_page(tab)
  usual = count_edges(tab)
  tab.finger_down(css("canvas"), 380.0, 300.0)
  tab.finger_down(css("canvas"), 420.0, 300.0, finger: 2)
  tab.finger_move(css("canvas"), 780.0, 300.0, finger: 2)
  pass_time(tab, 1s)
  expect tab.is_disabled("Zoom in") and is_student_working(tab)
  expect 0 < 2 * count_edges(tab) < usual
}

fn tally_of(tab: BrowserTab) -> List<Int> {
  tab.texts(css(".tally li")).map(text => text.cut(' ').0.to_int() else panic("it has no count"))
}

test "the slider's speed sets how many stripes there are, and the caption counts them" {
  set_time_limit(480s)
  tab = open_page()
  tab.type("Speed", "100")
  expect tab.texts(css(".speed .number")) == ["2.8×"]
  pass_time(tab, 6s)
  fast = tally_of(tab)

  tab.type("Speed", "0")
  pass_time(tab, 14s)
  slow = tally_of(tab)
  expect fast[0] > 100 and slow[0] < 80
  expect slow[2] - fast[2] > 15 > slow[1] - fast[1]
}

// One column of the ledger, from the liquid at the top to the total at the bottom.
fn ledger_column(tab: BrowserTab, number: Int) -> List<Int> {
  cells = tab.texts(css(".ledger tbody tr > :nth-child({number})"))
  cells.map(text => text.replace(",", "").to_int() else panic("it isn't a number"))
}

test "the ledger adds up for both ingredients, and each solid has mostly its own" {
  set_time_limit(480s)
  tab = open_page()
  tab.click("How it works")
  pass_time(tab, 1s)
  (silver, copper) = (ledger_column(tab, 2), ledger_column(tab, 3))
  expect silver[..3].sum() == silver[3] == copper[3] == copper[..3].sum()
  expect silver[0] + copper[0] == 512 * 12 * 32_768
  expect silver[1] > 6 * copper[1] > 0 and copper[2] > 6 * silver[2] > 0

  pass_time(tab, 1s)
  expect ledger_column(tab, 2)[3] > silver[3] and tab.is_visible("Where the atoms are")
  tab.click("Close")
  expect not tab.is_visible("Where the atoms are")
}

test "a saved picture is a PNG of the whole strip, and isn't blank" {
  set_time_limit(480s)
  tab = open_page()
  tab.click("Save a picture of the whole strip")
  expect becomes_true(5s, () => tab.downloads().size == 1)
  saved = tab.downloads()[0]
  expect saved.name == "stripes.png" and saved.body[1..].starts_with("PNG")

  // The header has its width and height, at two pixels for each column and lane.
  expect 2200 < (saved.body.be32(16) else 0) < 2400 and saved.body.be32(20) == 1024
  expect saved.body.size > 200_000
}

test "a pause holds the picture still" {
  set_time_limit(480s)
  tab = open_page()
  tab.click("Pause")
  pass_time(tab, 100ms)
  still = colors_down(tab, 300, 300)
  pass_time(tab, 1s)
  expect colors_down(tab, 300, 300) == still and tab.is_visible("Paused.")

  tab.press("p")
  pass_time(tab, 1s)
  expect colors_down(tab, 300, 300) != still
}

fn is_student_working(tab: BrowserTab) -> Bool {
  tab.is_visible("A student is at work. Press and drag to take over.")
}

test "the student steps aside for 20 seconds after a touch, or for good if she's sent home" {
  set_time_limit(480s)
  tab = open_tab("/")
  expect is_student_working(tab)
  tab.press("left")
  expect tab.texts(css(".speed .number")) == ["0.9×"]
  wait(19s)
  expect not is_student_working(tab)
  wait(2s)
  expect is_student_working(tab)

  tab.click("Let the student work")
  wait(30s)
  expect not is_student_working(tab)
  tab.press("s")
  expect is_student_working(tab)
}

test "a browser without a GPU is told so" {
  tab = open_tab("/")
  wait(100ms)
  expect tab.is_visible("This page needs WebGPU.")
}
