// Speed and Mix, and how the stripes follow them.
import test_tabs { BrowserTab, css }
import ../casting { Casting }
import ../front
import ../seeds { Seeds }
import ../test_helpers/driving {
  KnownSeed, click_at, open_page, open_without_gpu, pass_time, pass_unseen,
}
import ../test_helpers/pixels { color, is_copper_not_silver }
import ../test_helpers/readouts { her_button_is_on, ledger_column, number_in, rows_of, tally_of }
import ../test_helpers/twin

with test_tabs, Seeds = KnownSeed {}

// ## Speed

test "the slider's speed sets how many stripes there are, and the caption counts them" {
  set_time_limit(480s)
  tab = open_page()
  tab.type("Speed", "100")
  expect tab.texts(css(".speed .number")) == ["2.8×"]
  pass_time(tab, 6s)
  fast = tally_of(tab)

  tab.type("Speed", "0")
  pass_time(tab, 14s)
  slow = tally_of(tab)
  expect fast[0] > 100 and slow[0] < 80
  expect slow[2] - fast[2] > 15 > slow[1] - fast[1]
}

// ## Moving Mix

fn expect_mix(tab: BrowserTab, percent: Int) {
  expect tab.value("Mix") == "{percent}" and tab.texts(css(".mix .number")) == ["{percent}%"]
}

test "the student works on through a change of mix, which outlasts the GPU but not a reload" {
  set_time_limit(960s)
  tab = open_page()
  expect_mix(tab, 50)
  tab.type("Mix", "58")
  always(() => her_button_is_on(tab), () => pass_unseen(tab, 60s))
  expect_mix(tab, 58)

  tab.lose_gpu(missing_for: 1s)
  pass_time(tab, 3s)
  expect_mix(tab, 58)
  expect ["59", "60", "61", "62", "63"].any(share => tab.is_visible("Copper share {share}%"))

  tab.reload()
  expect_mix(tab, 50)
}

// The speed, the zoom and the place of the view, which the same keys set when Mix hasn't the focus.
fn other_settings(tab: BrowserTab) -> List<Text> {
  pass_unseen(tab, 1s)
  tab.texts(css(".speed .number, .scale, .whereabouts span"))
}

test "the keys alone move Mix as far as its ends, and move nothing else" {
  set_time_limit(480s)
  tab = open_page()
  tab.press("s")
  for _ in 0..3 { tab.press("tab") }
  expect tab.is_focused("Mix")
  before = other_settings(tab)
  for step in 1..=12 {
    tab.press("right")
    expect_mix(tab, min(50 + step, 60))
  }

  for step in 1..=25 {
    tab.press("left")
    expect_mix(tab, max(60 - step, 40))
  }

  expect other_settings(tab) == before and not her_button_is_on(tab)

  // The other shortcuts still work.
  tab.press("r")
  measuring = other_settings(tab)
  for (key, percent) in [
    ("up", 41),
    ("pageup", 43),
    ("end", 60),
    ("down", 59),
    ("pagedown", 57),
    ("home", 40),
  ] {
    tab.press(key)
    expect_mix(tab, percent)
    expect other_settings(tab) == measuring
  }

  tab.press("shift+right")
  expect other_settings(tab) != measuring
  expect_mix(tab, 40)
}

test "a mouse or a finger moves Mix, and doesn't disturb the student" {
  set_time_limit(480s)
  tab = open_without_gpu(has_touch_screen: true)
  box = tab.bounding_box("Mix")
  tab.point_at("Mix", box.width / 2.0, box.height / 2.0)
  tab.pointer_down()
  tab.point_at("Mix", box.width - 1.0, box.height / 2.0)
  tab.pointer_up()
  expect_mix(tab, 60)

  tab.finger_down("Mix", 1.0, box.height / 2.0)
  tab.finger_up()
  expect_mix(tab, 40)
  expect her_button_is_on(tab)
}

test "a mix that's chosen in a pause changes nothing until the casting goes on" {
  set_time_limit(480s)
  tab = open_page()
  var cast = twin.pause_student(tab)
  for _ in 0..20 { tab.press("left") }
  share = tab.texts(css(".share"))
  tab.type("Mix", "60")
  pass_unseen(tab, 1s)
  expect tab.texts(css(".share")) == share

  // The twin is checked against the page's ledger.
  twin.work_as_set(tab, edit cast, 2s, front.slowest_pull, none)
  tab.click("How it works")
  pass_unseen(tab, 0ms)
  (silver, copper) = (ledger_column(tab, 2), ledger_column(tab, 3))
  expect silver[..3].sum() == silver[3] < copper[3] == copper[..3].sum()
  expect copper[3] == cast.melt.poured.copper
}

// ## The lever rule

test "the caption gives the copper share of the stripes at the front" {
  set_time_limit(480s)
  tab = open_page()
  cast = twin.pause_student(tab)
  expect tab.texts(css(".share")) == ["Copper share {cast.stripes.copper_share()}%"]
}

fn share_after(tab: BrowserTab, edit cast: Casting, mix: Int, time: Duration) -> Int {
  tab.type("Mix", "{mix}")
  twin.work_by_hand(tab, edit cast, time, speed: 53)
  share = cast.stripes.copper_share()
  expect tab.texts(css(".share")) == ["Copper share {share}%"]
  share
}

// How many lanes are drawn as copper, 16 µm behind the front, where the strip has cooled.
fn copper_lanes_shown(tab: BrowserTab) -> Int {
  List.filled_by(256, k => color(tab, 400, 128 + k)).count(seen => is_copper_not_silver(seen))
}

test "the stripes follow Mix by the lever rule, keep their spacing, and settle again at 50%" {
  set_time_limit(3600s)
  tab = open_page()
  var cast = twin.pause_student(tab)
  expect share_after(tab, edit cast, 50, 60s) == 50
  even = copper_lanes_shown(tab)
  expect share_after(tab, edit cast, 55, 30s) == 57
  twin.expect_strip_is_shown(tab, cast)
  expect copper_lanes_shown(tab) > even + 10
  expect share_after(tab, edit cast, 45, 30s) == 43
  expect copper_lanes_shown(tab) < even - 10

  tab.click("Measure")
  click_at(tab, F64(twin.x_of(cast, cast.front.reach[300] - 20.0)), 300.0)
  tab.click("Measure")
  expect number_in(rows_of(tab)[0][3]).is_near(1.3, 0.07)

  expect 61 <= share_after(tab, edit cast, 60, 30s) <= 66
  expect 34 <= share_after(tab, edit cast, 40, 30s) <= 39
  expect share_after(tab, edit cast, 50, 60s) == 50
  settled = tab.texts(css(".tally li"))
  expect share_after(tab, edit cast, 50, 30s) == 50 and tab.texts(css(".tally li")) == settled
}
