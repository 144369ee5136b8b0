import random
import test_tabs { BrowserTab, css, wait }
import ./front
import ./seeds { Seeds }
import ./test_helpers/driving {
  KnownSeed, hold_pointer, open_page, open_without_gpu, pass_time, pass_unseen,
}
import ./test_helpers/readouts {
  caption_says_she_will_be_back, her_button_is_on, ledger_column, whole_number_in,
}
import ./test_helpers/twin

with test_tabs, Seeds = KnownSeed {}

fn expect_mix(tab: BrowserTab, percent: Int) {
  expect tab.value("Mix") == "{percent}" and tab.texts(css(".mix .number")) == ["{percent}%"]
}

test "the student works on through a change of mix, which outlasts the GPU but not a reload" {
  set_time_limit(960s)
  tab = open_page()
  expect_mix(tab, 50)
  tab.type("Mix", "58")
  always(() => her_button_is_on(tab), () => pass_unseen(tab, 60s))
  expect_mix(tab, 58)

  tab.lose_gpu(missing_for: 1s)
  pass_time(tab, 3s)
  expect_mix(tab, 58)
  expect ["59", "60", "61", "62", "63"].any(share => tab.is_visible("Copper share {share}%"))

  tab.reload()
  expect_mix(tab, 50)
}

test "moving Mix doesn't call the student back, or keep her waiting any longer" {
  tab = open_without_gpu()
  for key in ["shift+right", "escape"] { tab.press(key) }
  wait(19s)
  tab.type("Mix", "45")
  expect not her_button_is_on(tab)
  wait(2s)
  expect her_button_is_on(tab)

  tab.press("s")
  tab.type("Mix", "55")
  wait(30s)
  expect not her_button_is_on(tab)
}

// The speed, the zoom and the place of the view, which the same keys set when Mix hasn't the focus.
fn other_settings(tab: BrowserTab) -> List<Text> {
  pass_unseen(tab, 1s)
  tab.texts(css(".speed .number, .scale, .whereabouts span"))
}

test "the keys alone move Mix as far as its ends, and move nothing else" {
  set_time_limit(480s)
  tab = open_page()
  tab.press("s")
  for _ in 0..3 { tab.press("tab") }
  expect tab.is_focused("Mix")
  before = other_settings(tab)
  for step in 1..=12 {
    tab.press("right")
    expect_mix(tab, min(50 + step, 60))
  }

  for step in 1..=25 {
    tab.press("left")
    expect_mix(tab, max(60 - step, 40))
  }

  expect other_settings(tab) == before and not her_button_is_on(tab)

  // The other shortcuts still work.
  tab.press("r")
  measuring = other_settings(tab)
  for (key, percent) in [
    ("up", 41),
    ("pageup", 43),
    ("end", 60),
    ("down", 59),
    ("pagedown", 57),
    ("home", 40),
  ] {
    tab.press(key)
    expect_mix(tab, percent)
    expect other_settings(tab) == measuring
  }

  tab.press("shift+right")
  expect other_settings(tab) != measuring
  expect_mix(tab, 40)
}

test "a mouse or a finger moves Mix, and doesn't disturb the student" {
  set_time_limit(480s)
  tab = open_without_gpu(has_touch_screen: true)
  box = tab.bounding_box("Mix")
  tab.point_at("Mix", box.width / 2.0, box.height / 2.0)
  tab.pointer_down()
  tab.point_at("Mix", box.width - 1.0, box.height / 2.0)
  tab.pointer_up()
  expect_mix(tab, 60)

  tab.finger_down("Mix", 1.0, box.height / 2.0)
  tab.finger_up()
  expect_mix(tab, 40)
  expect her_button_is_on(tab)
}

test "a mix that's chosen in a pause changes nothing until the casting goes on" {
  set_time_limit(480s)
  tab = open_page()
  var cast = twin.pause_student(tab)
  for _ in 0..20 { tab.press("left") }
  share = tab.texts(css(".share"))
  tab.type("Mix", "60")
  pass_unseen(tab, 1s)
  expect tab.texts(css(".share")) == share

  // The twin is checked against the page's ledger.
  twin.work_as_set(tab, edit cast, 2s, front.slowest_pull, none)
  tab.click("How it works")
  pass_unseen(tab, 0ms)
  (silver, copper) = (ledger_column(tab, 2), ledger_column(tab, 3))
  expect silver[..3].sum() == silver[3] < copper[3] == copper[..3].sum()
  expect copper[3] == cast.melt.poured.copper
}

test "How it works explains the lever rule" {
  tab = open_without_gpu()
  tab.press("?")
  expect tab.has_text(css(".about"), "by the lever rule, the richer it is, the more of the solid")
}

// ## Who has Speed

fn bend(tab: BrowserTab, time: Duration) {
  hold_pointer(tab, 780.0, 120.0)
  wait(time)
  tab.pointer_up()
}

test "the student comes back after a bend, but not once Speed has been moved" {
  set_time_limit(960s)
  tab = open_page()
  tab.set_gpu_drawing(false)
  bend(tab, 2s)
  wait(10s)
  expect caption_says_she_will_be_back(tab) and not her_button_is_on(tab)
  wait(11s)
  expect her_button_is_on(tab) and not caption_says_she_will_be_back(tab)

  hers = whole_number_in(tab.value("Speed"))
  tab.press("left")
  expect tab.value("Speed") == "{hers - 5}"
  bend(tab, 2s)
  always(
    () => tab.value("Speed") == "{hers - 5}" and not caption_says_she_will_be_back(tab),
    () => wait(60s),
  )
  tab.click("Let the student work")
  expect her_button_is_on(tab)
}

test "a mouse, a finger or a key on Speed sends the student home" {
  set_time_limit(480s)
  tab = open_without_gpu(has_touch_screen: true)
  for means in ["mouse", "finger", "key"] {
    expect her_button_is_on(tab)
    match means {
      "mouse" => {
        tab.point_at("Speed", 30.0, 12.0)
        tab.pointer_down()
        tab.pointer_up()
      }
      "finger" => {
        tab.finger_down("Speed", 100.0, 12.0)
        tab.finger_up()
      }
      else => tab.press_in("Speed", "home")
    }

    wait(60s)
    expect not her_button_is_on(tab)
    tab.press("s")
  }
}

test "How it works says that setting Speed sends the student home" {
  tab = open_without_gpu()
  tab.press("?")
  expect tab.has_text(css(".about"), "Setting Speed sends the student home")
}

type Deed = faster | slide | bend | let_go | mix | pause | measure | button | short_wait | long_wait

// The student sets Speed whenever she's at work, so this is also when a speed stays. A page is slow
// to open, so there are a few long runs and not many short ones.
test "whatever is done, the student stays home until she's called, and the caption says if she'll be back" {
  set_time_limit(480s)
  tab = open_without_gpu()
  var is_home = false, is_held = false, is_measuring = false, seconds_to_wait = 0
  var rng = random.new(each(1, 2))
  for _ in 0..600 {
    deed = Deed.all[rng.below(Deed.all.size)]
    match deed {
      :faster => {
        tab.press_in("Pause", "right")
        is_home = true
      }
      :slide => {
        tab.type("Speed", if tab.value("Speed") == "0" { "80" } else { "0" })
        is_home = true
      }
      :bend => {
        tab.press("shift+right")
        is_held = not is_measuring
      }
      :let_go => {
        tab.press("escape")
        if is_held { seconds_to_wait = 20 }
        is_held = false
      }
      :mix => tab.type("Mix", if tab.value("Mix") == "45" { "55" } else { "45" })
      :pause => tab.press("p")
      :measure => {
        tab.press("r")
        (is_home, is_held, is_measuring) = (true, false, not is_measuring)
      }
      :button => {
        tab.press("s")
        is_home = not (is_home or is_held or seconds_to_wait > 0)
        (is_held, is_measuring, seconds_to_wait) = (false, false, 0)
      }
      :short_wait | :long_wait => {
        seconds = if deed == :short_wait { 7 } else { 60 }
        wait(1s * seconds)
        seconds_to_wait = max(seconds_to_wait - seconds, 0)
      }
    }

    is_away = is_held or seconds_to_wait > 0
    expect her_button_is_on(tab) == (not is_home and not is_away)
    expect caption_says_she_will_be_back(tab) == (not is_home and is_away)
  }
}
