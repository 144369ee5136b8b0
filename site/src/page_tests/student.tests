// Whether the student is at work, waiting or at home, and what the page says of it.
import random
import test_tabs { BrowserTab, css, wait }
import ../seeds { Seeds }
import ../test_helpers/driving {
  KnownSeed, hold_pointer, open_desktop, open_page, open_without_gpu,
}
import ../test_helpers/readouts {
  caption_says_she_is_at_work, caption_says_she_will_be_back, her_button_is_on,
  measure_button_is_on, whole_number_in,
}

with test_tabs, Seeds = KnownSeed {}

// ## She waits after a bend

test "the student steps aside for 20 seconds after a bend, or for good if she's sent home" {
  set_time_limit(480s)
  tab = open_without_gpu()
  expect caption_says_she_is_at_work(tab)
  for key in ["shift+right", "escape"] { tab.press(key) }
  wait(19s)
  expect not caption_says_she_is_at_work(tab)
  wait(2s)
  expect caption_says_she_is_at_work(tab)

  tab.click("Let the student work")
  wait(30s)
  expect not caption_says_she_is_at_work(tab)
  tab.press("s")
  expect caption_says_she_is_at_work(tab)

  tab.press("left")
  wait(30s)
  expect tab.texts(css(".speed .number")) == ["0.9×"] and not caption_says_she_is_at_work(tab)
}

test "the keys' hand keeps the student away until it's let go, or she's called back" {
  set_time_limit(480s)
  tab = open_without_gpu()
  tab.press("shift+right")
  wait(30s)
  expect tab.is_visible("Shift and an arrow moves the hand. Escape lets go.")
  tab.press("escape")
  wait(19s)
  expect not caption_says_she_is_at_work(tab)
  wait(2s)
  expect caption_says_she_is_at_work(tab)

  tab.press("shift+left")
  expect not caption_says_she_is_at_work(tab)
  tab.press("s")
  expect caption_says_she_is_at_work(tab)
}

test "a second finger doesn't hand the front to the student while the first is bending it" {
  set_time_limit(480s)
  tab = open_without_gpu(has_touch_screen: true)
  tab.finger_down(css("canvas"), 700.0, 300.0)
  wait(5s)
  tab.finger_down(css("canvas"), 420.0, 300.0, finger: 2)
  wait(1s)
  expect not caption_says_she_is_at_work(tab)
}

type Parting = lift | cancel | second_finger | both_lift

test "however long a hold is, and however it ends, the student waits for 20 seconds after it" {
  set_time_limit(480s)
  tab = open_without_gpu(has_touch_screen: true)
  for held in [1s, 30s] {
    for parting in Parting.all {
      tab.finger_down(css("canvas"), 700.0, 300.0)
      wait(held)
      expect not caption_says_she_is_at_work(tab)
      match parting {
        :lift => tab.finger_up()
        :cancel => tab.cancel_touch()
        :second_finger => tab.finger_down(css("canvas"), 420.0, 300.0, finger: 2)
        :both_lift => {
          tab.finger_down(css("canvas"), 420.0, 300.0, finger: 2)
          tab.finger_up()
          tab.finger_up(finger: 2)
        }
      }

      wait(19s)
      expect not caption_says_she_is_at_work(tab)
      wait(2s)
      expect caption_says_she_is_at_work(tab)
      if parting == :second_finger { tab.cancel_touch() }
    }
  }
}

test "she waits and comes back during a pause too, and the caption goes on saying that it's paused" {
  set_time_limit(480s)
  tab = open_desktop()
  tab.click("Pause")
  hold_pointer(tab, 1200.0, 300.0)
  expect tab.is_visible("Paused.")
  expect tab.is_visible("The student will be back 20 s after your last bend.")

  tab.pointer_up()
  wait(21s)
  expect her_button_is_on(tab) and tab.is_visible("Paused.")
  expect not caption_says_she_will_be_back(tab)

  tab.click("Pause")
  expect caption_says_she_is_at_work(tab)
}

test "a pinch neither ends her wait nor makes it longer" {
  tab = open_without_gpu(has_touch_screen: true)
  for key in ["shift+right", "escape"] { tab.press(key) }
  wait(10s)
  for finger in [1, 2] {
    tab.finger_down(css("canvas"), 300.0 * F64(finger), 300.0, finger: finger)
  }

  for finger in [1, 2] { tab.finger_up(finger: finger) }
  wait(9s)
  expect caption_says_she_will_be_back(tab)
  wait(2s)
  expect caption_says_she_is_at_work(tab)
}

test "moving Mix doesn't call the student back, or keep her waiting any longer" {
  tab = open_without_gpu()
  for key in ["shift+right", "escape"] { tab.press(key) }
  wait(19s)
  tab.type("Mix", "45")
  expect not her_button_is_on(tab)
  wait(2s)
  expect her_button_is_on(tab)

  tab.press("s")
  tab.type("Mix", "55")
  wait(30s)
  expect not her_button_is_on(tab)
}

// ## Speed and Measure send her home

fn bend(tab: BrowserTab, time: Duration) {
  hold_pointer(tab, 780.0, 120.0)
  wait(time)
  tab.pointer_up()
}

test "the student comes back after a bend, but not once Speed has been moved" {
  set_time_limit(960s)
  tab = open_page()
  tab.set_gpu_drawing(false)
  bend(tab, 2s)
  wait(10s)
  expect caption_says_she_will_be_back(tab) and not her_button_is_on(tab)
  wait(11s)
  expect her_button_is_on(tab) and not caption_says_she_will_be_back(tab)

  hers = whole_number_in(tab.value("Speed"))
  tab.press("left")
  expect tab.value("Speed") == "{hers - 5}"
  bend(tab, 2s)
  always(
    () => tab.value("Speed") == "{hers - 5}" and not caption_says_she_will_be_back(tab),
    () => wait(60s),
  )
  tab.click("Let the student work")
  expect her_button_is_on(tab)
}

test "a mouse, a finger or a key on Speed sends the student home" {
  set_time_limit(480s)
  tab = open_without_gpu(has_touch_screen: true)
  for means in ["mouse", "finger", "key"] {
    expect her_button_is_on(tab)
    match means {
      "mouse" => {
        tab.point_at("Speed", 30.0, 12.0)
        tab.pointer_down()
        tab.pointer_up()
      }
      "finger" => {
        tab.finger_down("Speed", 100.0, 12.0)
        tab.finger_up()
      }
      else => tab.press_in("Speed", "home")
    }

    wait(60s)
    expect not her_button_is_on(tab)
    tab.press("s")
  }
}

test "measuring sends the student home, and calling her back ends it" {
  tab = open_without_gpu()
  tab.press("r")
  expect measure_button_is_on(tab) and not her_button_is_on(tab)
  tab.click("Let the student work")
  expect not measure_button_is_on(tab) and her_button_is_on(tab)

  // She had only stepped aside here, and would have come back.
  for key in ["shift+right", "escape"] { tab.press(key) }
  for _ in 0..2 { tab.click("Measure") }
  wait(30s)
  expect not measure_button_is_on(tab) and not her_button_is_on(tab)
}

// ## A model of her

type Deed = faster | slide | bend | let_go | mix | pause | measure | button | short_wait | long_wait

// The student sets Speed whenever she's at work, so this is also when a speed stays. A page is slow
// to open, so there are a few long runs and not many short ones.
test "whatever is done, the student stays home until she's called, and the caption says if she'll be back" {
  set_time_limit(480s)
  tab = open_without_gpu()
  var is_home = false, is_held = false, is_measuring = false, seconds_to_wait = 0
  var rng = random.new(each(1, 2))
  for _ in 0..600 {
    deed = Deed.all[rng.below(Deed.all.size)]
    match deed {
      :faster => {
        tab.press_in("Pause", "right")
        is_home = true
      }
      :slide => {
        tab.type("Speed", if tab.value("Speed") == "0" { "80" } else { "0" })
        is_home = true
      }
      :bend => {
        tab.press("shift+right")
        is_held = not is_measuring
      }
      :let_go => {
        tab.press("escape")
        if is_held { seconds_to_wait = 20 }
        is_held = false
      }
      :mix => tab.type("Mix", if tab.value("Mix") == "45" { "55" } else { "45" })
      :pause => tab.press("p")
      :measure => {
        tab.press("r")
        (is_home, is_held, is_measuring) = (true, false, not is_measuring)
      }
      :button => {
        tab.press("s")
        is_home = not (is_home or is_held or seconds_to_wait > 0)
        (is_held, is_measuring, seconds_to_wait) = (false, false, 0)
      }
      :short_wait | :long_wait => {
        seconds = if deed == :short_wait { 7 } else { 60 }
        wait(1s * seconds)
        seconds_to_wait = max(seconds_to_wait - seconds, 0)
      }
    }

    is_away = is_held or seconds_to_wait > 0
    expect her_button_is_on(tab) == (not is_home and not is_away)
    expect caption_says_she_will_be_back(tab) == (not is_home and is_away)
  }
}
