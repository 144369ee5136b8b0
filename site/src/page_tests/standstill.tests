// Pause and Measure each stop the casting.
import test_tabs { BrowserTab, css }
import ../seeds { Seeds }
import ../test_helpers/driving { KnownSeed, hold_pointer, open_page, pass_time, pass_unseen }
import ../test_helpers/pixels { colors_down }
import ../test_helpers/readouts { columns_back, her_button_is_on, ledger_column }

with test_tabs, Seeds = KnownSeed {}

test "a pause holds the picture still" {
  set_time_limit(480s)
  tab = open_page()
  tab.click("Pause")
  pass_time(tab, 100ms)
  still = colors_down(tab, 300, 300)
  pass_time(tab, 1s)
  expect colors_down(tab, 300, 300) == still and tab.is_visible("Paused.")

  tab.press("p")
  pass_time(tab, 1s)
  expect colors_down(tab, 300, 300) != still
}

// The counts of stripes, forks, endings and atoms, and the speed.
fn counts_of(tab: BrowserTab) -> (List<Text>, List<Int>) {
  tab.click("How it works")
  pass_unseen(tab, 0ms)
  atoms = ledger_column(tab, 2) + ledger_column(tab, 3)
  tab.click("Close")
  (tab.texts(css(".tally li, .speed .number")), atoms)
}

test "the casting stands still while measuring, and then goes on unless Pause is on" {
  set_time_limit(480s)
  tab = open_page()
  tab.click("Measure")
  before = counts_of(tab)
  pass_unseen(tab, 2s)
  tab.click("Pause")
  tab.click("Measure")
  pass_unseen(tab, 2s)
  expect counts_of(tab) == before and tab.is_visible("Paused.")

  tab.click("Measure")
  tab.click("Pause")
  pass_unseen(tab, 2s)
  expect counts_of(tab) == before
  tab.click("Measure")
  expect counts_of(tab) != before
}

test "a minute of moving the view and laying lines changes nothing, and the student stays away" {
  set_time_limit(960s)
  tab = open_page()
  tab.click("Measure")
  before = counts_of(tab)
  at_front = columns_back(tab)
  for key in ["home", "shift+right", "up", "shift+down", "pagedown", "down"] {
    tab.press(key)
    tab.press("t")
    hold_pointer(tab, 420.0, 100.0)
    tab.point_at(css("canvas"), 780.0, 300.0)
    pass_unseen(tab, 10s)
    tab.pointer_up()
  }

  expect counts_of(tab) == before and tab.is_visible("Reading 6") and columns_back(tab) != at_front
  for _ in 0..2 { tab.click("Measure") }
  pass_unseen(tab, 0ms)
  expect columns_back(tab) == at_front

  tab.click("Measure")
  pass_unseen(tab, 30s)
  expect counts_of(tab).1 != before.1 and not her_button_is_on(tab)
}
