import test_tabs { BrowserTab, css, open_tab, wait }
import ./front
import ./seeds { Seeds }
import ./twin { KnownSeed, hold_pointer, ledger_column, open_page, pass_unseen }

with test_tabs, Seeds = KnownSeed {}

fn is_pressed(tab: BrowserTab, label: Str) -> Bool {
  tab.attribute(label, "aria-pressed") == "true"
}

// The counts of stripes, forks, endings and atoms, and the speed.
fn counts_of(tab: BrowserTab) -> (List<Text>, List<Int>) {
  tab.click("How it works")
  pass_unseen(tab, 0ms)
  atoms = ledger_column(tab, 2) + ledger_column(tab, 3)
  tab.click("Close")
  (tab.texts(css(".tally li, .speed .number")), atoms)
}

test "measuring sends the student home, and calling her back ends it" {
  tab = open_tab("/")
  tab.press("r")
  expect is_pressed(tab, "Measure") and not is_pressed(tab, "Let the student work")
  tab.click("Let the student work")
  expect not is_pressed(tab, "Measure") and is_pressed(tab, "Let the student work")

  // She had only stepped aside here, and would have come back.
  tab.press("left")
  for _ in 0..2 { tab.click("Measure") }
  wait(30s)
  expect not is_pressed(tab, "Measure") and not is_pressed(tab, "Let the student work")
}

test "the casting stands still while measuring, and then goes on unless Pause is on" {
  set_time_limit(480s)
  tab = open_page()
  tab.click("Measure")
  before = counts_of(tab)
  pass_unseen(tab, 2s)
  tab.click("Pause")
  tab.click("Measure")
  pass_unseen(tab, 2s)
  expect counts_of(tab) == before and tab.is_visible("Paused.")

  tab.click("Measure")
  tab.click("Pause")
  pass_unseen(tab, 2s)
  expect counts_of(tab) == before
  tab.click("Measure")
  expect counts_of(tab) != before
}

test "no hold from before measuring, or from during it, bends the front afterward" {
  set_time_limit(480s)
  tab = open_page()
  var cast = twin.pause_student(tab)
  for _ in 0..20 { tab.press("left") }
  tab.press("shift+right")
  tab.press("r")
  tab.press("shift+right")
  hold_pointer(tab, 780.0, 120.0)
  tab.press("r")
  tab.press("p")
  pass_unseen(tab, 1s)
  tab.press("p")
  tab.pointer_up()

  // The twin has no hand on it, and is checked against the page's ledger.
  twin.work_as_set(tab, edit cast, 1s, front.slowest_pull, none)
  expect not is_pressed(tab, "Measure")
}
