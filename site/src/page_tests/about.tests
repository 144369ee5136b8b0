// What "How it works" says, and its count of the atoms.
import test_tabs { css }
import ../seeds { Seeds }
import ../test_helpers/driving { KnownSeed, open_page, open_without_gpu, pass_time }
import ../test_helpers/readouts { ledger_column }

with test_tabs, Seeds = KnownSeed {}

test "the ledger adds up for both ingredients, and each solid has mostly its own" {
  set_time_limit(480s)
  tab = open_page()
  tab.click("How it works")
  pass_time(tab, 1s)
  (silver, copper) = (ledger_column(tab, 2), ledger_column(tab, 3))
  expect silver[..3].sum() == silver[3] == copper[3] == copper[..3].sum()
  expect silver[0] + copper[0] == 512 * 12 * 32_768
  expect silver[1] > 6 * copper[1] > 0 and copper[2] > 6 * silver[2] > 0

  pass_time(tab, 1s)
  expect ledger_column(tab, 2)[3] > silver[3] and tab.is_visible("Where the atoms are")
  tab.click("Close")
  expect not tab.is_visible("Where the atoms are")
}

test "How it works explains the lever rule" {
  tab = open_without_gpu()
  tab.press("?")
  expect tab.has_text(css(".about"), "by the lever rule, the richer it is, the more of the solid")
}

test "How it works explains the experiment" {
  tab = open_without_gpu()
  tab.press("?")
  expect tab.has_text(css(".about"), "A slanting line crosses fewer edges, so it reads too wide")
  expect tab.has_text(css(".about"), "Lay a test line at the view's middle")
}

test "How it works says that setting Speed sends the student home" {
  tab = open_without_gpu()
  tab.press("?")
  expect tab.has_text(css(".about"), "Setting Speed sends the student home")
}
