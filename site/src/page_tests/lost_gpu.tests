// The page outlasts losing its GPU, and says so if it has none.
import test_tabs { BrowserTab, wait }
import ../casting { Casting }
import ../seeds { Seeds }
import ../test_helpers/driving { KnownSeed, open_page, open_without_gpu, pass_time }
import ../test_helpers/twin

with test_tabs, Seeds = KnownSeed {}

test "a browser without a GPU is told so" {
  tab = open_without_gpu()
  wait(100ms)
  expect tab.is_visible("This page needs WebGPU.")
}

test "the strip is still there after the GPU has been lost and found" {
  set_time_limit(480s)
  tab = open_page()
  var cast = twin.pause_student(tab)
  expect_same_after_losing_gpu(tab, cast)

  // It then goes on from where it was.
  steps = cast.steps
  twin.let_student_work(tab, edit cast, 2s)
  pass_time(tab, 0ms)
  expect cast.steps > steps + 100
  twin.expect_strip_is_shown(tab, cast)
}

test "the page goes on after the GPU was lost and found while its tab was hidden" {
  set_time_limit(480s)
  tab = open_page()
  tab.hide()
  tab.lose_gpu(missing_for: 1s)
  wait(10s)
  tab.show()
  pass_time(tab, 3s)
  twin.expect_strip_is_shown(tab, twin.pause_student(tab))
}

test "the strip is as it was, whenever the GPU goes and comes back, and however often" {
  set_time_limit(960s)
  tab = open_page()
  cast = twin.pause_student(tab)
  spots = twin.spots_in_window(cast)[..20]
  before = spots.map(spot => spot.color(tab, cast))
  for is_hidden_at_loss in [false, true] {
    for is_hidden_at_return in [false, true] {
      for outages in [List.filled(1, 0s), List.filled(2, 3s)] {
        tab.click("Ink")
        pass_time(tab, 0ms)
        tab.set_gpu_drawing(false)
        for outage in outages {
          set_hidden(tab, is_hidden_at_loss)
          tab.lose_gpu(missing_for: outage)
          wait(500ms)
          set_hidden(tab, is_hidden_at_return)
          wait(outage + 3s)
        }

        tab.show()
        tab.click("Metal")
        pass_time(tab, 3s)
        expect spots.map(spot => spot.color(tab, cast)) == before
      }
    }
  }
}

fn set_hidden(tab: BrowserTab, is_hidden: Bool) {
  if is_hidden { tab.hide() } else { tab.show() }
}

// The look changes while there's no GPU, so a frame that was left on the canvas wouldn't pass.
pub fn expect_same_after_losing_gpu(tab: BrowserTab, cast: Casting) {
  spots = twin.spots_in_window(cast)
  before = spots.map(spot => spot.color(tab, cast))
  tab.click("Ink")
  pass_time(tab, 0ms)
  expect spots.map(spot => spot.color(tab, cast)) != before

  tab.lose_gpu(missing_for: 1s)
  tab.click("Metal")
  pass_time(tab, 3s)
  expect spots.map(spot => spot.color(tab, cast)) == before
}
