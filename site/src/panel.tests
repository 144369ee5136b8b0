import test_tabs { BrowserTab, css }
import ./camera { Camera }
import ./seeds { Seeds }
import ./test_helpers/driving { KnownSeed, open_page, pass_unseen }
import ./test_helpers/twin

with test_tabs, Seeds = KnownSeed {}

fn expect_scale(tab: BrowserTab, label: Str, pixels: F64) {
  expect tab.texts(css(".scale")) == [label]
  expect tab.bounding_box(css(".scale span")).width.is_near(pixels, 0.1)
}

test "the scale bar is true in any window, on any screen and at any zoom" {
  set_time_limit(480s)
  tab = open_page()
  cast = twin.pause_student(tab)
  tab.resize(390, 800, pixel_ratio: 3.0)
  pass_unseen(tab, 0ms)
  expect_scale(tab, "10 µm", 76.2)

  tab.resize(1280, 720)
  pass_unseen(tab, 0ms)
  expect_scale(tab, "10 µm", 140.6)

  for _ in 0..2 { tab.click("Zoom in") }
  pass_unseen(tab, 2s)
  expect_scale(tab, "2 µm", 112.5)

  tab.click("Show all")
  pass_unseen(tab, 2s)
  expect_scale(tab, "10 µm", 140.625 * F64(Camera(1280, 720).zoom_to_fit(F32(cast.length()))))
}

test "the caption gives the copper share of the stripes at the front" {
  set_time_limit(480s)
  tab = open_page()
  cast = twin.pause_student(tab)
  expect tab.texts(css(".share")) == ["Copper share {cast.stripes.copper_share()}%"]
}
