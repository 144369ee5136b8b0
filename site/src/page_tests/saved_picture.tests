// A saved picture has the whole strip. picture.tests also saves one that has forgotten its start.
import test_tabs { BrowserTab, becomes_true }
import ../casting { Casting }
import ../seeds { Seeds }
import ../test_helpers/driving { KnownSeed, open_page }
import ../test_helpers/pixels { is_copper_not_silver, is_melt }
import ../test_helpers/png { Picture }
import ../test_helpers/twin

with test_tabs, Seeds = KnownSeed {}

test "a saved picture is a PNG of the whole strip, from its start to the melt" {
  set_time_limit(480s)
  tab = open_page()
  cast = twin.pause_student(tab)
  picture = save_picture(tab)

  // It has two pixels for each column and lane.
  expect 2200 < picture.width < 2400 and picture.height == 1024
  expect_whole_strip(picture, cast)
}

pub fn save_picture(tab: BrowserTab) -> Picture {
  tab.click("Save a picture of the whole strip")
  expect becomes_true(5s, () => tab.downloads().size == 1)
  saved = tab.downloads()[0]
  expect saved.name == "stripes.png" and saved.body.size > 200_000
  png.read(saved.body)
}

// The picture begins with the first column that every lane remembers, and ends 300 columns ahead of
// the furnace.
pub fn expect_whole_strip(picture: Picture, cast: Casting) {
  start = F64(max((cast.strip.lengths.max() else 0) - 8192, 0))
  length = cast.front.furnace + 300.0 - start
  at_start = twin.spots_among(cast, 512, lane => (lane, start + 4.0))
  all_along =
    twin.spots_among(cast, 9000, k => (k * 101 % 512, start + 4.0 + length * F64(k) / 9000.0))
  for spot in at_start + all_along {
    x = (F64(spot.column) + 0.5 - start) / length * F64(picture.width)
    y = (F64(spot.lane) + 0.5) / 512.0 * F64(picture.height)
    expect is_copper_not_silver(picture.at(x.to_int_clamped(), y.to_int_clamped()))
      == spot.is_copper
  }

  for y in 0..picture.height { expect is_melt(picture.at(picture.width - 1, y)) }
}
