// The three-speed experiment, from setting Speed to the plot and the CSV.
import test_tabs { BrowserTab, becomes_true, css }
import ../seeds { Seeds }
import ../test_helpers/driving {
  KnownSeed, click_at, open_desktop, open_page, pass_time, pass_unseen,
}
import ../test_helpers/pixels { color, is_chosen_line }
import ../test_helpers/readouts { number_in, points_of, rows_of }
import ../test_helpers/twin

with test_tabs, Seeds = KnownSeed {}

fn expect_plot_of_three(tab: BrowserTab) {
  points = points_of(tab)
  expect points.size == 3
  for index, row in rows_of(tab) {
    expect points[index].0.is_near(number_in(row[4]), 0.02)
    expect points[index].1.is_near(number_in(row[3]), 0.02)
  }

  tab.click("Plot")
  [fit, theory] = tab.texts(css(".plot figcaption span")) else panic("there's no slope")
  slope = -number_in(fit.replace("Slope −", ""))
  expect slope.is_near(-0.4, 0.05) and theory == "Theory −0.50"
  expect (fall_of(tab, "fit") / fall_of(tab, "theory")).is_near(slope / -0.5, 0.011)
  tab.click("Table")
}

fn fall_of(tab: BrowserTab, line: Str) -> F64 {
  ends = ["y1", "y2"].map(end => number_in(tab.attribute(css("line.{line}"), end) else ""))
  expect ends[1] > ends[0]
  ends[1] - ends[0]
}

test "three speeds give three readings, which can be plotted, found again, repeated, deleted and saved" {
  set_time_limit(3600s)
  tab = open_page()
  var cast = twin.pause_student(tab)
  for (speed, time, spacing, recorded) in [
    (0, 120s, 2.1, "0.94"),
    (50, 60s, 1.3, "2.82"),
    (80, 30s, 1.1, "5.46"),
  ] {
    twin.work_by_hand(tab, edit cast, time, speed)
    tab.click("Measure")
    click_at(tab, F64(twin.x_of(cast, cast.front.reach[300] - 20.0)), 300.0)
    tab.click("Measure")

    row = rows_of(tab).last() else panic("there's no reading")
    edges = cast.stripes.all.size - 1
    expect tab.is_visible("{edges + 1} stripes")
    expect row[1..5] == ["51.2", "{edges}", (102.4 / F64(edges)).to_fixed(2), recorded]
    expect number_in(row[3]).is_near(spacing, 0.15)
    expect number_in(row[5]).is_near((102.4 / F64(edges)).powi(2) * number_in(recorded), 0.03)
  }

  expect_plot_of_three(tab)

  twin.work_by_hand(tab, edit cast, 10s, speed: 100)
  for label in ["Measure", "Reading 1", "Zoom in", "Zoom in", "Ink"] { tab.click(label) }
  pass_time(tab, 2s)
  expect tab.is_disabled("Zoom in") and is_chosen_line(color(tab, 400, 100))
  click_at(tab, 401.0, 100.0)
  rows = rows_of(tab)
  expect rows[3][0] == "4" and rows[3][1..] == rows[0][1..]

  tab.click("Delete reading 4")
  click_at(tab, 399.0, 300.0)
  kept = rows_of(tab)
  expect kept.map(row => row[0]) == ["1", "2", "3", "5"] and kept[3][1..] == kept[0][1..]

  tab.click("Save as CSV")
  expect becomes_true(5s, () => tab.downloads().size == 1)
  saved = tab.downloads()[0].text()
  expect saved.lines()[0] == "number,length_um,edges,spacing_um,speed_um_per_s"
  expect saved.lines()[1..].join(" ") == kept.map(row => row[..5].join(",")).join(" ")
}

test "the experiment in How it works measures the speeds that were set, with no more said to the student" {
  set_time_limit(3600s)
  tab = open_page()
  for (speed, time, spacing, recorded) in [
    (0, 120s, 2.1, 0.95),
    (50, 60s, 1.3, 2.82),
    (80, 30s, 1.1, 5.46),
  ] {
    tab.type("Speed", "{speed}")
    pass_unseen(tab, time)
    expect tab.value("Speed") == "{speed}"
    tab.click("Measure")
    click_at(tab, twin.furnace_x - 20.0, 300.0)
    tab.click("Measure")
    row = rows_of(tab).last() else panic("there's no reading")
    expect number_in(row[3]).is_near(spacing, 0.15) and number_in(row[4]).is_near(recorded, 0.02)
  }

  expect_plot_of_three(tab)
}

test "the experiment in README.md runs as it's shown, and reads within the ranges that it gives" {
  set_time_limit(3600s)
  tab = open_desktop()
  for (arrow, presses, shown, time, speeds, spacings) in [
    ("left", 20, "0.3×", 120s, (0.94, 0.99), (1.86, 2.33)),
    ("right", 10, "0.9×", 60s, (2.82, 2.82), (1.2, 1.48)),
    ("right", 6, "1.8×", 30s, (5.46, 5.46), (0.99, 1.16)),
  ] {
    for _ in 0..presses { tab.press(arrow) }
    expect tab.texts(css(".speed .number")) == [shown]
    pass_unseen(tab, time)
    for key in ["r", "t", "r"] { tab.press(key) }
    row = rows_of(tab).last() else panic("there's no reading")
    expect spacings.0 <= number_in(row[3]) <= spacings.1
    expect speeds.0 <= number_in(row[4]) <= speeds.1
  }

  slope = tab.texts(css(".plot span.fit"))[0]
  expect 0.3 <= number_in(slope.replace("Slope −", "")) <= 0.46
}
