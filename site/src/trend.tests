import ./test_helpers/made_up

fn slope_of(readings: [Reading]) -> Text? { slope_text((try fit(readings)).slope) }

test "the slope is that of the least-squares line through the logarithms" {
  readings = [made_up.reading(2.0, 1.0), made_up.reading(1.5, 2.0), made_up.reading(0.8, 8.0)]
  expect slope_of(readings) == "−0.44" and slope_of(readings.reversed()) == "−0.44"
  expect slope_of(readings[..2]) == "−0.42"

  pair = fit(readings[..2]) else panic("it has a slope")
  expect pair.spacing_at(1.0).is_near(2.0, 1e-9) and pair.spacing_at(2.0).is_near(1.5, 1e-9)

  // Both spacings show as 1.00, and would give no slope at all if they were rounded first.
  expect slope_of([made_up.reading(1.004, 2.0), made_up.reading(0.996, 3.0)]) == "−0.02"
}

test "there's no slope until the fastest is 1.5 times the slowest" {
  expect slope_of([]) is none and slope_of([made_up.reading(1.3, 3.0)]) is none
  expect slope_of([made_up.reading(1.3, 3.0), made_up.reading(1.1, 3.0)]) is none
  expect slope_of([made_up.reading(1.3, 3.0), made_up.reading(1.1, 4.4)]) is none
  expect slope_of([made_up.reading(1.3, 3.0), made_up.reading(1.1, 4.499)]) is none
  expect slope_of([made_up.reading(1.3, 3.0), made_up.reading(1.1, 4.5 - 1e-13)]) == "−0.41"
}

expect [-0.004, 0.3, theory_slope].map(slope_text) == ["0.00", "0.30", "−0.50"]
