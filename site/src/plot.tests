test "an axis has room for every value, and gives equal room to equal ratios" {
  axis = Axis.around([3.0, 0.14, 62.0], 300.0, 0.0)
  expect round_text(axis.low) == "0.1" and round_text(axis.high) == "100"
  expect [0.1, 1.0, 10.0, 100.0].map(value => axis.position(value).round())
    == [300.0, 200.0, 100.0, 0.0]
}
