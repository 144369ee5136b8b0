import ./front
import ./mold

expect microns(mold.width) == 51.2
expect microns_per_second(front.usual_pull) == 3.0

test "a value is rounded down to 1, 2 or 5 times a power of ten" {
  expect [0.07, 0.2, 0.99, 1.0, 4.9, 5.0, 19.7, 730.0].map(value => round_text(rank_below(value)))
    == ["0.05", "0.2", "0.5", "1", "2", "5", "10", "500"]
}
