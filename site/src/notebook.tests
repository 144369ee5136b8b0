import ./test_helpers/made_up

fn add_any(edit book: Notebook) -> Int? {
  book.add(Line.wall_to_wall(0.0), made_up.reading(102.4 / 77.0, 2.8235, edges: 77))
}

test "numbers count from 1, and a deleted one isn't used again" {
  var book = Notebook()
  for number in 1..=4 { expect add_any(edit book) == number }
  book.delete(4)
  book.delete(2)
  expect add_any(edit book) == 5
  expect book.entries.map(entry => entry.number) == [1, 3, 5]
}

test "a notebook refuses a 51st reading, until one is deleted" {
  var book = Notebook()
  for number in 1..=50 { expect add_any(edit book) == number }
  expect add_any(edit book) is none
  book.delete(7)
  expect add_any(edit book) == 51
}

test "spacing² × speed is worked out before anything is rounded" {
  readings = [made_up.reading(2.0, 1.0), made_up.reading(1.5, 2.0), made_up.reading(0.8, 8.0)]
  expect readings.map(reading => Figures.of(reading).product) == ["4.00", "4.50", "5.12"]

  // 1.33² × 2.82 would be 4.99.
  expect Figures.of(made_up.reading(1.334, 2.824)).product == "5.03"
}

test "the CSV has a header, and then each reading as it's shown" {
  var book = Notebook()
  header = "number,length_um,edges,spacing_um,speed_um_per_s"
  expect book.to_csv().lines() == [header]

  for _ in 0..2 { _ = add_any(edit book) }
  _ = book.add(Line.wall_to_wall(0.0), made_up.reading(0.9996, 3.0, edges: 20))
  book.delete(2)
  expect book.to_csv().lines() == [header, "1,51.2,77,1.33,2.82", "3,10.0,20,1.00,3.00"]
}
