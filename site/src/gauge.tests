import ./casting { Casting }
import ./front { Hand }
import ./strip { cell, kept_columns }

// Straight stripes that are each 5 lanes wide. `depth` is the distance across them.
fn inset_at(depth: F64) -> F64 { ((depth + 2.5).floor_mod(10.0) - 5.0).abs() - 2.5 }

fn strip_of(columns: Int, cell_at: fn(F64, F64) -> Cell) -> Strip {
  var strip = Strip()
  for lane in 0..lanes {
    for column in 0..columns { strip.lay(lane, cell_at(F64(column) + 0.5, F64(lane) + 0.5)) }
  }

  strip
}

fn straight_stripes() -> Strip { strip_of(120, (_, y) => cell(inset_at(y), 0.5)) }

fn line_of(from: (F64, F64), to: (F64, F64)) -> Line {
  Line(Point.nearest(from.0, from.1), Point.nearest(to.0, to.1))
}

fn reading_of(strip: Strip, line: Line) -> Reading {
  :measured(reading) = measure(strip, line) else panic("it was refused")
  reading
}

fn summary(reading: Reading) -> Text {
  "{reading.length.to_fixed(1)} {reading.edges.size} {reading.spacing().to_fixed(2)}"
}

test "a line at right angles reads the true spacing, and a slanting one reads too wide" {
  strip = straight_stripes()
  expect summary(reading_of(strip, line_of((10.0, 2.5), (10.0, 102.5)))) == "10.0 20 1.00"
  expect summary(reading_of(strip, line_of((10.0, 2.5), (10.0, 22.5)))) == "2.0 4 1.00"
  expect summary(reading_of(strip, line_of((10.0, 2.5), (96.6025, 52.5)))) == "10.0 10 2.00"
  expect summary(reading_of(strip, Line.wall_to_wall(7.9))) == "51.2 102 1.00"
}

test "the longest line, from corner to corner of a full strip, crosses every edge" {
  set_time_limit(120s)
  strip = strip_of(kept_columns, (_, y) => cell(inset_at(y), 0.5))
  expect summary(reading_of(strip, line_of((0.5, 512.0), (8191.5, 0.0)))) == "820.7 102 16.09"
}

test "a line that crosses fewer than four edges is refused" {
  strip = straight_stripes()
  expect measure(strip, line_of((10.0, 2.5), (10.0, 17.5))) == :too_few_edges(3)
  expect measure(strip, line_of((10.0, 2.5), (10.0, 2.5))) == :too_few_edges(0)

  // This one runs right along an edge.
  expect measure(strip, line_of((10.0, 5.0), (110.0, 5.0))) == :too_few_edges(0)
}

test "each edge is found where it is" {
  reading = reading_of(straight_stripes(), line_of((10.0, 2.5), (50.0, 22.5)))
  for index, edge in reading.edges {
    expect edge.y().is_near(5.0 + 5.0 * F64(index), 0.11)
    expect edge.column().is_near(15.0 + 10.0 * F64(index), 0.21)
  }
}

test "the speed is the mean of what the strip recorded, by length" {
  across = strip_of(120, (_, y) => cell(inset_at(y), (if y < 60.0 { 2.0 } else { 4.0 }) / 6.0))
  expect reading_of(across, line_of((9.0, 10.0), (9.0, 110.0))).speed.is_near(3.0, 0.024)
  expect reading_of(across, line_of((9.0, 35.0), (9.0, 135.0))).speed.is_near(3.5, 0.024)

  along = strip_of(120, (x, y) => cell(inset_at(y), (if x < 60.0 { 2.0 } else { 4.0 }) / 6.0))
  expect reading_of(along, line_of((10.0, 0.0), (110.0, 40.0))).speed.is_near(3.0, 0.024)
}

test "a line that's partly in the melt is off the strip, however few edges it crosses" {
  strip = straight_stripes()
  expect measure(strip, Line.wall_to_wall(119.9)) is :measured(_)
  expect measure(strip, Line.wall_to_wall(0.0)) is :measured(_)
  expect measure(strip, Line.wall_to_wall(120.0)) == :off_strip
  expect measure(strip, Line.wall_to_wall(-0.1)) == :off_strip
  expect measure(strip, line_of((100.0, 2.5), (121.0, 2.5))) == :off_strip
}

test "a line with both ends in the solid is refused if one lane between them is still melt" {
  var strip = straight_stripes()
  for lane in 0..lanes {
    if lane != 300 { strip.lay(lane, cell(inset_at(F64(lane) + 0.5), 0.5)) }
  }

  expect measure(strip, Line.wall_to_wall(120.0)) == :off_strip
  expect measure(strip, line_of((120.5, 0.0), (120.5, 299.5))) is :measured(_)
}

test "a line is forgotten, and refused, as soon as any lane forgets its oldest column" {
  var strip = straight_stripes()
  line = line_of((90.0, 100.0), (10.5, 200.0))
  before = reading_of(strip, line)
  while strip.lengths[0] < kept_columns + 10 { strip.lay(0, 0) }
  expect reading_of(strip, line) == before and not line.is_forgotten(10)

  strip.lay(0, 0)
  expect measure(strip, line) == :off_strip and line.is_forgotten(11)
}

// The model is geometry: there's an edge at each multiple of 5 across the stripes.
test "on stripes at any slant, any line crosses each edge between its ends just once" (
  slant: i8,
  lines: List<(u8, u8, u8, u8)>,
) {
  set_time_limit(120s)
  angle = F64(slant) / 100.0
  strip = strip_of(130, (x, y) => cell(inset_at(depth_at(angle, (x, y))), 0.5))
  for (a, b, c, d) in lines {
    from = (1.0 + F64(a) / 2.0, 1.0 + F64(b))
    to = (1.0 + F64(c) / 2.0, 1.0 + F64(d))
    (first, last) = (depth_at(angle, from), depth_at(angle, to))
    counted = match measure(strip, line_of(from, to)) {
      :measured(reading) => reading.edges.size
      :too_few_edges(edges) => edges
      :off_strip => panic("it's all frozen")
    }

    // A cell's inset is rounded by up to 0.016, so an end that close to an edge may be on either
    // side.
    (low, high) = (min(first, last), max(first, last))
    expect edges_between(low + 0.02, high - 0.02)
      <= counted
      <= edges_between(low - 0.02, high + 0.02)
  }
}

test "a line that grazes a slanting edge crosses it just once" {
  strip = strip_of(130, (x, y) => cell(inset_at(depth_at(0.02, (x, y))), 0.5))
  expect measure(strip, line_of((30.5, 42.0), (1.0, 39.0))) == :too_few_edges(1)
  expect measure(strip, line_of((1.0, 39.9), (126.0, 42.6))) == :too_few_edges(1)
}

test "a line from wall to wall counts a stripe that has only the faintest cell" {
  strip = strip_of(1, (_, y) => cell(if y.floor_mod(7.0) == 3.5 { 0.01 } else { -1.0 }, 0.5))
  expect reading_of(strip, Line.wall_to_wall(0.0)).edges.size == 2 * 73
}

fn depth_at(angle: F64, place: (F64, F64)) -> F64 { place.1 * angle.cos() - place.0 * angle.sin() }

fn edges_between(low: F64, high: F64) -> Int {
  ((high / 5.0).floor() - (low / 5.0).floor()).to_int_clamped()
}

test "a line just behind a bent front reads the same after the front has moved on" {
  var cast = Casting(1)
  for _ in 0..300 { cast.step(0.8, Hand { y: 150.0, lead: 120.0 }) }
  tip = F64(cast.strip.lengths[150])
  lines = List.filled_by(30, k => line_of((40.0, 400.0), (tip - 2.0 + F64(k) / 10.0, 150.3)))
  laid = lines.filter(line => measure(cast.strip, line) is :measured(_))
  expect 10 <= laid.size <= 20

  before = laid.map(line => reading_of(cast.strip, line))
  for _ in 0..300 { cast.step(1.4, Hand { y: 300.0, lead: -120.0 }) }
  expect laid.map(line => reading_of(cast.strip, line)) == before
}
