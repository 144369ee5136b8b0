// A test line across the frozen stripes, and what it reads.
import ./mold { Lane, lanes, nearest_lane }
import ./strip { Cell, Strip }
import ./units

pub const fewest_edges = 4

// ## Lines

// A place on the strip, measured from its very start and from the first wall, in thousandths of a
// cell. They're whole numbers, so that no rounding can change which cells a line is on.
pub data Point { along: Coordinate, across: Coordinate }

// These are the whole numbers that an F64 holds exactly.
pub type Coordinate = Int where -(1 << 53) <= it <= 1 << 53

const per_cell = 1000

pub fn Point.nearest(column: F64, y: F64) -> Point {
  Point { along: to_thousandths(column), across: to_thousandths(y) }
}

fn to_thousandths(cells: F64) -> Int {
  (cells * F64(per_cell)).round().to_int() else panic("a place is a finite number")
}

pub fn Point.column(self) -> F64 { F64(@along) / F64(per_cell) }

pub fn Point.y(self) -> F64 { F64(@across) / F64(per_cell) }

// The columns whose middles are on either side of a point. At a middle, they're the same one.
fn Point.columns(self) -> (Int, Int) { cells_around(@along) }

fn Point.lanes(self) -> (Lane, Lane) {
  (before, after) = cells_around(@across)
  (nearest_lane(before), nearest_lane(after))
}

fn cells_around(place: Int) -> (Int, Int) {
  ((place - per_cell / 2).floor_div(per_cell), (place - per_cell / 2).ceil_div(per_cell))
}

// `from` is the older end, whichever way the line was laid.
pub type Line { pub readonly from: Point, pub readonly to: Point }
  claim @from.along <= @to.along

pub fn Line.new(one: Point, other: Point) -> Line {
  is_in_order = (one.along, one.across) <= (other.along, other.across)
  if is_in_order { Line { from: one, to: other } } else { Line { from: other, to: one } }
}

// It runs down the middle of the column, so anywhere in that column gives the same line.
pub fn Line.wall_to_wall(column: F64) -> Line {
  middle = column.floor() + 0.5
  Line(Point.nearest(middle, 0.0), Point.nearest(middle, mold.width))
}

pub fn Line.middle(self) -> Point { @point_at(1, 2) }

pub fn Line.microns(self) -> F64 {
  units.microns(F64(@to.along - @from.along).hypot(F64(@to.across - @from.across)) / F64(per_cell))
}

// Whether any strip under it is older than `oldest_column`.
pub fn Line.is_forgotten(self, oldest_column: Int) -> Bool { @from.columns().0 < oldest_column }

// They're evenly spaced from end to end, with at least ten to a cell. From wall to wall, one is at
// the very middle of each lane.
fn Line.points(self) -> List<Point> {
  claim every at in result { at.along >= @from.along }

  steps =
    max((@to.along - @from.along + (@to.across - @from.across).abs()).ceil_div(per_cell / 10), 1)
  List.filled_by(steps + 1, step => @point_at(step, steps))
}

fn Line.point_at(self, step: Int, steps: Int) -> Point {
  Point {
    along: @from.along + (@to.along - @from.along) * step / steps,
    across: @from.across + (@to.across - @from.across) * step / steps,
  }
}

// ## The strip under a line

// The four cells around a point. Each pair is from one lane, and has the older cell first.
data Patch { at: Point, near: (Cell, Cell), far: (Cell, Cell) }

// It's none if one of them is still liquid, or has been forgotten.
fn patch_at(strip: Strip, at: Point) -> Patch? {
  ((older, newer), (near, far)) = (at.columns(), at.lanes())
  Patch {
    at,
    near: (try strip.at(near, older), try strip.at(near, newer)),
    far: (try strip.at(far, older), try strip.at(far, newer)),
  }
}

// Taken cell by cell, a slanting edge would be a staircase, which one line could cross many times.
// So the cells are blended, as they are in the picture.
fn Patch.blend(self, value: fn(Cell) -> F64) -> F64 {
  between_middles(
    between_middles(value(@near.0), value(@near.1), @at.along),
    between_middles(value(@far.0), value(@far.1), @at.along),
    @at.across,
  )
}

fn between_middles(before: F64, after: F64, place: Int) -> F64 {
  before + (after - before) * F64((place - per_cell / 2).floor_mod(per_cell)) / F64(per_cell)
}

fn Patch.inset(self) -> F64 { @blend(strip.inset_of) }

fn Patch.is_copper(self) -> Bool { @inset() > 0.0 }

// A cell rounds its inset by up to this much, and never holds a smaller one. A blend that's smaller
// could be of either solid, so a line that grazes an edge would seem to weave across it.
const faintest_inset = 0.0156

// ## Readings

// The length is in µm, and the speed in µm/s. `edges` has the place of each one that was crossed.
pub data Reading { length: F64, edges: List<Point>, speed: F64 } where edges.size >= fewest_edges

// The width of a pair of stripes, in µm.
pub fn Reading.spacing(self) -> F64 { 2.0 * @length / F64(@edges.size) }

// Theory says that this is the same at every speed.
pub fn Reading.spacing_squared_by_speed(self) -> F64 { @spacing().powi(2) * @speed }

pub type Verdict = measured(Reading) | off_strip | too_few_edges(Size)

// The remembered strip begins where the picture does, though a lane that lags may remember more.
pub fn measure(strip: Strip, line: Line) -> Verdict {
  // No reading is ever taken from the melt, or from a cell that has been forgotten.
  claim result is :off_strip or every at in line.points() {
    strip.at(nearest_lane(at.across.floor_div(1000)), at.along.floor_div(1000)) is not none
  }

  if line.is_forgotten(strip.oldest_whole_column()) { return :off_strip }
  patches = patches_under(strip, line)
  if patches.any(patch => patch is none) { return :off_strip }
  verdict_on(line.microns(), patches.filter_map(patch => patch))
}

fn patches_under(strip: Strip, line: Line) -> List<Patch?> {
  line.points().map(at => patch_at(strip, at))
}

fn verdict_on(length: F64, patches: [Patch]) -> Verdict {
  inside = patches.filter(patch => patch.inset().abs() >= faintest_inset)
  var edges = List<Point>()
  for index in 1..inside.size {
    if inside[index].is_copper() != inside[index - 1].is_copper() { edges.push(inside[index].at) }
  }

  if edges.size < fewest_edges { return :too_few_edges(edges.size) }
  speed = patches.sum(patch => patch.blend(strip.speed_of)) / F64(patches.size)
  :measured(Reading { length, edges, speed: units.microns_per_second(speed) })
}

// ## What a reading depends on

pub proof fn is_same_from_either_end(one: Point, other: Point) {
  claim identical(Line(one, other), Line(other, one))
}

pub proof fn depends_only_on_cells_under(line: Line, one: Strip, other: Strip) {
  require not line.is_forgotten(one.oldest_whole_column())
  require not line.is_forgotten(other.oldest_whole_column())
  require every at in line.points() { agree_around(at, one, other) }
  claim identical(measure(one, line), measure(other, line))

  prove every at in line.points() { identical(patch_at(one, at), patch_at(other, at)) } by {
    patch_is_same(at, one, other)
  }

  prove identical(patches_under(one, line), patches_under(other, line))
}

// Two strips agree on each cell whose middle is less than a lane and a column from the point.
spec fn agree_around(at: Point, one: Strip, other: Strip) -> Bool {
  every lane: Lane {
    every column: Int {
      if (lane * 1000 + 500 - at.across.clamp(0, 512_000)).abs() < 1000
          and (column * 1000 + 500 - at.along).abs() < 1000 {
        one.at(lane, column) == other.at(lane, column)
      }
    }
  }
}

proof fn patch_is_same(at: Point, one: Strip, other: Strip) {
  require agree_around(at, one, other)
  claim identical(patch_at(one, at), patch_at(other, at))

  ((older, newer), (near, far)) = (at.columns(), at.lanes())
  cell_is_same(at, near, older, one, other)
  cell_is_same(at, near, newer, one, other)

  // The prover finds the far lane's two cells by itself, but the argument needs all four.
  cell_is_same(at, far, older, one, other)
  cell_is_same(at, far, newer, one, other)
}

pub proof fn reads_same_later(line: Line, earlier: Strip, later: Strip) {
  require later.continues(earlier) and measure(earlier, line) is not :off_strip
  require not line.is_forgotten(later.oldest_whole_column())
  claim identical(measure(later, line), measure(earlier, line))

  prove every at in line.points() { identical(patch_at(later, at), patch_at(earlier, at)) } by {
    patch_is_kept(at, earlier, later)
  }
}

proof fn patch_is_kept(at: Point, earlier: Strip, later: Strip) {
  require later.continues(earlier) and patch_at(earlier, at) is not none
  require at.columns().0 >= later.oldest_whole_column()
  claim identical(patch_at(later, at), patch_at(earlier, at))

  ((older, newer), (near, far)) = (at.columns(), at.lanes())
  cell_is_kept(near, older, earlier, later)
  cell_is_kept(near, newer, earlier, later)
  cell_is_kept(far, older, earlier, later)
  cell_is_kept(far, newer, earlier, later)
}

proof fn cell_is_same(at: Point, lane: Lane, column: Int, one: Strip, other: Strip) {
  require agree_around(at, one, other)
  require (lane * 1000 + 500 - at.across.clamp(0, 512_000)).abs() < 1000
  require (column * 1000 + 500 - at.along).abs() < 1000
  claim one.at(lane, column) == other.at(lane, column)
}

proof fn cell_is_kept(lane: Lane, column: Int, earlier: Strip, later: Strip) {
  require later.continues(earlier) and later.oldest(lane) <= column < earlier.lengths[lane]
  claim later.at(lane, column) == earlier.at(lane, column)
}
