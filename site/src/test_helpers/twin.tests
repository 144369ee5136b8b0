// The page's casting is run a second time here, as its twin, so a test knows what each pixel should
// show and needn't count on the luck of one pattern.
import shading { vec2 }
import test_tabs { BrowserTab, TestColor, wait }
import ../camera { Camera }
import ../casting { Casting }
import ../front { Hand, fastest_pull, slowest_pull }
import ../melt { Mix }
import ../strip
import ../student
import ./driving { hold_pointer, pass_time, seed }
import ./pixels { color, is_copper_not_silver }
import ./readouts { ledger_column, whole_number_in }

// At 800×512, a pixel is one lane high and one column wide, and this is the furnace's x.
pub const furnace_x = 560.0

// ## Keeping up with the page

// Pauses a page that only the student has touched, and returns its twin. She's sent home, since her
// hand would be in the way.
pub fn pause_student(tab: BrowserTab) -> Casting {
  var twin = Casting(seed)
  tab.press("p")
  catch_up(tab, edit twin, (edit cast) => step_as_student(edit cast))
  tab.press("s")
  pass_time(tab, 0ms)
  twin
}

// Calls her back for a while, and then pauses again. Nothing is drawn.
pub fn let_student_work(tab: BrowserTab, edit twin: Casting, time: Duration) {
  tab.press("s")
  resume(tab, time)
  tab.press("p")
  catch_up(tab, edit twin, (edit cast) => step_as_student(edit cast))
  tab.press("s")
}

// Works a paused page by hand for a while, with the slider at `speed`, and then pauses it again.
// The pointer is let go, since the hand's ring would be in the way.
pub fn work_by_hand(
  tab: BrowserTab,
  edit twin: Casting,
  time: Duration,
  speed: Int,
  pointer: (F64, F64)? = none,
) {
  // The student may have left the slider at `speed`, and the page hears nothing unless it moves.
  tab.type("Speed", "{(speed + 50) % 100}")
  tab.type("Speed", "{speed}")
  if pointer is some((x, y)) { hold_pointer(tab, x, y) }
  resume(tab, time)
  tab.press("p")
  if pointer is not none { tab.pointer_up() }

  pull = slowest_pull * (fastest_pull / slowest_pull).pow(F64(speed) / 100.0)
  hand = pointer.map(((x, y)) => hand_at(x, y))
  mix = mix_of(tab)
  catch_up(tab, edit twin, (edit cast) => cast.step(pull, hand, mix))
  pass_time(tab, 0ms)
}

// The same, at the pull and with the hand that keys have already chosen.
pub fn work_as_set(tab: BrowserTab, edit twin: Casting, time: Duration, pull: F64, hand: Hand?) {
  resume(tab, time)
  tab.press("p")
  mix = mix_of(tab)
  catch_up(tab, edit twin, (edit cast) => cast.step(pull, hand, mix))
}

fn mix_of(tab: BrowserTab) -> Mix {
  Mix.of(whole_number_in(tab.value("Mix"))) else panic("it's out of range")
}

// The twin needs the page's very own rounding, so this asks the camera.
fn hand_at(x: F64, y: F64) -> Hand {
  place = Camera(800, 512).place(vec2(F32(x / 800.0), F32(y / 512.0)))
  expect F64(place.x).is_near(x - furnace_x, 0.01) and F64(place.y).is_near(y, 0.01)
  Hand { y: F64(place.y), lead: F64(place.x) }
}

fn step_as_student(edit twin: Casting) {
  pose = student.pose(seed, twin.steps)
  twin.step(pose.pull, pose.grip())
}

fn resume(tab: BrowserTab, time: Duration) {
  tab.set_gpu_drawing(false)
  tab.press("p")
  wait(time)
}

// Steps the twin until it has poured as much as the paused page's ledger says. The ledger's other
// counts then agree only if the two have had the very same history.
fn catch_up(tab: BrowserTab, edit twin: Casting, step: fn(edit Casting)) {
  tab.set_gpu_drawing(false)
  tab.click("How it works")
  wait(140ms)
  silver = ledger_column(tab, 2)
  tab.click("Close")
  while twin.melt.poured.silver < silver[3] { step(edit twin) }
  melt = twin.melt
  expect silver == [
    melt.in_liquid().silver,
    melt.in_silver_solid.silver,
    melt.in_copper_solid.silver,
    melt.poured.silver,
  ]
}

// ## What the window should show

// The pixel that shows a column.
pub fn x_of(twin: Casting, column: F64) -> Int {
  (furnace_x + column - twin.front.furnace).floor().to_int_clamped()
}

pub fn front_x(twin: Casting, lane: Int) -> Int { x_of(twin, twin.front.reach[lane]) }

// A cell that's well inside its stripe, and far enough behind the front to have cooled.
pub data Spot { lane: Int, column: Int, is_copper: Bool, speed: F64 }

fn spot_at(twin: Casting, lane: Int, column: Int) -> Spot? {
  frozen = try twin.strip.at(lane, column)
  inset = strip.inset_of(frozen)
  if inset.abs() < 2.0 or F64(column) > twin.front.reach[lane] - 150.0 { return none }
  Spot { lane, column, is_copper: inset > 0.0, speed: strip.speed_of(frozen) }
}

// The spots among some places, each of which is a lane and a column. There are some of each solid.
pub fn spots_among(twin: Casting, count: Int, place: fn(Int) -> (Int, F64)) -> List<Spot> {
  var spots = List<Spot>()
  for k in 0..count {
    (lane, column) = place(k)
    if spot_at(twin, lane, column.to_int_clamped()) is some(spot) { spots.push(spot) }
  }

  expect 10 <= spots.count(spot => spot.is_copper) <= spots.size - 10
  spots
}

// These are scattered over the window.
pub fn spots_in_window(twin: Casting) -> List<Spot> {
  left = twin.front.furnace - furnace_x
  spots_among(twin, 500, k => (k * 101 % 512, left + F64(2 + k * 37 % 598)))
}

pub fn Spot.x(self, twin: Casting) -> Int { x_of(twin, F64(@column) + 0.5) }

pub fn Spot.color(self, tab: BrowserTab, twin: Casting) -> TestColor { color(tab, @x(twin), @lane) }

pub fn expect_strip_is_shown(tab: BrowserTab, twin: Casting) {
  for spot in spots_in_window(twin) {
    expect is_copper_not_silver(spot.color(tab, twin)) == spot.is_copper
  }
}
