// Reads what the page's panels say.
import test_tabs { BoundingBox, BrowserTab, css }
import ./driving { pass_unseen }

// ## Numbers

pub fn number_in(text: Str) -> F64 { text.to_float() else panic("it isn't a number") }

pub fn whole_number_in(text: Str) -> Int {
  text.replace(",", "").to_int() else panic("it isn't a whole number")
}

// The caption's counts of stripes, forks and endings.
pub fn tally_of(tab: BrowserTab) -> List<Int> {
  tab.texts(css(".tally li")).map(text => whole_number_in(text.cut(' ').0))
}

// How many columns behind the front the caption says that the view's middle is.
pub fn columns_back(tab: BrowserTab) -> F64 {
  10.0 * number_in(tab.texts(css(".whereabouts span"))[1].cut(' ').0)
}

// One column of the ledger, from the liquid at the top to the total at the bottom.
pub fn ledger_column(tab: BrowserTab, number: Int) -> List<Int> {
  tab.texts(css(".ledger tbody tr > :nth-child({number})")).map(text => whole_number_in(text))
}

// ## The student, and measuring

pub fn her_button_is_on(tab: BrowserTab) -> Bool { is_pressed(tab, "Let the student work") }

// During a pause the caption doesn't say this, though her button may be on.
pub fn caption_says_she_is_at_work(tab: BrowserTab) -> Bool {
  tab.is_visible("A student is at work. Press and drag to take over.")
}

pub fn caption_says_she_will_be_back(tab: BrowserTab) -> Bool {
  tab.has_text(css(".caption"), "The student will be back")
}

pub fn measure_button_is_on(tab: BrowserTab) -> Bool { is_pressed(tab, "Measure") }

fn is_pressed(tab: BrowserTab, label: Str) -> Bool {
  tab.attribute(label, "aria-pressed") == "true"
}

// ## The notebook
//
// A line is read in the frame after it's laid, so these wait for that.

pub fn remark_of(tab: BrowserTab) -> Text {
  pass_unseen(tab, 0ms)
  tab.texts(css(".notes > [role=status]"))[0]
}

// Each row's number and five figures.
pub fn rows_of(tab: BrowserTab) -> List<List<Text>> {
  pass_unseen(tab, 0ms)
  cells = tab.texts(css(".readings tbody tr > :nth-child(-n+6)"))
  List.filled_by(cells.size / 6, row => List.filled_by(6, column => cells[6 * row + column]))
}

// The speed and spacing at the middle of each of the plot's points, in a window that has tabs.
pub fn points_of(tab: BrowserTab) -> List<(F64, F64)> {
  tab.click("Plot")
  var points = List<(F64, F64)>()
  for dot in tab.bounding_boxes(css(".plot circle")) {
    speed = value_on(tab, "speeds", dot, box => box.x + box.width / 2.0)
    points.push((speed, value_on(tab, "spacings", dot, box => box.y + box.height / 2.0)))
  }

  tab.click("Table")
  points
}

// Reads a pixel's value off an axis, by the lines and labels of its first two ticks.
fn value_on(tab: BrowserTab, axis: Str, box: BoundingBox, middle: fn(BoundingBox) -> F64) -> F64 {
  ticks = tab.bounding_boxes(css(".plot .{axis} line")).map(tick => middle(tick))
  labels = tab.texts(css(".plot .{axis} text")).map(label => number_in(label))
  labels[0] * (labels[1] / labels[0]).pow((middle(box) - ticks[0]) / (ticks[1] - ticks[0]))
}
