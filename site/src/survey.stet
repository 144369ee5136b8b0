// The state of measuring: the line that's being laid, and the notebook.
import router
import shading { Vec2, vec2 }
import ./camera { Drag }
import ./gauge { Line }
import ./mode
import ./notebook { Figures, Notebook }
import ./strip { Strip }
import ./viewpoint

pub fn start() {
  mode.set_measuring(true)
  say("Drag a test line across the stripes, or click or tap for one from wall to wall.")
}

pub fn stop() {
  mode.set_measuring(false)
  drop_stroke()
  viewpoint.return_to_front()
}

// ## Laying a line

// The pointer's path, while it's laying one.
pub var stroke: Drag? = none

// These are read in the next frame, since only the page's task has the strip.
var unread: List<Line> = []

pub fn begin_stroke(uv: Vec2) { @stroke = Drag { from: uv, to: uv } }

pub fn extend_stroke(uv: Vec2) {
  if edit @stroke is some(drag) { drag.to = uv }
}

pub fn drop_stroke() { @stroke = none }

// The line that the stroke has made so far.
pub fn draft() -> Line? { (try viewpoint.next_sight()).line_of_drag(try @stroke) }

pub fn end_stroke(is_click: Bool) {
  drag = @stroke.take() else return
  now = viewpoint.next_sight() else return
  @unread.push(if is_click { now.line_of_click(drag.from) } else { now.line_of_drag(drag) })
}

pub fn lay_at_middle() {
  now = viewpoint.next_sight() else return
  @unread.push(now.line_of_click(vec2(0.5, 0.5)))
}

// ## The notebook

pub var book = Notebook()

// The readings are kept nowhere else.
task guard_readings {
  run while not @book.entries.is_empty()

  await router.ask_before_leaving("Leave, and lose the notebook's readings?")
}

live oldest_column = viewpoint.seen?.oldest else 0

// The numbers of the readings whose strip has been forgotten.
pub live forgotten =
  @book.entries.filter(entry => entry.line.is_forgotten(@oldest_column)).map(entry => entry.number)

// The number of the reading that was last taken or chosen.
pub var chosen: Int? = none

// How many times the chosen reading has had to be brought into sight. A refusal counts, since its
// words take room from the table.
pub var showings = 0

// What came of the last thing that was done.
pub var remark = ""
pub var was_refused = false

pub fn read_new_lines(strip: Strip) {
  if @unread.is_empty() { return }
  for line in replace(edit @unread, []) {
    match gauge.measure(strip, line) {
      :measured(reading) => write_down(line, reading)
      :off_strip => refuse("part of that line is off the frozen, remembered strip")
      :too_few_edges(edges) => refuse(
        "a line has to cross at least {gauge.fewest_edges} edges, and that one crosses {edges}"
      )
    }
  }
}

fn write_down(line: Line, reading: gauge.Reading) {
  number = @book.add(line, reading) else return refuse(
    "the notebook is full, with {notebook.most_entries} readings. Delete one first"
  )
  shown = Figures.of(reading)
  @chosen = number
  @showings += 1
  say("Reading {number}: {shown.edges} edges in {shown.length} µm.")
}

pub fn choose(number: Int) {
  entry = @book.entries.first_where(entry => entry.number == number) else return
  @chosen = number
  @showings += 1
  if not mode.is_measuring { return }
  if @forgotten.has(number) { return say("The strip under reading {number} is forgotten.") }
  viewpoint.center_on(entry.line.middle())
  say("Reading {number} is the yellow line.")
}

pub fn delete(number: Int) {
  @book.delete(number)
  if @chosen == number { @chosen = none }
  say("Deleted reading {number}.")
}

fn say(sentence: Str) {
  @remark = sentence
  @was_refused = false
}

fn refuse(reason: Str) {
  @remark = "Refused: {reason}."
  @was_refused = true
  @showings += 1
}
