// The page's one notebook, with the reading that's chosen and the latest remark. notebook.stet has
// its rules, and notebook_panel.stet shows it.
import router
import ./gauge { Line, Verdict }
import ./mode
import ./notebook { Figures, Notebook }
import ./remark { Remark }
import ./viewpoint

pub var book = Notebook()

// The number of the reading that was last taken or chosen.
pub var chosen: Int? = none

// This shows only while measuring.
pub var remark = Remark.invitation

live oldest_column = viewpoint.seen?.oldest else 0

// The numbers of the readings whose strip has been forgotten.
pub live forgotten =
  @book.entries.filter(entry => entry.line.is_forgotten(@oldest_column)).map(entry => entry.number)

// The readings are kept nowhere else.
task guard_readings {
  run while not @book.entries.is_empty()

  await router.ask_before_leaving("Leave, and lose the notebook's readings?")
}

pub fn invite() { say(:invitation) }

pub fn write_down(line: Line, verdict: Verdict) {
  match verdict {
    :off_strip => say(:refused(:off_strip))
    :too_few_edges(edges) => say(:refused(:too_few_edges(edges)))
    :measured(reading) => {
      number = @book.add(line, reading) else return say(:refused(:notebook_full))
      @chosen = number
      say(:taken(number, Figures.of(reading)))
    }
  }
}

pub fn choose(number: Int) {
  entry = @book.entries.first_where(entry => entry.number == number) else return
  @chosen = number
  if @forgotten.has(number) { return say(:chosen_but_forgotten(number)) }
  if mode.is_measuring { viewpoint.center_on(entry.line.middle()) }
  say(:chosen(number))
}

pub fn delete(number: Int) {
  @book.delete(number)
  if @chosen == number { @chosen = none }
  say(:deleted(number))
}

fn say(latest: Remark) {
  @remark = latest
  if latest.scrolls_to_chosen_row() { scroll_to_chosen_row() }
}

pub fn row_id(number: Int) -> HtmlName { "reading-{number}" }

// The table may be folded away or behind the plot, so it also calls this when it appears.
pub action scroll_to_chosen_row() {
  restart if running

  number = @chosen else return
  await next_draw()
  Window.scroll_into_view(row_id(number))
}
