// The notebook's panel, with its remark, table and plot.
import browser
import fields { Fields }
import icons { Icon }
import extra/data_table
import widgets/tabs
import ./mode
import ./notebook { Figures }
import ./notebook_state
import ./plot { Plot }

table Leaf | label: Str {
  readings | "Table"
  plot     | "Plot"
}

// This is the ROOMY layout, which style.css lists with the others. Any other window shows the table
// or the plot, and not both.
const roomy_window = "(orientation: landscape) and (min-height: 700px)"

pub view NotebookPanel() {
  var is_open = true
  var leaf = Leaf.readings
  var is_roomy = Window.matches_media(roomy_window)

  task follow_window {
    loop {
      await Window.wait_for(["resize"])
      @is_roomy = Window.matches_media(roomy_window)
    }
  }

  <section class="notes glass" aria-label="Notebook" tabindex="-1">
    <header>
      if @is_roomy or not @is_open {
        <h2>"Notebook"</h2>
      } else {
        <tabs.Tabs
          id="leaves"
          aria-label="Notebook"
          items={Leaf.all}
          selected={@leaf}
          on.select={@leaf = value}
        >
          view label(tab) { {tab.label} }
        </tabs.Tabs>
      }
      <button
        class="small ghost"
        disabled={notebook_state.book.entries.is_empty()}
        on.click={Files.download(
          File([notebook_state.book.to_csv()], "readings.csv", type: "text/csv")
        )}
      >
        "Save as CSV"
      </button>
      <button
        class="small ghost icon"
        aria-label="Show the readings"
        aria-expanded={@is_open}
        on.click={@is_open = not @is_open}
      >
        <Icon name={if @is_open { icons.chevrons_down_up } else { icons.chevrons_up_down }}/>
      </button>
    </header>
    if mode.is_measuring {
      <p role="status" class.warning={notebook_state.remark is :refused(_)}>
        {notebook_state.remark.words()}
      </p>
    }
    if @is_open and @is_roomy {
      <Readings/>
      <Plot entries={notebook_state.book.entries} chosen={notebook_state.chosen}/>
    } else if @is_open {
      <tabs.Panel id="leaves">
        match @leaf {
          :readings => <Readings/>
          :plot => <Plot entries={notebook_state.book.entries} chosen={notebook_state.chosen}/>
        }
      </tabs.Panel>
    }
  </section>
}

data Row { number: Int, shown: Figures, is_forgotten: Bool }
Row is Fields

view Readings() {
  live rows = notebook_state.book.entries.map(entry => Row {
    number: entry.number,
    shown: Figures.of(entry.reading),
    is_forgotten: notebook_state.forgotten.has(entry.number),
  })

  live columns = [
    data_table.column("number", "No.", sortable: false),
    figure_column("shown.length", "Length µm"),
    figure_column("shown.edges", "Edges"),
    figure_column("shown.spacing", "Spacing µm"),
    figure_column("shown.speed", "Speed µm/s"),
    figure_column("shown.product", "Spacing² × speed µm³/s"),
    data_table.actions_column("Delete", width: 48),
  ]
  live table = data_table.table(@rows, row => "{row.number}", @columns, data_table.Query {
    page_size: notebook.most_entries,
  })

  task open_at_chosen_row { notebook_state.scroll_to_chosen_row() }

  <data_table.Table
    class="readings"
    table={@table}
    label="Readings"
    empty="No readings yet."
    cards={false}
  >
    view row(index, shown) {
      <data_table.TableRow
        id={notebook_state.row_id(shown.record.number)}
        table={@table}
        index={index}
        row={shown}
      >
        view cell(row, field) {
          match field {
            "number" => <Number row={row}/>
            "actions" => <DeleteButton number={row.number}/>
            else => "{@table.cell_text(row, field)}"
          }
        }
      </data_table.TableRow>
    }
  </data_table.Table>
}

fn figure_column(field: Str, label: Str) -> data_table.Column {
  data_table.column(field, label, sortable: false, numeric: true)
}

// The button covers its whole row.
view Number(row: Row) {
  <button
    class="plain row-link"
    aria-label="Reading {row.number}"
    aria-current={notebook_state.chosen == row.number}
    on.click={notebook_state.choose(row.number)}
  >
    "{row.number}"
  </button>
  if row.is_forgotten { <small>"Its strip is forgotten."</small> }
}

view DeleteButton(number: Int) {
  <button
    class="small ghost icon"
    aria-label="Delete reading {number}"
    on.click={notebook_state.delete(number)}
  >
    <Icon name={icons.x}/>
  </button>
}
