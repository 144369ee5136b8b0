// The notebook's rules: how readings are numbered, kept and written down.
import csv
import fields { Fields }
import ./gauge { Line, Reading }

pub const most_entries = 50

pub data Entry { key number: Int, line: Line, reading: Reading }

// `taken` counts every entry that there has been, including those that were deleted.
pub type Notebook { pub readonly entries: List<Entry> = [], pub readonly taken: Size = 0 }
  claim @entries.size <= 50
  claim every entry in @entries { 1 <= entry.number <= @taken }
  claim every number: Int { @entries.count(entry => entry.number == number) <= 1 }

  // An entry never changes, and a number that has been used is never given to another.
  claim every method {
    @taken >= old @taken and every entry in @entries {
      entry.number > old @taken or any was in old @entries { identical(was, entry) }
    }
  }

pub fn Notebook.new() -> Notebook { Notebook {} }

// Returns the new entry's number, or none if the notebook is full.
pub fn Notebook.add(edit self, line: Line, reading: Reading) -> Int? {
  claim result == (if old @entries.size < 50 { some(old @taken + 1) } else { none })
  claim match result {
    some(number) =>
      @taken == number and identical(@entries[..], old @entries + [Entry { number, line, reading }])
    none => identical(self, old self)
  }

  if @entries.size == most_entries { return none }
  @taken += 1
  @entries.push(Entry { number: @taken, line, reading })
  @taken
}

pub fn Notebook.delete(edit self, number: Int) {
  claim identical(@entries, (old @entries).filter(entry => entry.number != number))
  claim @taken == old @taken

  @entries.retain(entry => entry.number != number)
}

// A reading's values, as they're shown and saved.
pub data Figures { length: Text, edges: Text, spacing: Text, speed: Text, product: Text }
pub Figures is Fields

pub fn Figures.of(reading: Reading) -> Figures {
  Figures {
    length: reading.length.to_fixed(1),
    edges: "{reading.edges.size}",
    spacing: reading.spacing().to_fixed(2),
    speed: reading.speed.to_fixed(2),
    product: reading.spacing_squared_by_speed().to_fixed(2),
  }
}

pub fn Notebook.to_csv(self) -> Text {
  var sheet = csv.Writer.for_programs(',')
  sheet.write_row(["number", "length_um", "edges", "spacing_um", "speed_um_per_s"])
  for entry in @entries {
    shown = Figures.of(entry.reading)
    sheet.write_row(["{entry.number}", shown.length, shown.edges, shown.spacing, shown.speed])
  }

  sheet.take_text()
}
