// The frozen strip. Each lane is a row of cells that can only be added to.
import ./mold { Lane, lanes }

// The front never stops, so each lane keeps only this many of its latest cells.
pub const kept_columns = 8192

// A cell knows its distance from the nearest edge of its stripe, up to this far. That's what lets
// an edge be drawn sharply at any scale.
pub const deepest_inset = 4.0

// The greatest speed that a cell can record, in columns for each step.
pub const top_speed = 2.0

// The low byte is the inset, and the high byte is the speed.
pub type Cell = u16

// `inset` is positive in a copper stripe and negative in a silver one. `speed` is how fast the
// front was going as it passed.
pub fn cell(inset: F64, speed: F64) -> Cell {
  u16(to_byte(speed / top_speed)) * 256 + to_byte(0.5 + 0.5 * inset / deepest_inset)
}

fn to_byte(share: F64) -> u8 { u8((share * 255.0).round().to_int_clamped(0, 255)) }

pub fn inset_of(frozen: Cell) -> F64 { (F64(frozen % 256) / 127.5 - 1.0) * deepest_inset }

pub fn speed_of(frozen: Cell) -> F64 { F64(frozen / 256) / 255.0 * top_speed }

pub type Strip { cells: List<Cell>, pub readonly lengths: List<Size> }
  where cells.size == lanes * kept_columns and lengths.size == lanes
  claim every method { @continues(old self) }

// No frozen cell has changed or melted. One may have been forgotten, but only if it's far behind.
pub spec fn Strip.continues(self, was: Strip) -> Bool {
  every lane: Lane {
    @lengths[lane] >= was.lengths[lane]
      and every column in max(@lengths[lane] - kept_columns, 0)..was.lengths[lane] {
        @at(lane, column) is not none and @at(lane, column) == was.at(lane, column)
      }
  }
}

pub fn Strip.new() -> Strip {
  Strip { cells: List.filled(lanes * kept_columns, u16(0)), lengths: List.filled(lanes, 0) }
}

// The first column that a lane still remembers.
pub fn Strip.oldest(self, lane: Lane) -> Size { max(@lengths[lane] - kept_columns, 0) }

// The first column that every lane still remembers.
pub fn Strip.oldest_whole_column(self) -> Size { max((@lengths.max() else 0) - kept_columns, 0) }

// It's none for a cell that's still liquid, or has been forgotten.
pub fn Strip.at(self, lane: Lane, column: Int) -> Cell? {
  if @oldest(lane) <= column < @lengths[lane] { @cells[slot(lane, column)] } else { none }
}

// Adds a cell to the end of a lane.
pub fn Strip.lay(edit self, lane: Lane, frozen: Cell) {
  claim @at(lane, (old @lengths)[lane]) == frozen
  claim every other: Lane {
    @lengths[other] == (old @lengths)[other] + (if other == lane { 1 } else { 0 })
  }

  @cells[slot(lane, @lengths[lane])] = frozen
  @lengths[lane] += 1
}

fn slot(lane: Lane, column: Size) -> Size { column % kept_columns * lanes + lane }
