// The mold: a long, flat channel that the alloy freezes along.
//
// Its width is divided into lanes, and its length into columns. A lane is as wide as a column is
// long, and all distances are in that unit. `y` runs across the mold, so lane 0 is from 0.0 to 1.0.

pub const lanes = 512
pub const width = 512.0

pub type Lane = Int where 0 <= it < lanes

// The two solids, each named for the ingredient that it's mostly made of.
pub type Solid = silver | copper

pub table Solid.other(self) -> Solid {
  :silver => :copper
  :copper => :silver
}

// The lane with this number, or the one at the nearer wall if there's none.
pub fn nearest_lane(number: Int) -> Lane { number.clamp(0, lanes - 1) }

// Reads a quantity at any y, given its value at the middle of each lane.
pub fn between_lanes(y: F64, value: fn(Lane) -> F64) -> F64 {
  lane = (y - 0.5).floor().to_int_clamped(0, lanes - 2)
  progress = (y - 0.5 - F64(lane)).clamp(0.0, 1.0)
  value(lane) * (1.0 - progress) + value(lane + 1) * progress
}

expect between_lanes(3.75, lane => F64(lane) * 4.0) == 13.0
expect between_lanes(-9.0, lane => F64(lane)) == 0.0
expect between_lanes(600.0, lane => F64(lane)) == 511.0
