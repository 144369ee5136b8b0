// The mold: a long, flat channel that the alloy freezes along.
//
// Its width is divided into lanes, and its length into columns. A lane is as wide as a column is
// long, and all distances are in that unit. `y` runs across the mold, so lane 0 is from 0.0 to 1.0.

pub const lanes = 512
pub const width = 512.0

// Places along the front are counted in ticks, so that widths can add up exactly.
pub const ticks_per_lane = 16_384
pub const span = lanes * ticks_per_lane

pub type Lane = Int where 0 <= it < lanes

// The two solids, each named for the ingredient that it's mostly made of.
pub type Solid = silver | copper

pub table Solid.other(self) -> Solid {
  :silver => :copper
  :copper => :silver
}

// The lane with this number, or the one at the nearer wall if there's none.
pub fn nearest_lane(number: Int) -> Lane { number.clamp(0, lanes - 1) }

pub fn to_ticks(y: F64) -> Int {
  (y * F64(ticks_per_lane)).round().to_int_clamped(-span, span)
}

pub fn from_ticks(ticks: Int) -> F64 { F64(ticks) / F64(ticks_per_lane) }

// Reads a quantity at any tick, given its value at the middle of each lane.
pub fn between_lanes(tick: Int, value: fn(Lane) -> F64) -> F64 {
  from_first = (tick - ticks_per_lane / 2).clamp(0, span - ticks_per_lane)
  lane = min(from_first / ticks_per_lane, lanes - 2)
  progress = from_ticks(from_first - lane * ticks_per_lane)
  value(lane) * (1.0 - progress) + value(lane + 1) * progress
}

expect between_lanes(to_ticks(3.75), lane => F64(lane) * 4.0) == 13.0
expect between_lanes(0, lane => F64(lane)) == 0.0
expect between_lanes(span, lane => F64(lane)) == 511.0
