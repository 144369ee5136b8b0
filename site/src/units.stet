// The real sizes that the mold's own units stand for.

// A lane or a column is 0.1 µm.
const cells_per_micron = 10.0

pub const steps_per_second = 60.0

pub fn microns(cells: F64) -> F64 { cells / cells_per_micron }

pub fn microns_per_second(columns_per_step: F64) -> F64 {
  microns(columns_per_step * steps_per_second)
}

// The round numbers are 1, 2 and 5 times each power of ten. Rank 0 is 1, and rank 3 is 10.
pub fn round_number(rank: Int) -> F64 {
  [1.0, 2.0, 5.0][rank.floor_mod(3)] * F64.from_decimal(1, rank.floor_div(3))
}

// The rank of the greatest round number that's no more than `value`.
pub fn rank_below(value: F64) -> Int {
  require value > 0.0 and value.is_finite()

  var rank = 0
  while round_number(rank + 1) <= value { rank += 1 }
  while round_number(rank) > value { rank -= 1 }
  rank
}

// A round number, with just the decimals that it needs.
pub fn round_text(rank: Int) -> Text { round_number(rank).to_fixed(max(-rank.floor_div(3), 0)) }
