// The liquid ahead of the front, and the count of every atom that has been poured or frozen.
//
// Each lane has a row of cells that starts at the front and moves along with it. As a lane freezes,
// its liquid shifts toward the front, and fresh melt is poured in at the far end.
import ./mold { Lane, Solid, lanes }

// Each lane has this many cells, and each cell is this many columns long.
pub const depth = 12
pub const cell_columns = 4.0

// A cell is always full, so whatever isn't copper is silver.
pub const cell_atoms = 32_768

pub type Depth = Int where 0 <= it < depth
pub type Atoms = Int where 0 <= it <= cell_atoms

// The liquid is frozen in pairs of atoms, so an even mix can replace them with one of each.
pub type Pairs = Int where 0 <= it <= cell_atoms / 2

// How many of each hundred atoms of fresh melt are copper.
pub type Mix = Int where poorest_mix <= it <= richest_mix
pub const poorest_mix = 40
pub const even_mix = 50
pub const richest_mix = 60

type Hundredths = Int where 0 <= it < 100

// How far two cells go toward the same mixture, in 256ths of their difference.
pub type Stirring = Int where 0 <= it <= 128

pub data Amounts { silver: Int = 0, copper: Int = 0 }

pub type Melt {
  // The copper in each cell, lane by lane.
  pub readonly cells: List<Atoms>,
  pub readonly in_silver_solid: Amounts = Amounts {},
  pub readonly in_copper_solid: Amounts = Amounts {},
  pub readonly poured: Amounts,
  // Only whole atoms are poured, so this much of an atom of copper waits for the next pour.
  copper_owed: Hundredths = 0,
} where cells.size == lanes * depth
  // Every atom that has been poured is in the liquid, or in one of the two solids.
  claim @cells.sum() + @in_silver_solid.copper + @in_copper_solid.copper == @poured.copper
  claim @cells.sum(silver_of) + @in_silver_solid.silver + @in_copper_solid.silver == @poured.silver

  // No solid ever gives an atom back, so the books can't be balanced by a debt.
  claim every method { @continues(old self) }

// Each solid still has all the atoms that it had.
pub spec fn Melt.continues(self, was: Melt) -> Bool {
  keeps(was.in_silver_solid, @in_silver_solid) and keeps(was.in_copper_solid, @in_copper_solid)
}

spec fn keeps(was: Amounts, now: Amounts) -> Bool {
  now.silver >= was.silver and now.copper >= was.copper
}

// Of all the atoms that have been poured since, `mix` in each hundred were copper. That's exact,
// but for the part of an atom that's owed, and an even mix has just as many of each.
pub spec fn Melt.has_poured(self, was: Melt, mix: Mix) -> Bool {
  (silver, copper) = (@poured.silver - was.poured.silver, @poured.copper - was.poured.copper)
  100 * copper + @copper_owed - was.copper_owed == mix * (silver + copper)
    and if mix == even_mix { copper == silver } else { true }
}

fn silver_of(cell: Atoms) -> Int { cell_atoms - cell }

pub fn Melt.new() -> Melt {
  half = lanes * depth * cell_atoms / 2
  Melt {
    cells: List.filled(lanes * depth, cell_atoms / 2),
    poured: Amounts { silver: half, copper: half },
  }
}

pub fn Melt.in_liquid(self) -> Amounts {
  claim result.silver + @in_silver_solid.silver + @in_copper_solid.silver == @poured.silver
  claim result.copper + @in_silver_solid.copper + @in_copper_solid.copper == @poured.copper

  Amounts { silver: @cells.sum(silver_of), copper: @cells.sum() }
}

pub fn Melt.in_solid(self, solid: Solid) -> Amounts {
  if solid == :silver { @in_silver_solid } else { @in_copper_solid }
}

pub spec fn Melt.atoms_in(self, solid: Solid) -> Int {
  @in_solid(solid).silver + @in_solid(solid).copper
}

// How much richer in copper a cell is than an even mix, from -0.5 to 0.5.
pub fn Melt.excess_copper(self, lane: Lane, ahead: Depth) -> F64 {
  F64(@cells[lane * depth + ahead]) / F64(cell_atoms) - 0.5
}

// ## Freezing

// Freezes a sliver of a lane's first cell. The solid takes seven atoms of its own ingredient for
// each of the other, as far as the cell has them, and what it rejects stays in the liquid. As
// many atoms of fresh melt are poured in at the lane's far end.
pub fn Melt.freeze(edit self, lane: Lane, solid: Solid, pairs: Pairs, mix: Mix) {
  claim @atoms_in(solid) == old @atoms_in(solid) + 2 * pairs
  claim @in_solid(solid.other()) == old @in_solid(solid.other())
  claim @poured.silver + @poured.copper == old @poured.silver + old @poured.copper + 2 * pairs
  claim @has_poured(old self, mix)
  claim every cell in 0..@cells.size { cell / depth == lane or @cells[cell] == (old @cells)[cell] }

  atoms = 2 * pairs
  first = lane * depth
  due = atoms * mix + @copper_owed
  fresh_copper = due / 100
  var arriving = fresh_copper
  for cell in reverse (first + 1)..(first + depth) {
    leaving = copper_drawn(@cells[cell], atoms, @cells[cell] * atoms / cell_atoms)
    @cells[cell] += arriving - leaving
    arriving = leaving
  }

  wanted = if solid == :copper { atoms - atoms / 8 } else { atoms / 8 }
  copper = copper_drawn(@cells[first], atoms, wanted)
  @cells[first] += arriving - copper
  @poured.add(atoms - fresh_copper, fresh_copper)
  @copper_owed = due % 100
  match solid {
    :silver => @in_silver_solid.add(atoms - copper, copper)
    :copper => @in_copper_solid.add(atoms - copper, copper)
  }
}

// How many are copper, out of some atoms that are drawn from a cell. It's as near to what's wanted
// as it can be without taking more of either ingredient than the cell has.
fn copper_drawn(cell: Atoms, atoms: Atoms, wanted: Int) -> Atoms {
  wanted.clamp(max(atoms - silver_of(cell), 0), min(atoms, cell))
}

fn Amounts.add(edit self, silver: Int, copper: Int) {
  @silver += silver
  @copper += copper
}

// ## Diffusion

// Trades atoms between a lane and the next, at every depth.
pub fn Melt.mix_across(edit self, lane: Lane, stirring: Stirring) {
  require lane + 1 < lanes

  for cell in (lane * depth)..((lane + 1) * depth) {
    trade(edit @cells, cell, cell + depth, stirring)
  }
}

// Trades atoms between each of a lane's cells and the one ahead of it.
pub fn Melt.mix_along(edit self, lane: Lane, stirring: Stirring) {
  for cell in (lane * depth)..((lane + 1) * depth - 1) {
    trade(edit @cells, cell, cell + 1, stirring)
  }
}

// The richer cell swaps some of its copper for as much of the poorer one's silver.
fn trade(edit cells: List<Atoms>, one: Size, other: Size, stirring: Stirring) {
  require one < other < cells.size

  copper = (cells[one] - cells[other]) * stirring / 256
  cells[one] -= copper
  cells[other] += copper
}
