// The liquid ahead of the front, and the count of every atom that has been poured or frozen.
//
// Each lane has a row of cells that starts at the front and moves along with it. As a lane freezes,
// its liquid shifts toward the front, and fresh melt is poured in at the far end.
import ./mold { Lane, Solid, lanes }

// Each lane has this many cells, and each cell is this many columns long.
pub const depth = 12
pub const cell_columns = 4.0

// A cell is always full, so whatever isn't copper is silver.
pub const cell_atoms = 32_768

pub type Depth = Int where 0 <= it < depth
pub type Atoms = Int where 0 <= it <= cell_atoms

// Fresh melt has one atom of silver for each of copper, so the liquid is frozen in pairs of atoms.
pub type Pairs = Int where 0 <= it <= cell_atoms / 2

// How far two cells go toward the same mixture, in 256ths of their difference.
pub type Stirring = Int where 0 <= it <= 128

pub data Amounts { silver: Int = 0, copper: Int = 0 }

pub type Melt {
  // The copper in each cell, lane by lane.
  pub readonly cells: List<Atoms>,
  pub readonly in_silver_solid: Amounts = Amounts {},
  pub readonly in_copper_solid: Amounts = Amounts {},
  pub readonly pairs_poured: Int,
} where cells.size == lanes * depth
  // Every atom that has been poured is in the liquid, or in one of the two solids.
  claim @cells.sum() + @in_silver_solid.copper + @in_copper_solid.copper == @pairs_poured
  claim @cells.sum(silver_of) + @in_silver_solid.silver + @in_copper_solid.silver == @pairs_poured

  // No solid ever gives an atom back, so the books can't be balanced by a debt.
  claim every method { @continues(old self) }

// Each solid still has all the atoms that it had.
pub spec fn Melt.continues(self, was: Melt) -> Bool {
  keeps(was.in_silver_solid, @in_silver_solid) and keeps(was.in_copper_solid, @in_copper_solid)
}

spec fn keeps(was: Amounts, now: Amounts) -> Bool {
  now.silver >= was.silver and now.copper >= was.copper
}

fn silver_of(cell: Atoms) -> Int { cell_atoms - cell }

pub fn Melt.new() -> Melt {
  Melt {
    cells: List.filled(lanes * depth, cell_atoms / 2),
    pairs_poured: lanes * depth * cell_atoms / 2,
  }
}

pub fn Melt.in_liquid(self) -> Amounts {
  claim result.silver + @in_silver_solid.silver + @in_copper_solid.silver == @pairs_poured
  claim result.copper + @in_silver_solid.copper + @in_copper_solid.copper == @pairs_poured

  Amounts { silver: @cells.sum(silver_of), copper: @cells.sum() }
}

pub fn Melt.in_solid(self, solid: Solid) -> Amounts {
  if solid == :silver { @in_silver_solid } else { @in_copper_solid }
}

pub spec fn Melt.atoms_in(self, solid: Solid) -> Int {
  @in_solid(solid).silver + @in_solid(solid).copper
}

// How much richer in copper a cell is than fresh melt, from -0.5 to 0.5.
pub fn Melt.excess_copper(self, lane: Lane, ahead: Depth) -> F64 {
  F64(@cells[lane * depth + ahead]) / F64(cell_atoms) - 0.5
}

// ## Freezing

// Freezes a sliver of a lane's first cell. The solid takes seven atoms of its own ingredient for
// each of the other, as far as the cell has them, and what it rejects stays in the liquid.
pub fn Melt.freeze(edit self, lane: Lane, solid: Solid, pairs: Pairs) {
  claim @atoms_in(solid) == old @atoms_in(solid) + 2 * pairs
  claim @in_solid(solid.other()) == old @in_solid(solid.other())
  claim @pairs_poured == old @pairs_poured + pairs
  claim every cell in 0..@cells.size { cell / depth == lane or @cells[cell] == (old @cells)[cell] }

  atoms = 2 * pairs
  first = lane * depth
  var arriving = pairs
  for cell in reverse (first + 1)..(first + depth) {
    leaving = copper_drawn(@cells[cell], atoms, @cells[cell] * atoms / cell_atoms)
    @cells[cell] += arriving - leaving
    arriving = leaving
  }

  wanted = if solid == :copper { atoms - atoms / 8 } else { atoms / 8 }
  copper = copper_drawn(@cells[first], atoms, wanted)
  @cells[first] += arriving - copper
  @pairs_poured += pairs
  match solid {
    :silver => @in_silver_solid.add(atoms - copper, copper)
    :copper => @in_copper_solid.add(atoms - copper, copper)
  }
}

// How many are copper, out of some atoms that are drawn from a cell. It's as near to what's wanted
// as it can be without taking more of either ingredient than the cell has.
fn copper_drawn(cell: Atoms, atoms: Atoms, wanted: Int) -> Atoms {
  wanted.clamp(max(atoms - silver_of(cell), 0), min(atoms, cell))
}

fn Amounts.add(edit self, silver: Int, copper: Int) {
  @silver += silver
  @copper += copper
}

// ## Diffusion

// Trades atoms between a lane and the next, at every depth.
pub fn Melt.mix_across(edit self, lane: Lane, stirring: Stirring) {
  require lane + 1 < lanes

  for cell in (lane * depth)..((lane + 1) * depth) {
    trade(edit @cells, cell, cell + depth, stirring)
  }
}

// Trades atoms between each of a lane's cells and the one ahead of it.
pub fn Melt.mix_along(edit self, lane: Lane, stirring: Stirring) {
  for cell in (lane * depth)..((lane + 1) * depth - 1) {
    trade(edit @cells, cell, cell + 1, stirring)
  }
}

// The richer cell swaps some of its copper for as much of the poorer one's silver.
fn trade(edit cells: List<Atoms>, one: Size, other: Size, stirring: Stirring) {
  require one < other < cells.size

  copper = (cells[one] - cells[other]) * stirring / 256
  cells[one] -= copper
  cells[other] += copper
}
