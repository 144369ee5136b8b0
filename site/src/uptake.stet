// How the stripes take up the liquid that the front has advanced over.
import ./front { Front }
import ./melt { Melt, Mix, Pairs }
import ./mold { Solid, from_ticks, lanes, span, ticks_per_lane }
import ./tips { Tip }

pub fn freeze(edit melt: Melt, row: [Tip], front: Front, mix: Mix) {
  proved require every tip in row { tip.top < tip.top + tip.stripe.width <= span }
  claim has_frozen(old melt, melt, row, front)
  claim melt.continues(old melt)
  claim melt.has_poured(old melt, mix)

  for tip in row { take_up_liquid(edit melt, tip, front, mix) }
}

// Each solid has gained the atoms that its own stripes advanced over, and no others.
pub spec fn has_frozen(was: Melt, now: Melt, row: [Tip], front: Front) -> Bool {
  every solid: Solid {
    gain =
      row.sum(tip => if tip.stripe.solid == solid { atoms_under(tip, lanes, front) } else { 0 })
    now.atoms_in(solid) == was.atoms_in(solid) + gain
  }
}

// The atoms in the area that a tip advanced over, in the lanes before `end`.
spec fn atoms_under(tip: Tip, end: Int, front: Front) -> Int {
  require 0 <= end <= lanes
  decreases end

  if end == 0 { return 0 }
  lane = end - 1
  covered =
    min(tip.top + tip.stripe.width, end * ticks_per_lane) - max(tip.top, lane * ticks_per_lane)
  pairs = if covered > 0 { pairs_in(from_ticks(covered) * front.advance[lane]) } else { 0 }
  atoms_under(tip, lane, front) + 2 * pairs
}

// A tip freezes its own share of each lane that it covers.
fn take_up_liquid(edit melt: Melt, tip: Tip, front: Front, mix: Mix) {
  proved require tip.top < tip.top + tip.stripe.width <= span
  spec solid = tip.stripe.solid
  claim melt.atoms_in(solid) == old melt.atoms_in(solid) + atoms_under(tip, lanes, front)
  claim melt.atoms_in(solid.other()) == old melt.atoms_in(solid.other())
  claim melt.continues(old melt)
  claim melt.has_poured(old melt, mix)

  (first, end) = (tip.top / ticks_per_lane, tip.bottom().ceil_div(ticks_per_lane))
  for lane in first..end {
    invariant melt.atoms_in(solid) == old melt.atoms_in(solid) + atoms_under(tip, lane, front)

    covered = min(tip.bottom(), (lane + 1) * ticks_per_lane) - max(tip.top, lane * ticks_per_lane)
    melt.freeze(lane, tip.stripe.solid, pairs_in(from_ticks(covered) * front.advance[lane]), mix)
  }

  prove every beyond in end..(lanes + 1) {
    atoms_under(tip, beyond, front) == atoms_under(tip, end, front)
  }
}

fn pairs_in(area: F64) -> Pairs {
  per_cell = melt.cell_atoms / 2
  (area / melt.cell_columns * F64(per_cell)).round().to_int_clamped(0, per_cell)
}
