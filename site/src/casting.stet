// The whole of the world's state, and the step that moves it on. Nothing here draws.
import ./front { Front, Hand, stretch }
import ./melt { Melt, Pairs, Stirring }
import ./mold { Lane, from_ticks, lanes, ticks_per_lane }
import ./strip { Strip }
import ./stripes { Fate, Stripes }
import ./tips { Tip }

// Where a stripe split or ended, and in which step.
pub data Mark { fate: Fate, column: F64, y: F64, step: Int }

// `insets` has each lane's inset at the front, which is what the lane is freezing now.
pub type Casting {
  pub readonly melt: Melt,
  pub readonly stripes: Stripes,
  pub readonly front: Front,
  pub readonly strip: Strip,
  insets: List<F64> = List.filled(lanes, 0.0),
  pub readonly marks: List<Mark> = [],
  pub readonly forks: Int = 0,
  pub readonly endings: Int = 0,
  pub readonly steps: Size = 0,
} where insets.size == lanes
  // No step changes what has frozen, or swaps the strip for another.
  claim every method { @strip.continues(old @strip) }

pub fn Casting.new(seed: u32) -> Casting {
  Casting { melt: Melt(), stripes: Stripes(seed), front: Front(), strip: Strip() }
}

// The page takes 60 steps a second.
pub fn Casting.step(edit self, pull: F64, hand: Hand?) {
  @steps += 1
  @front.step(pull, hand)
  jostle(edit @stripes, @melt, @front)
  feed(edit @stripes, @melt, @front)
  @settle()
  for tip in tips.all(@stripes.all) {
    take_up_liquid(edit @melt, tip, @front)
    @lay_cells(tip)
  }

  diffuse(edit @melt, @front)
}

// ## The stripes

fn jostle(edit row: Stripes, liquid: Melt, shape: Front) {
  all = tips.all(row.all)
  for index in 1..all.size {
    row.move_edge(index - 1, tips.edge_shift(all[index - 1], all[index], liquid, shape))
  }
}

fn feed(edit row: Stripes, liquid: Melt, shape: Front) {
  spec own_tips = tips.all(old row.all)
  claim row.all.size == own_tips.size
  claim every index in 0..own_tips.size {
    identical(row.all[index].hunger, own_tips[index].next_hunger(liquid, shape))
  }

  for index, tip in tips.all(row.all) { row.set_hunger(index, tip.next_hunger(liquid, shape)) }
}

// This works from the last stripe to the first, so a change doesn't renumber those still to come.
fn Casting.settle(edit self) {
  for index, tip in reverse tips.all(@stripes.all) {
    fate = @stripes.settle(index)
    match fate {
      :carries_on => continue
      :splits => @forks += 1
      :ends => @endings += 1
    }

    middle = tip.top + tip.stripe.width / 2
    @marks.push(Mark { fate, column: @front.reach_at(middle), y: from_ticks(middle), step: @steps })
  }

  forgotten = @front.furnace - F64(strip.kept_columns)
  @marks.retain(mark => mark.column > forgotten)
}

// ## Freezing

// A tip freezes its own share of each lane that it covers.
fn take_up_liquid(edit liquid: Melt, tip: Tip, shape: Front) {
  for lane in (tip.top / ticks_per_lane)..tip.bottom().ceil_div(ticks_per_lane) {
    covered = min(tip.bottom(), (lane + 1) * ticks_per_lane) - max(tip.top, lane * ticks_per_lane)
    liquid.freeze(lane, tip.stripe.solid, pairs_in(from_ticks(covered) * shape.advance[lane]))
  }
}

fn pairs_in(area: F64) -> Pairs {
  per_cell = melt.cell_atoms / 2
  (area / melt.cell_columns * F64(per_cell)).round().to_int_clamped(0, per_cell)
}

fn Casting.lay_cells(edit self, tip: Tip) {
  (first, end) = tip.own_lanes()
  for lane in first..end {
    inset = tip.inset_at(lane * ticks_per_lane + ticks_per_lane / 2) * stretch(@front.slope(lane))
    @extend_lane(lane, inset.clamp(-strip.deepest_inset, strip.deepest_inset))
  }
}

// A cell freezes as the front passes its middle. That's partway through a step, so its inset is
// blended from those before and after. Slanting edges would be ragged otherwise.
fn Casting.extend_lane(edit self, lane: Lane, inset: F64) {
  (reach, advance) = (@front.reach[lane], @front.advance[lane])
  for column in @strip.lengths[lane]..reach.round().to_int_clamped() {
    since = (reach - F64(column) - 0.5) / advance
    @strip.lay(lane, strip.cell(inset + (@insets[lane] - inset) * since, advance))
  }

  @insets[lane] = inset
}

// ## The liquid

const diffusion_rounds = 3
const stirring: Stirring = 64

// Even and odd lanes take turns, or the liquid would drift the way that the loop runs. Lanes are
// farther apart where the front slants, so they mix less.
fn diffuse(edit liquid: Melt, shape: Front) {
  for _ in 0..diffusion_rounds {
    for parity in 0..2 {
      for lane in parity..(lanes - 1) by 2 {
        slope = shape.reach[lane + 1] - shape.reach[lane]
        liquid.mix_across(lane, (F64(stirring) / (1.0 + slope * slope)).to_int_clamped(0, stirring))
      }
    }

    for lane in 0..lanes { liquid.mix_along(lane, stirring) }
  }
}
