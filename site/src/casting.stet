// The whole of the world's state, and the step that moves it on. Nothing here draws.
import ./front { Front, Hand, stretch }
import ./growth
import ./melt { Melt, Mix, Stirring, even_mix }
import ./mold { Lane, from_ticks, lanes, ticks_per_lane }
import ./strip { Strip }
import ./stripes { Fate, Stripe, Stripes, fate_in_turn, settled_from }
import ./tips { Tip }
import ./uptake

// Where a stripe split or ended, and in which step.
pub data Mark { fate: Fate, column: F64, y: F64, step: Int }

// `insets` has each lane's inset at the front, which is what the lane is freezing now.
pub type Casting {
  pub readonly melt: Melt,
  pub readonly stripes: Stripes,
  pub readonly front: Front,
  pub readonly strip: Strip,
  insets: List<F64> = List.filled(lanes, 0.0),
  pub readonly marks: List<Mark> = [],
  pub readonly forks: Int = 0,
  pub readonly endings: Int = 0,
  pub readonly steps: Size = 0,
} where insets.size == lanes
  claim every method { @continues(old self) }

  // Other modules can change a casting only by a whole step. In one, each stripe grows by its own
  // tip, and then meets its own fate. Just those that split or end are marked, and each mark is
  // kept for just as long as the strip under it.
  claim every pub method {
    any grown: Stripes {
      marked = old @marks + marks_from(grown.all, tips.all(grown.all), 0, @front, @steps)
      growth.has_grown(old @stripes, grown, old @melt, @front)
        and @has_settled(old self, grown.all)
        and identical(@marks[..], marked.filter(mark => @has_strip_under(mark)))
    }
  }

  // No stripe is left thin, where the strip may not record it, for more than eight columns.
  claim every pub method {
    every stripe in @stripes.all {
      stripe.width >= ticks_per_lane or stripe.thin_for <= 8 * ticks_per_lane
    }
  }

  // Each solid gains just the atoms that its stripes have advanced over.
  claim every pub method {
    @front.has_advanced(old @front)
      and uptake.has_frozen(old @melt, @melt, tips.all(@stripes.all), @front)
  }

// Nothing that had frozen has changed or been lost: no cell, no atom and no part of the front.
pub spec fn Casting.continues(self, was: Casting) -> Bool {
  @strip.continues(was.strip) and @melt.continues(was.melt) and @front.continues(was.front)
}

// A mark is no farther back than the picture's start, which is what every lane still remembers.
spec fn Casting.has_strip_under(self, mark: Mark) -> Bool {
  mark.column >= F64(@strip.oldest_whole_column())
}

pub fn Casting.new(seed: u32) -> Casting {
  Casting { melt: Melt(), stripes: Stripes(seed), front: Front(), strip: Strip() }
}

// How many columns behind the furnace the strip begins, or what's remembered of it.
pub fn Casting.length(self) -> F64 { @front.furnace - F64(@strip.oldest_whole_column()) }

// The page takes 60 steps a second. The mix only says what's poured, so the stripes have to learn
// of it from the liquid.
pub fn Casting.step(edit self, pull: F64, hand: Hand?, mix: Mix = even_mix) {
  claim @melt.has_poured(old @melt, mix)

  @steps += 1
  @front.step(pull, hand)
  growth.grow(edit @stripes, @melt, @front)
  @settle()
  row = tips.all(@stripes.all)
  uptake.freeze(edit @melt, row, @front, mix)
  for tip in row { @lay_cells(tip) }
  start = F64(@strip.oldest_whole_column())
  @marks.retain(mark => mark.column >= start)
  diffuse(edit @melt, @front)
}

// ## The stripes

// Each stripe of `grown` has met its fate, and just those that split or ended have been counted.
spec fn Casting.has_settled(self, was: Casting, grown: [Stripe]) -> Bool {
  identical(@stripes.all[..], settled_from(grown, 0))
    and @forks == was.forks + count_from(grown, 0, :splits)
    and @endings == was.endings + count_from(grown, 0, :ends)
}

// The marks of the stripes from `first` on. Each is on the front, at the middle of its stripe.
spec fn marks_from(row: [Stripe], own_tips: [Tip], first: Int, front: Front, step: Size) -> [Mark] {
  require 0 <= first <= row.size == own_tips.size
  decreases row.size - first

  if first == row.size { return [] }
  later = marks_from(row, own_tips, first + 1, front, step)
  fate = fate_in_turn(row, first)
  if fate == :carries_on { return later }
  middle = own_tips[first].top + row[first].width / 2
  later + [Mark { fate, column: front.reach_at(middle), y: from_ticks(middle), step }]
}

spec fn count_from(row: [Stripe], first: Int, fate: Fate) -> Int {
  require 0 <= first <= row.size

  range_list(first, row.size).count(index => fate_in_turn(row, index) == fate)
}

// This works from the last stripe to the first, so a change doesn't renumber those still to come.
fn Casting.settle(edit self) {
  spec grown = old @stripes.all
  claim @has_settled(old self, grown)
  claim identical(@marks[..], old @marks + marks_from(grown, tips.all(grown), 0, @front, @steps))

  for index, tip in reverse tips.all(@stripes.all) {
    invariant identical(@stripes.all[..], settled_from(grown, index))
    invariant @forks == old @forks + count_from(grown, index, :splits)
    invariant @endings == old @endings + count_from(grown, index, :ends)
    invariant identical(
      @marks[..],
      old @marks + marks_from(grown, tips.all(grown), index, @front, @steps),
    )

    fate = @stripes.settle(index)
    match fate {
      :carries_on => continue
      :splits => @forks += 1
      :ends => @endings += 1
    }

    middle = tip.top + tip.stripe.width / 2
    @marks.push(Mark { fate, column: @front.reach_at(middle), y: from_ticks(middle), step: @steps })
  }
}

// ## The strip

fn Casting.lay_cells(edit self, tip: Tip) {
  (first, end) = tip.own_lanes()
  for lane in first..end {
    inset = tip.inset_at(lane * ticks_per_lane + ticks_per_lane / 2) * stretch(@front.slope(lane))
    @extend_lane(lane, inset.clamp(-strip.deepest_inset, strip.deepest_inset))
  }
}

// A cell freezes as the front passes its middle. That's partway through a step, so its inset is
// blended from those before and after. Slanting edges would be ragged otherwise.
fn Casting.extend_lane(edit self, lane: Lane, inset: F64) {
  (reach, advance) = (@front.reach[lane], @front.advance[lane])
  for column in @strip.lengths[lane]..reach.round().to_int_clamped() {
    since = (reach - F64(column) - 0.5) / advance
    @strip.lay(lane, strip.cell(inset + (@insets[lane] - inset) * since, advance))
  }

  @insets[lane] = inset
}

// ## The liquid

const diffusion_rounds = 3
const stirring: Stirring = 64

// Even and odd lanes take turns, or the liquid would drift the way that the loop runs. Lanes are
// farther apart where the front slants, so they mix less.
fn diffuse(edit melt: Melt, front: Front) {
  for _ in 0..diffusion_rounds {
    for parity in 0..2 {
      for lane in parity..(lanes - 1) by 2 {
        slope = front.reach[lane + 1] - front.reach[lane]
        melt.mix_across(lane, (F64(stirring) / (1.0 + slope * slope)).to_int_clamped(0, stirring))
      }
    }

    for lane in 0..lanes { melt.mix_along(lane, stirring) }
  }
}
